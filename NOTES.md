# Notes

## Open questions
- Should a visitor be able to quit? SPEC.md doesn't say. For now q quits, so an exhibit should leave
  that key off its panel, or start the program again when it ends.

## Rules that must always hold
1. Every piece of a child's chromosome comes from exactly one parent, at the same position.
2. Nobody carries a founder's genes without being a descendant.
3. A founder is announced as everybody's ancestor only when every living person descends from them.
4. A line is announced as ended only when nobody alive descends from its founder.
5. Neither announcement is missed or late.
6. Nobody crosses a sea that's closed.
7. A person's ancestors are exactly those of their two parents.
8. Every mark, number and date on the screen is true of the person or the founder that it's about.

## Other rules that a visitor would notice
- Generations don't overlap, and each has 24 people on each island. One counts as 25 years.
- People have no sexes. Any two on an island may pair off, even close relatives, and an odd one out
  stays single. Each child is born to a random couple on its island, so some couples have none.
- A founder counts as their own descendant and carrier.
- Everyone has two pairs of chromosomes, of 21 and 15 pieces, and there are no mutations. Half of
  the chromosomes that are passed on have one crossover.
- In each generation, there's an even chance that one person sails each way over each open crossing.
  They move for good, before they pair off.
- What counts is whether a crossing is open as the generation ends. Closing it turns its boats back.
- The founders have the same names in every history, and a new history chooses one at random.
- Travelers are shown at home for the first half second of a generation, and then in their boats.
- If several people tie for "Top carrier", any one of them is shown.
- The chart goes back 100 generations at most from the living one.
- Unattended, it begins only a history in which no time has passed. One that was paused, or stepped
  with n, waits until the exhibit starts over. It leaves a line three generations after it ended.
- Time stands still while the explanation is open, and the key that closes it does nothing else.
- In a window that's too small, a message replaces the display, the explanation closes, and time
  goes on.
