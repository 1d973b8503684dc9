# Notes

## Open questions
None.

## Rules that must always hold
1. Every piece of a child's chromosome comes from exactly one parent, at the same position.
2. Nobody carries a founder's genes without being a descendant.
3. A founder is announced as everybody's ancestor only when every living person descends from them.
4. A line is announced as ended only when nobody alive descends from its founder.
5. Neither announcement is missed or late.
6. Nobody crosses a sea that's closed.
7. A person's ancestors are exactly those of their two parents.
8. Every mark, number and date on the screen is true of the person or the founder that it's about,
   apart from the chart's rounding to eighths of a row, and its gold giving way where it ends in the
   same cell as the pink.
9. A key that the screen asks for does what the screen says.
10. Time never stands still for more than a minute after the last key.
11. With `--exhibit`, no key ends or suspends the program.
12. The chart shows pink for a generation exactly when somebody in it carried the founder's genes.
13. A traced line is real: it starts at the founder, ends at the highlighted person, and each person
    on it is a child of the one before. There's a line exactly when that person is a descendant.
14. On a traced line, pink never follows gold.
15. Tracing never changes the history.
16. Whoever b sends descends from the chosen founder, and nobody is in two boats.
17. A b that sends nobody never changes the history, and only a visitor's b sends anybody.
18. No run of keys leaves the keyboard dead: a key that follows two seconds with no input does its
    job, whatever came before.
19. Every light of "Top carrier" is also lit in "Genes left".
20. After generation 0, if a living family is missing from some island, and can reach no new one
    until a sea is opened, the banner blames a closed sea.

## Other rules that a visitor would notice
- Generations don't overlap, and each has 24 people on each island. One counts as 25 years.
- People have no sexes. Any two on an island may pair off, even close relatives, and an odd one out
  stays single. Each child is born to a random couple on its island, so some couples have none.
- A founder counts as their own descendant and carrier.
- Everyone has two pairs of chromosomes, of 21 and 15 pieces, and there are no mutations. Half of
  the chromosomes that are passed on have one crossover.
- In each generation, there's an even chance that one person sails each way over each open crossing.
  They move for good, before they pair off. Somebody who's picked to sail both ways goes west, so
  boats to the east are very slightly rarer.
- What counts is whether a crossing is open as the generation ends. Closing it turns its boats back.
- b's boat takes the westernmost open crossing that has descendants on one shore and none on the
  other, counting everybody as at home. The sailor is that shore's first descendant, as one reads a
  page. They settle and are counted like any traveler, and b draws nothing from the seed. If every
  crossing that would do is closed, b sends nobody and opens none.
- Whoever was going to sail that way over that crossing stays at home, and the sailor gives up any
  voyage of their own. Other boats are unaffected.
- One boat can be sent in each generation, and it sails on if another founder is chosen. If its sea
  is closed, it turns back until that's opened. It's still that generation's one boat, and the
  voyages that it replaced stay given up.
- The founders have the same names in every history, and a new history chooses one at random.
- Travelers are shown at home for the first half second of a generation, and then in their boats.
  b's sailor is in theirs at once: just off the shore until then, and after that as far out as the
  other boats.
- In both rows of chromosomes, a light is that piece of the founder's own chromosomes, wherever a
  person keeps it. A piece that somebody has twice is lit once, and counts once toward "Top
  carrier". If several people tie for that, any one of them is shown.
- The chart goes back 100 generations at most from the living one. A narrow one skips some, but
  never the living one. With NO_COLOR, a cell that has any pink shows only the pink's height.
- Where the chart's gold gives way, it's rounded to eighths first, and goes down if the two heights
  are equally near.
- Unattended, it leaves a line three generations after it ended. The next founder is drawn from the
  seed, so that changes the histories that follow.
- When it starts over by itself, the waits start again, so the new history stands for 30 seconds.
- The explanation, a trace and the message that the history is too long to trace are pages. Time
  stands still while one is open, for a minute at most, and the key that closes it does nothing
  else.
- While the explanation is open, the line of keys says only that any key closes it. The banner keeps
  its facts, but asks for no key, and doesn't say "Choose another founder."
- An arrow closes neither a trace nor that message, even with Shift, Ctrl or Alt.
- A trace's highlight starts on the island with descendants that's farthest from the founder's, the
  western on a tie, on the first descendant as one reads a page. If the line has ended, it starts on
  the first person on the founder's island.
- From the end of a row, Left and Right take the highlight to the same row of the next island. It
  stops at the edges of the map, where the roll wraps around.
- Each carrier on a traced line, after the founder, got some of the founder's pieces from the person
  before. Of such lines it has the fewest boats, and then the latest last carrier. A tie always goes
  the same way.
- A line that's too long for the window has its longest stretches of one island and one mark
  shortened. If its boats still don't fit, the latest are left out and counted. The words always
  count the whole line.
- When a minute with no key closes a trace, the exhibit is unattended, so it may leave an ended line
  at once, as it does after the explanation.
- The banner blames a closed crossing just when descendants live on one shore, and none lives on the
  other or could get there over open crossings. Of several, it names the westernmost. It also says
  if the founder's genes are gone.
- Only the banner that counts the family's islands offers b, and just when b would send somebody, so
  not while the explanation is open. b also works in generation 0, and while a closed sea is blamed.
- With `--exhibit`, q, Ctrl-C and Ctrl-Z are like any other key that has no job: they close a
  page, and count as a visitor's key for the waits. Nothing on the screen offers q.
- In a window that's too small, a message replaces the display, any page closes, and time goes on.
- A key that the terminal library doesn't know, such as the keypad's 5 with Num Lock off, is ignored.
  It doesn't close a page, or start the waits again, and nor does a paste.
- A paste ends after a second and a half with no input, so any more of it is read as keys.
