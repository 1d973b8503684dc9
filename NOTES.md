# Notes

## Open questions
None.

## Rules that must always hold
1. Every piece of a child's chromosome comes from exactly one parent, at the same position.
2. A person's ancestors are exactly those of their two parents, and nobody carries a founder's genes
   without being a descendant.
3. Nobody crosses a sea that's closed.
4. A founder is announced as everybody's ancestor exactly when every living person descends from
   them, and their family as ended exactly when nobody does. Neither announcement is late.
5. After generation 0, if a living family is missing from some island, and can reach no new one
   until a sea is opened, the banner blames a closed sea.
6. Every mark, number and date on the screen is true of the person or the founder that it's about,
   so every light of "Top carrier" is also lit in "Genes left". Only the chart rounds, as README.md
   says, and it still shows pink for a generation exactly when somebody in it carried the genes.
7. A trace has a line exactly when the highlighted person is a descendant. It runs from the founder
   to that person, each person on it is a child of the one before, and pink never follows gold.
8. Only a visitor's b sends anybody. Whoever it sends descends from the chosen founder, and nobody
   is in two boats.
9. Neither a trace nor a b that sends nobody changes the history.
10. A key that the screen asks for does what the screen says, and a key that follows two seconds
    with no input does its job, whatever came before.
11. Time never stands still for more than a minute after the last key.
12. With `--exhibit`, no key ends or suspends the program.

## Other rules that a visitor would notice

### The population
- Generations don't overlap, and each has 24 people on each island. One counts as 25 years.
- People have no sexes. Any two on an island may pair off, even close relatives, and an odd one out
  stays single. Each child is born to a random couple on its island, so some couples have none.
- The founders have the same names in every history, and a new history chooses one at random. A
  founder counts as their own descendant and carrier.
- Everyone has two pairs of chromosomes, of 21 and 15 pieces, and there are no mutations. Half of
  the chromosomes that are passed on have one crossover.

### Sailing
- In each generation, there's an even chance that one person sails each way over each open crossing.
  They move for good, before they pair off. Somebody who's picked to sail both ways goes west, so
  boats to the east are very slightly rarer.
- What counts is whether a crossing is open as the generation ends. Closing it turns its boats back,
  until it's opened again.
- Travelers are shown at home for the first half second of a generation, and then in their boats.

### Sending a boat
- b counts everybody as at home, and sends the first descendant on the shore, as one reads a page.
  It draws nothing from the seed. If every crossing that would do is closed, it sends nobody and
  opens none.
- The sailor gives up any voyage of their own, and whoever was going to sail that way over that
  crossing stays at home. The sailor is counted like any traveler.
- The boat is shown at once: just off the shore at first, and then as far out as the other boats. It
  sails on if another founder is chosen. If it's turned back, it's still that generation's one boat,
  and the voyages that it replaced stay given up.
- Only the banner that counts the family's islands offers b, and just when b would send somebody.
  b also works in generation 0, and while a closed sea is blamed.

### The banner, the panel and the chart
- The banner blames a closed crossing just when descendants live on one shore, and none lives on the
  other or could get there over open crossings. Of several, it names the westernmost. It also says
  if the founder's genes are gone.
- In both rows of chromosomes, a light is that piece of the founder's own chromosomes, wherever a
  person keeps it. A piece that somebody has twice is lit once, and counts once toward "Top
  carrier". If several people tie for that, any one of them is shown.
- The chart goes back 100 generations at most from the living one. A narrow one skips some, but
  never the living one. With NO_COLOR, a cell that has any pink shows only the pink's height.
- Where the chart's gold gives way, it's rounded to eighths first, and goes down if the two heights
  are equally near.

### Pages
- The explanation, a trace and the message that the history is too long to trace are pages. Time
  stands still while one is open, and the key that closes it does nothing else. Any key closes the
  explanation, but an arrow closes neither of the others, even with Shift, Ctrl or Alt.
- While the explanation is open, the line of keys says only that any key closes it. The banner keeps
  its facts, but asks for no key, not even b, and doesn't say "Choose another founder."
- In a window that's too small, a message replaces the display, any page closes, and time goes on.

### Tracing
- The highlight starts on the island with descendants that's farthest from the founder's, the
  western on a tie, on the first descendant as one reads a page. If the family has ended, it starts
  on the first person on the founder's island.
- From the end of a row, Left and Right take the highlight to the same row of the next island. It
  stops at the edges of the map, where the roll wraps around.
- Each carrier on a traced line, after the founder, got some of the founder's pieces from the person
  before. Of such lines it has the fewest boats, and then the latest last carrier. A tie always goes
  the same way.
- A line that's too long for the window has its longest stretches of one island and one mark
  shortened. If its boats still don't fit, the latest are left out and counted. The words always
  count the whole line.

### Keys and waits
- A key with no job still closes a page and starts the waits again, and with `--exhibit` so do q,
  Ctrl-C and Ctrl-Z.
- A paste does neither, and nor does a key that the terminal library doesn't know, such as the
  keypad's 5 with Num Lock off. A paste ends after a second and a half with no input, so any more of
  it is read as keys.
- Unattended, it leaves a family three generations after it ended, which may be as soon as a page
  has closed by itself. The next founder is drawn from the seed, so that changes the histories that
  follow.
- When it starts over by itself, the waits start again, so the new history stands for 30 seconds.
