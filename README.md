# Everybody's Ancestor

A museum toy for the terminal. On a chain of five islands, 120 people pair off, have children and
now and then sail next door, one generation every 2.5 seconds. Choose a founder, and watch two
colors spread: gold ● for descendants, and pink ◆ for those descendants who still carry a piece of
the founder's chromosomes. The display announces when a line ends or reaches everyone alive. About
four founders in five become everybody's ancestor. By generation 40 a third of those have left no
genes, and the share goes on growing.

    stet build
    tmp/main             # a new history each time
    tmp/main --seed 5    # the same history for the same keys at the same moments
    tmp/main --exhibit   # for a gallery: no key ends or suspends it

It needs a UTF-8 terminal of at least 80 by 24, and looks best with 256 colors.

The chart has the same two colors over the generations, each rounded up to an eighth of a row, and a
column is full only for everybody. The pink is always exact to that eighth. But a cell can show only
two colors, so where the gold would end in the same cell as the pink, it's drawn to the top of the
pink or of the cell, whichever is nearer. That's up to three eighths off. In the top row it always
goes down, by up to six. The bars beside the chart have the true counts.

The chart needs color to tell carriers from descendants. With NO_COLOR, go by the bars, which still
have both counts.

| Key | What it does |
|-|-|
| Arrows | Choose a founder from the roll below the islands, at any time |
| 1 to 4 | Close a sea crossing, or open it again |
| b | Send one of the founder's family to an island where none of them lives |
| Space or Enter | Play or pause |
| n | Go on to the next generation at once |
| r | Start over, with a new history and every sea open |
| t | Trace a living person back to the chosen founder |
| ? or h | Explain the display |
| q | Quit, except with `--exhibit` |

A paste is ignored. Some input looks like the front of a longer code, as rxvt's Shift-F11 and
Shift-F12 do, and keys that come soon after it may be lost. But whatever came before, a key that
follows two seconds with no input does its job.

With no key for 30 seconds, a history that hasn't begun begins by itself, and one that's playing
moves on from a founder whose line has ended. Neither happens while the explanation or a trace is
open. With no key for a minute, that closes, and a history that was paused plays on from where it
stands. With no key for 3 minutes, it starts over.

## Sending a boat
One boat can be enough, and b sends it, even while paused. It takes the westernmost open crossing
that has descendants on one shore and none on the other. The sailor settles as the generation ends,
and may have no children there, like anybody. One boat can be sent in each generation. The banner
that counts the family's islands offers b when it would send somebody, since the line of keys has no
room for it. NOTES.md says who sails, and who stays at home instead.

## Tracing
t stops time, and highlights a living person on the map. The arrows move the highlight, and any
other key closes the trace. It says how many founders the person descends from and carries genes
of. For a descendant of the chosen founder, it draws one line of descent, with a person for each
generation:

    Aru                                              ╭●─●─[●]
    Bolo                               ╭●─●─●─●─●─●─»╯
    Kesi                           ╭●─»╯
    Dunu     Adun ◆─◆─◆─◆─◆─●─●─●─»╯
    Eleth
    Generation    0             7   8             14       17

Each » is a boat, dated by the generation of the person who sailed. In a line that's too long for
the window, ··· stands for more people with the same island and mark, and ┆ for boats that are left
out. NOTES.md says which line is chosen.

Tracing works up to generation 200, and again after starting over. Remembering that many generations
takes about 20 MB, which is given back in generation 201.

## In a gallery
With `--exhibit`, with or without `--seed`, q, Ctrl-C and Ctrl-Z have no job, and nothing on the
screen offers q. Start it in place of the gallery's shell, so that none is left behind it:

    echo $$ > ~/exhibit.pid; exec tmp/main --exhibit

Stop it by a signal, from another terminal or over SSH. That puts the terminal back as it was:

    kill -TERM $(cat ~/exhibit.pid)

Keys that the terminal or the desktop takes for itself, such as Alt-F4, never reach the program, so
turn those off there.

## What's proved
Of the population:
- Everyone after the founders is the child of two different people in the generation before. One of
  their sets of chromosomes comes wholly from one parent and the other from the other, with each
  piece at the position where that parent had it.
- A founder descends from no other founder, and a child descends from exactly the founders that
  either parent does.
- Nobody carries a founder's genes without being a descendant, and genes that are lost stay lost.
- A child's parents were born on the child's island, or next to it across a sea that was open when
  the child was born. Every island always has a couple.
- The counts that are kept of each founder's descendants and carriers are those of the people alive.
- A line that has ended or reached everyone stays that way. The date that's kept for that, or for
  the loss of its genes, is the generation in which it happened.

Of sending a boat:
- Whoever is sent descends from the chosen founder, and nobody is ever in two boats.
- A boat is available exactly when none has been sent in this generation, and an open crossing has
  descendants on just one shore. The search for one finds the westernmost such crossing, and heads
  for the shore that has none. That b really sends that boat, and which descendant sails in it, are
  only tested.
- A sent boat replaces just the sailor's own voyage, and any that goes the same way over the same
  crossing.
- Sending it draws nothing from the seed, and leaves the people, the seas, the founder, the pause
  and the clock alone. If nobody is sent, it changes nothing. A tick of the clock never sends one.

Of a trace:
- Up to generation 200, everybody from the founders on is remembered, and neither they nor their
  parents are ever rewritten. After that, nothing is kept for tracing.
- A line is found exactly when the person is a descendant. It starts at the founder, ends at that
  person, and each person on it is a child of the one before.
- Somebody on the line is marked as a carrier exactly when they are one. Each carrier after the
  founder got some of the founder's pieces from the person before, so pink never follows gold.
- The counts of a person's founders, and of those whose genes they carry, are right.
- Opening a trace, moving its highlight and closing it by a key leave the history, the seas, the
  founder and the pause alone. That such a key goes on to do no other job is only tested.

Of what a visitor is told:
- The banner's choice of announcement is right for the people alive, and so is a founder's standing
  on the roll. It's "everybody's ancestor" exactly when all descend from the founder, "ended"
  exactly when none does, and "nobody carries their genes" exactly when all descend and none
  carries.
- The line of news gets the right totals, and exactly the founders whose lines were decided in the
  living generation.
- An island counts as reached exactly when a descendant was born there in the living generation.
  Going by those islands, the search for a sea to blame finds the westernmost that's closed, with
  the family on one shore and unable to get to the other over open crossings. It always finds one
  for a family that's missing from some island and can reach no new one. That the banner then names
  it is only tested.
- The map marks each person rightly as a carrier, a descendant or neither. They stand between the
  seas on either side of their own island, or else are on their own voyage over an open sea.
- Nobody is at sea during a trace. At other times, b's sailor is at sea if their sea is open.
- The lights for "Genes left" are exactly the founder's pieces that somebody has. Those for "Top
  carrier" are exactly the founder's pieces that one living person has, and each is also lit in
  "Genes left". Nobody has more than that person, counting a piece that they have twice as one.
- The length of a bar, and the height of a column of the chart, is nothing only for nobody, and full
  only for everybody.
- Once a column's two heights are rounded to eighths, the pink is drawn exactly. The gold is drawn
  to the nearest height that the cells can show without emptying or filling the column.

Of the clock, which ticks ten times a second:
- A tick passes one generation at most, and leaves the seas alone, unless the exhibit starts over.
- A tick never changes the founder or the pause until the exhibit is unattended.
- For a minute after a key, time stands still while the explanation or a trace is open, and a
  history that was paused after it began stays paused.
- After that minute, the explanation or the trace is closed, and every tick moves time on until the
  exhibit starts over.

The minute is counted in ticks. That it's unattended after 30 seconds, that it starts over after 3
minutes, and that a key starts these waits again are only tested.

## What's only tested
The proofs stop at those values. Passing them to the screen, and turning them into words, marks and
colors, is only tested:
- The map, the roll and the panel are read back from what's drawn, and compared with the people
  alive. Another test checks that each part of the screen is about the chosen founder.
- The banner's numbers and dates, and the line of news, are compared word for word with a plain
  model that looks at each person in each generation.
- The chart's column is read back for every possible count of descendants and carriers, at both of
  its heights. That covers the rounding to eighths, and putting the cells together.
- The chart's counts for past generations and which of them each column shows, where boats are at
  sea, the count of those who have sailed and the explanation have tests of their own.
- Who's sent, that they settle on the new island and are counted once, and when the banner offers b
  are compared with plain models. That b only closes an open page has a test of its own.
- That a traced line has the fewest boats, and then the latest last carrier, is compared with a
  plain model that follows every line. Its drawing, its shortening and its words are read back from
  the screen, and so are where the highlight starts and how it moves.
- Nothing is drawn in its background's color, with 16 colors or with 256.
- A key that the screen asks for does what it says, and that includes while the explanation is open.
- A key works after two seconds with no input. That's tried after each kind of code, cut off at
  every byte, and after drawn runs of codes and stray bytes. A paste of a megabyte is ignored on a
  real terminal.
- With `--exhibit`, no key ends or suspends the program, and SIGTERM puts the terminal back. That's
  tried on a simulated terminal and a real one. All that's proved of it is that the view never asks
  to quit once it's told not to, which doesn't cover Ctrl-C or Ctrl-Z.
- A whole day's numbers fit at 80 by 24. That script is too slow for the gate, so after `stet build`,
  run `PROGRAM=$PWD/tmp/main stet run slow/long_day.stet`.

So are the keys, the timing, --seed, the rest of playing unattended, that shuffling, pairing, births
and sailing are fair, that an open sea is really crossed, and that nobody has two partners. One test
compares the lines with a family tree that knows only who each person's parents were.

No rule rests on a check at run time. But it isn't proved that the program never panics, so indexes
and sums keep their guards, and so does the search for a living line when it plays unattended.

## The files in src/
- The population: islands, genome, person, generation, line, pedigree, boat and world, each built on
  those before. boat chooses whom b sends, and descent finds a line in the pedigree.
- The exhibit: app has the clock and the visitor's choices, and news has the announcements.
- The screen: view has the layout and the keys, and draws with sea_map, roll, panel, chart and
  about. keyboard ends a paste that never ends by itself.
- A trace: highlight chooses the person, trace_page has the heading, route fits the line into the
  window, and lanes draws it.
- For tests: cells reads a drawn frame back, with each cell's position and colors, and gallery tries
  to get out of the running program.
