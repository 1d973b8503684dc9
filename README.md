# Everybody's Ancestor

A museum toy for the terminal. On a chain of five islands, 120 people pair off, have children and
now and then sail next door, one generation every 2.5 seconds. Choose a founder, and watch two
colors spread: gold ● for descendants, and pink ◆ for those descendants who still carry a piece of
the founder's chromosomes. The display announces when a line ends or reaches everyone alive. About
four founders in five become everybody's ancestor, and nearly a third of those leave no genes.

    stet build
    tmp/main             # a new history each time
    tmp/main --seed 5    # the same history for the same keys

It needs a UTF-8 terminal of at least 80 by 24, and looks best with 256 colors.

| Key | What it does |
|-|-|
| Arrows | Choose a founder from the roll below the islands, at any time |
| 1 to 4 | Close a sea crossing, or open it again |
| Space or Enter | Play or pause |
| n | Go on to the next generation at once |
| r | Start over, with a new history and every sea open |
| ? or h | Explain the display |
| q | Quit |

With no key for 30 seconds, it begins by itself, and moves on from a founder whose line has ended.
With no key for 3 minutes, it starts over, even if it was paused.

## What's proved
- Everyone after the founders is the child of two different people in the generation before. One of
  their sets of chromosomes comes wholly from one parent and the other from the other, with each
  piece at the position where that parent had it.
- A founder descends from no other founder, and a child descends from exactly the founders that
  either parent does.
- Nobody carries a founder's genes without being a descendant.
- The banner's choice of announcement is right for the people alive. It's "everybody's ancestor"
  exactly when all descend from the founder, "ended" exactly when none does, and "nobody carries
  their genes" exactly when all descend and none carries. A line that has ended or reached everyone
  stays that way.
- The counts that are kept of each founder's descendants and carriers are those of the people alive.
- A child's parents were born on the child's island, or next to it across a sea that was open when
  the child was born.

## What's only tested
Putting all of that on the screen is only tested: the words and dates, the line of news about other
founders, the map, the boats, the chart and the chromosomes. So are the keys, the timing, playing
unattended, that shuffling is fair, and that nobody has two partners. One test compares the lines
with a family tree that knows only who each person's parents were. That every island has a couple
is checked at run time, in each generation.

## The files in src/
- The population: islands, genome, person, generation, line and world, each built on those before.
- The exhibit: app has the clock and the visitor's choices, and news has the announcements.
- The screen: view has the layout and the keys, and draws with sea_map, roll, panel, chart and about.
