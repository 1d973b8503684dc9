# Everybody's Ancestor

This is a toy for a museum's exhibit on human origins, and it runs in a terminal. It shows how one
person can become the ancestor of everybody alive, and yet leave none of their genes to anybody.

On a chain of five islands, 120 people pair off, have children and now and then sail next door. The
first 120 are the *founders*. You choose one, and watch their family spread, with a new generation
every 2.5 seconds. About four founders in five become everybody's ancestor. By generation 40 a third
of those have left no genes, and the share goes on growing.

## Running it
You need Stet to build it, and a UTF-8 terminal of at least 80 by 24. It looks best with 256 colors.

    stet build
    tmp/main

Choose a founder with the arrow keys, press Space to play, and press q to quit. Each run has a new
history. With a seed, the same keys at the same moments give the same history.

## An example
Run `tmp/main --seed 5`, and press n nine times to step through nine generations. Do that within 30
seconds, or it starts to play by itself. At 80 by 24, the screen is then:

```
 EVERYBODY'S ANCESTOR                                   Generation 9 · year 225
    ▀ ▀▀▀▀▀ ▀         ▀              ▀▀▀▀▀▀ ▀         ▀▀▀▀          ▀ ▀▀▀▀▀▀
   ▀▀ ○ ○ ○ ▀▀       ▀▀▀▀ ▀▀▀      ▀▀ ○ ○ ○   ▀      ▀▀   ▀▀      ▀   ● ● ● ▀▀
     ○ ○ ○ ○          ○ ○ ○ ▀        ● ○ ○ ○       ▀  ◆ ● ●  ▀       ● ◆ ● ●
    ○ ○ ○ ○ ○     ▀▀ ○ ● ○ ●        ○ ○ ○ ○ ○     ▀▀ ● ● ● ◆ ▀▀     ◆ ● ● ◆ ●
    ○ ○ ○ ○ ○       ○ ○ ● ○ ○    ▀▀ ○ ○ ○ ○ ○▀      ● ● ● ● ●      ▀● ● ● ● ●
     ○ ○ ○ ○        ● ○ ● ○ ○     ▀▀ ○ ○ ○ ○        ● ◆ ● ◆ ●        ● ● ● ● ▀▀
  ▀ ▀ ○ ○ ○ ▀ ▀   ▀▀ ○ ○ ○ ○          ○ ○ ○          ◆ ● ● ●          ◆ ◆ ◆
    ▀▀▀▀▀▀▀▀▀      ▀▀ ○ ○ ○▀▀▀       ▀▀▀▀▀▀▀▀         ◆ ● ●         ▀▀▀▀▀▀▀
                    ▀▀   ▀ ▀           ▀▀▀          ▀▀▀▀▀▀▀ ▀          ▀▀▀
       Aru   1 open   Bolo   2 open   Kesi   3 open   Dunu   4 open   Eleth
  ••×••××•••×•    •••••××•••••    ••×•×××••×••    •••×•••••×••    •×••••••••×•
  •××•••×•••••    •••×•••×••••    •××××•×•••×•    ••••••••••••    ••••××••••••
Founders: • spreading × ended ♦ everybody's ancestor ☼ ancestor of all, no genes
                             Following Adun of Dunu
             The family lives on 4 islands. Press b to send a boat.

 ● Descendants ■■■■■■■■■■··············    54 of 120
 ◆ Carry genes ■■······················    12 of 120
   Genes left      ▄▄▄▄▄▄▄▄▄▄▄▄▄▄▄▄▄ ▄▄▄                   ▁▂▄▇
   Top carrier     ▄▄▄▄▄▄▄▄▄▄▄▄▄▄                     ▁▁▁▂▃▂▂▄▄
 » Have sailed 43 of 1,080 so far (4.0%)              generation 0           30
            Of 120 founders' lines, 0 reached everyone and 28 ended.
←↑↓→ founder  1-4 seas  Space play   n next  r restart  t trace  ? about  q quit
```

From the top, it has these parts:
- The **map** shows everybody alive. A gold ● descends from the chosen founder, who here is Adun. A
  pink ◆ is a *carrier*, a descendant who still has a piece of Adun's chromosomes. A gray ○ isn't a
  descendant. Between the islands' names are the keys that close each sea.
- The **roll** has a mark for each founder, under their island, which says how their family stands.
  The chosen founder's mark is highlighted.
- The **banner** is the two lines about the chosen founder. It announces when their family has
  reached everyone alive, or has died out, which the screen calls the end of their line.
- The **panel** counts the descendants, the carriers and all who have sailed. "Genes left" lights
  the pieces of the founder's chromosomes that anybody still has, and "Top carrier" lights those of
  the person who has the most.
- The **chart**, to the right of the panel, shows the descendants and carriers of each generation.
- The **line of news** is about all of the founders, and the last line lists the keys.

Within a minute, press n eight more times, and the banner says "Adun of Dunu is everybody's
ancestor!" Then press t, which highlights somebody on Aru and shows how they descend from Adun:

```
    [●] This person descends from Adun of Dunu: 17 generations and 3 boats.
             They descend from 84 founders, and carry genes of 17.
 Aru                                              ╭●─●─[●]
 Bolo                               ╭●─●─●─●─●─●─»╯
 Kesi                           ╭●─»╯
 Dunu     Adun ◆─◆─◆─◆─◆─●─●─●─»╯
 Eleth
 Generation    0             7   8             14       17
 ◆ carries the genes  ● doesn't  ─ parent of  » boat
 The last carrier of Adun's genes on this line was in generation 4.
 Boats: Dunu to Kesi in generation 7, Kesi to Bolo in 8, Bolo to Aru in 14.
```

## The keys
| Key | What it does |
|-|-|
| Arrows | Choose a founder from the roll, at any time |
| Space or Enter | Play or pause |
| n | Go on to the next generation at once |
| 1 to 4 | Close a sea crossing, or open it again |
| b | Send one of the founder's family to an island where none of them lives |
| t | Trace a living person back to the chosen founder |
| r | Start over, with a new history and every sea open |
| ? or h | Explain the display |
| q | Quit, except with `--exhibit` |

A paste is ignored. Some input looks like the front of a longer code, as rxvt's Shift-F11 and
Shift-F12 do, and keys that come soon after it may be lost. But whatever came before, a key that
follows two seconds with no input does its job.

### Sending a boat
One boat can be enough to spread a family, and b sends it, even while paused. It takes the
westernmost open crossing that has descendants on one shore and none on the other. The sailor
settles as the generation ends, and may have no children there, like anybody. One boat can be sent
in each generation. The line of keys has no room for b, so the banner offers it.

### Tracing
The t key stops time, and highlights a living person on the map. The arrows move the highlight, and
any other key closes the trace. It says how many founders the person descends from and carries genes
of. For a descendant of the chosen founder, it draws one line of descent, as in the example, with a
person for each generation. Each » is a boat, dated by the generation of the person who sailed. In a
line that's too long for the window, ··· stands for more people with the same island and mark, and ┆
for boats that are left out.

Tracing works up to generation 200, and again after starting over. Remembering that many generations
takes about 20 MB, which is given back in generation 201.

### When no key is pressed
After 30 seconds, a history that hasn't begun begins by itself, and one that's playing moves on from
a founder whose family has ended. Neither happens while the explanation or a trace is open. After a
minute, that closes, and a history that was paused plays on from where it stands. After 3 minutes,
it starts over.

## In a gallery
With `--exhibit`, with or without `--seed`, q, Ctrl-C and Ctrl-Z have no job, and nothing on the
screen offers q. Start it in place of the gallery's shell, so that none is left behind it:

    echo $$ > ~/exhibit.pid; exec tmp/main --exhibit

Stop it by a signal, from another terminal or over SSH. That puts the terminal back as it was:

    kill -TERM $(cat ~/exhibit.pid)

Keys that the terminal or the desktop takes for itself, such as Alt-F4, never reach the program, so
turn those off there.

## How exact the chart is
The chart rounds each color up to an eighth of a row, and a column is full only for everybody. The
pink is always exact to that eighth. But a cell can show only two colors, so where the gold would
end in the same cell as the pink, it's drawn to the top of the pink or of the cell, whichever is
nearer. That's up to three eighths off. In the top row it always goes down, by up to six.

The chart needs color to tell carriers from descendants. The panel's bars always have both true
counts, so go by those with NO_COLOR.

## What's proved
`stet prove` shows that these hold for every history. They're about the values that the program
works out, and stop short of the keyboard and the screen.
- Each child has two different parents, who were born on its island or next to it across an open
  sea. It gets a set of chromosomes from each, with every piece where that parent had it.
- A child descends from exactly the founders that its parents do. Nobody carries a founder's genes
  without being a descendant, and genes that are lost stay lost.
- A founder counts as everybody's ancestor exactly when all the living descend from them, and their
  family as ended exactly when none does. Each is dated rightly, and neither is ever taken back.
- The counts of descendants and carriers, each person's kinship to the founder, and the pieces for
  "Genes left" and "Top carrier" are true of the people alive.
- If a living family is missing from some island and can reach no new one, a closed sea that holds
  it back is found.
- Whoever is sent in a boat descends from the chosen founder, and nobody is in two boats. Sending
  nobody changes nothing, and the clock never sends anybody.
- Up to generation 200, a line of descent is found exactly when the person is a descendant. It runs
  from the founder to them, from parent to child, and its carriers got the genes along it.
- Opening a trace, moving its highlight and closing it by a key change nothing but what's open.
- For a minute after a key, time stands still for an open page, or for a pause in a history that has
  begun. After that minute, every tick moves time on, until the exhibit starts over.

`stet prove --list-claims` lists these and the smaller claims. It isn't proved that the program
never panics, so indexes, sums and a few assumptions are checked as it runs.

## What's only tested
`stet test --scripts` runs the tests. Many read the screen back, and compare it with a plain model.
- Everything that's drawn is only tested: the words, numbers, marks and colors, and where they go.
  So is the chart's record of past generations, and the count of those who have sailed.
- So is what each key does. That includes that a key does what the screen says, that pastes are
  ignored, that the keyboard always comes back, and that no key ends the program with `--exhibit`.
- So are the real lengths of a generation and of the waits, that a key starts the waits again, and
  what the exhibit does as it plays by itself.
- So are who sails in b's boat and that they settle, where a trace's highlight starts and moves, and
  that a traced line has the fewest boats.
- So are that a seed repeats its history, that nobody has two partners, that an open sea is really
  crossed, and that shuffling, pairing, births and sailing are fair.

One more script checks that a whole day's numbers fit at 80 by 24. It's too slow to run with the
others, so after `stet build`, run `PROGRAM=$PWD/tmp/main stet run slow/long_day.stet`.

## The files
NOTES.md has the rules that must always hold, and the finer ones that this page leaves out. The
program is in src/, where x.tests has the tests of x.stet.
- **The population** is islands, genome, person, generation, family, pedigree and world, each built
  on those before. names has the names, whereabouts finds a family on the islands, and boat chooses
  whom b sends.
- **The exhibit** starts in main. app has the clock, the chosen founder and the open page. controls
  has the keys, direction has the arrows, and keyboard ends a paste that never ends by itself.
- **What a visitor is told** is worked out by kinship for a person, standing for a founder, genes
  for the chromosomes and barrier for a closed sea. banner and news put it into words.
- **The screen** is laid out by view, and drawn by sea_map, roll, panel, chart and about, in the
  colors of palette.
- **A trace** is shown by trace_page. highlight chooses the person, descent finds their line, route
  fits it into the window, and lanes draws it.

These are only for tests:
- src/visits/ presses keys and reads the whole screen, with a file for each feature. Its helpers are
  in visit, parts, steps and tour.
- In src/, sightings has plain models of the banner and the news, and gallery tries to get out of
  the running program. cells reads a frame back, and simulated runs the program on a fake machine.
- The scripts in test/ and slow/ run the built program on a real terminal, by way of test/kiosk.
