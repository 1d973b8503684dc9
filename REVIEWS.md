# Reviews

## 2027-01-08, after "Let a visitor send a boat"
Two bugs, both about keys. No wrong history, count, boat or announcement was found.

### Bugs
1. **Six keys leave the exhibit deaf to the keyboard until it's restarted.**
   - Input: run `tmp/main --exhibit --seed 5`, and type Esc, `[`, `2`, `0`, `0` and `~`, a second
     apart. Alt-[ in place of the first two does it too, even with three seconds between keys. Then
     press n or ?. That's unlikely by accident, but any visitor who knows it can do it.
   - Right: n passes a generation, and ? explains the display. The line of keys offers both (rule 9
     in NOTES.md), and in a gallery, one visitor shouldn't be able to spoil it for all who follow.
   - Seen: the 2 closed its sea, and after the ~ no key did anything. The exhibit played on by
     itself, so it looked well, and was still deaf after it had started over, 200 seconds later.
     Without `--exhibit`, q, Ctrl-C and Ctrl-Z were ignored too. SIGTERM still stopped it, and typing
     Esc, `[`, `2`, `0`, `1` and `~` brought the keys back.
2. **Around the explanation, the screen asks for keys that only close it.** This one is minor.
   - Input: `--seed 5` at 80 by 48 or 120 by 50, then n, n, 3 and ?. Below the explanation, the
     banner says "A closed sea holds the family back. Press 3 to open it." Press 3.
   - Right: a key that the screen asks for does what the screen says (rule 9). The key that closes a
     page does nothing else, so the screen shouldn't ask for 3, just as it doesn't offer b there.
   - Seen: the explanation closed, and the sea stayed closed. The same goes for "press Space to find
     out" in generation 0, and even at 80 by 24, for "Space play" and "q quit" in the line of keys.

### For the owner to decide
- Should a boat that's turned back still use up the generation's b? With `--seed 5`, press b, 3, b
  and n. The second b sends nobody and doesn't say why, though the sea to Eleth is open, and 3, b, n
  would have sent Adun there. Likewise, with `--seed 15`, after n, b, 2, n, the sailor has made
  neither b's voyage nor their own, so 3 have sailed, where 4 have without the b. NOTES.md says so,
  and the ticket doesn't mention closed seas.

### What was tried
- 4,200 random keys on a real terminal, in 60 histories at eight sizes. After each, the map was
  compared with the bars and the banner, and b's offer, sailor and crossing with what the map showed.
  That covered 315 sent boats.
- Twelve histories in which b only closed pages, against the program from before b. They ended alike.
- b twice, over closed seas, and followed by a trace and a window that's too small.
- Nearly four minutes unattended, after b, a trace, the explanation and generation 201.
- Traces in generation 200 with up to nine boats, including some that are left out.
- With `--exhibit`, other codes for Ctrl-C and Ctrl-Z, unfinished escape sequences, bytes that aren't
  UTF-8, and a terminal that hangs up. Also NO_COLOR, and the least and greatest seeds.
- Large windows. It keeps time at 480 by 135, and falls behind at 1,000 by 300.
- README.md's shares. In 100 histories, 79% of founders were everybody's ancestor by generation 40,
  and 31% of those had left no genes.
- Two slips in a copy: a b that does nothing while paused, and one that prefers the easternmost
  crossing. The claims of the changed functions were still proved, so only tests could catch either.

## 2027-01-08, a second look, where the first didn't go
One very small bug, about a key. No wrong count, chart or announcement was found. The code hasn't
changed since the review above, so its two bugs and its question stand.

### Bugs
1. **In rxvt, Shift-F11 or Shift-F12 swallows a key that follows within about a second.**
   - Input: `--seed 5`, n, n, then Shift-F11, and n 0.3 or 0.7 seconds later. rxvt itself wasn't
     run: its codes for the two keys, Esc `[23$` and Esc `[24$`, were written to the terminal.
   - Right: generation 3. NOTES.md says that an unknown key is ignored, and the screen offers n
     (rule 9).
   - Seen: it stayed in generation 2. An n that came 1.5 seconds after the key did work.

### For the owner to decide
The first and the last are as README.md and NOTES.md describe, but each could mislead a visitor.
- Should the banner blame closed seas that cut off an island in the middle of a family? With
  `--seed 38`, press n three times, 1, 2, and n 12 times. Nena has 96 descendants, on all but Bolo,
  and still has in generation 40. Only the two closed seas hold the family back, yet the banner just
  says "The family lives on 4 islands.", with neither a sea to open nor b. After 1 there, it reaches
  everyone in generation 47.
- Should "Top carrier" light the same halves as "Genes left"? With `--seed 5` and n nine times,
  "Genes left" has 20 lights, all in lower halves, and "Top carrier" has 26, with 14 in upper halves.
  So one person seems to have pieces that everybody has lost. The halves are the founder's two sets
  in one row and the carrier's in the other, and a carrier may have a piece twice. The explanation
  says only that the second row "shows them in the person who has the most".
- Should the chart mark carriers some other way with NO_COLOR? Where the pink ends at the top of a
  cell, it can't be seen. With `--seed 5` at 80 by 24 and n 30 times, the last column is the same
  solid bar for Neneth of Eleth, who has 60 carriers, as for Oreth of Eleth, who has none.

### What was tried
All of it was on the built program, through a pseudo-terminal or tmux.
- 250 key codes from nine kinds of terminal, including the Linux console, each followed by n. Also
  Esc and Alt with every printable character. No function key sent a boat or closed a sea, and no
  shorter way to leave the keyboard dead was found.
- Every column of the chart against the counts that the bars had shown, through generation 130, in
  three histories at four sizes, with a sea closed and opened on the way.
- 608 resizes, from 80 to 417 columns and 24 to 130 rows, with boats at sea or a trace open. Nobody
  was hidden on the map. With no trace open, shrinking to 1 by 1 and back gave the same screen.
- Ctrl-Z with a sent boat at sea, a resize, and fg 65 seconds later. It went on from where it stood,
  and the boat landed.
- A terminal that takes no output for 25 seconds. It kept time, and the screen was right afterwards.
  SIGTERM during such a stall took 10 seconds. SIGINT, SIGHUP and SIGQUIT put the terminal back.
- n held down to generation 200, and then arrows held in a trace, at up to 480 by 135. Neither
  lagged. That trace, left open, closed after 60 seconds.
- Memory. It stayed near 29 MB over 60 restarts of 200 generations, with b pressed in each, and was
  6 MB in generation 10,000. The 20 MB comes back within about five seconds of generation 201.
- Bad options, and a pipe for input or output. Each is refused with a message.
