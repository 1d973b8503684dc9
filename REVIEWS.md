# Reviews

## 2027-01-08, after "Let a visitor send a boat"
Two bugs, both about keys. No wrong history, count, boat or announcement was found.

### Bugs
1. **Six keys leave the exhibit deaf to the keyboard until it's restarted.**
   - Input: run `tmp/main --exhibit --seed 5`, and type Esc, `[`, `2`, `0`, `0` and `~`, a second
     apart. Alt-[ in place of the first two does it too, even with three seconds between keys. Then
     press n or ?. That's unlikely by accident, but any visitor who knows it can do it.
   - Right: n passes a generation, and ? explains the display. The line of keys offers both (rule 9
     in NOTES.md), and in a gallery, one visitor shouldn't be able to spoil it for all who follow.
   - Seen: the 2 closed its sea, and after the ~ no key did anything. The exhibit played on by
     itself, so it looked well, and was still deaf after it had started over, 200 seconds later.
     Without `--exhibit`, q, Ctrl-C and Ctrl-Z were ignored too. SIGTERM still stopped it, and typing
     Esc, `[`, `2`, `0`, `1` and `~` brought the keys back.
2. **Around the explanation, the screen asks for keys that only close it.** This one is minor.
   - Input: `--seed 5` at 80 by 48 or 120 by 50, then n, n, 3 and ?. Below the explanation, the
     banner says "A closed sea holds the family back. Press 3 to open it." Press 3.
   - Right: a key that the screen asks for does what the screen says (rule 9). The key that closes a
     page does nothing else, so the screen shouldn't ask for 3, just as it doesn't offer b there.
   - Seen: the explanation closed, and the sea stayed closed. The same goes for "press Space to find
     out" in generation 0, and even at 80 by 24, for "Space play" and "q quit" in the line of keys.

### For the owner to decide
- Should a boat that's turned back still use up the generation's b? With `--seed 5`, press b, 3, b
  and n. The second b sends nobody and doesn't say why, though the sea to Eleth is open, and 3, b, n
  would have sent Adun there. Likewise, with `--seed 15`, after n, b, 2, n, the sailor has made
  neither b's voyage nor their own, so 3 have sailed, where 4 have without the b. NOTES.md says so,
  and the ticket doesn't mention closed seas.

### What was tried
- 4,200 random keys on a real terminal, in 60 histories at eight sizes. After each, the map was
  compared with the bars and the banner, and b's offer, sailor and crossing with what the map showed.
  That covered 315 sent boats.
- Twelve histories in which b only closed pages, against the program from before b. They ended alike.
- b twice, over closed seas, and followed by a trace and a window that's too small.
- Nearly four minutes unattended, after b, a trace, the explanation and generation 201.
- Traces in generation 200 with up to nine boats, including some that are left out.
- With `--exhibit`, other codes for Ctrl-C and Ctrl-Z, unfinished escape sequences, bytes that aren't
  UTF-8, and a terminal that hangs up. Also NO_COLOR, and the least and greatest seeds.
- Large windows. It keeps time at 480 by 135, and falls behind at 1,000 by 300.
- README.md's shares. In 100 histories, 79% of founders were everybody's ancestor by generation 40,
  and 31% of those had left no genes.
- Two slips in a copy: a b that does nothing while paused, and one that prefers the easternmost
  crossing. The claims of the changed functions were still proved, so only tests could catch either.
