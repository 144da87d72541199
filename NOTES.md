# Notes

## Open questions about the spec
- **What if a held game sends bad lines faster than it reads their errors?** An error for each would
  fill its outbox, and disconnect it against rule 10. Decided: errors are left out once it's 32 MiB
  behind. A game that reads nothing for 30 seconds with its buffers full is still disconnected.
- **Does a line with neither `body` nor `variables` have a head?** Decided: no. So
  `{"type":"answer","id":1}` is skipped at a held stop, and otherwise disconnects the game. It could
  fail just that question instead.
- **What if a stop follows an answer with no line break between them?** Nothing after a head is
  used, so that's one bad answer, and the game waits at a stop that the relay never saw. The relay
  can't tell it from a garbled body, so rule 9 relies on each message having its own line.

## Rules that must always hold
1. Nobody else can remove or change my breakpoint, even if theirs is at the same place.
2. While I'm holding the game, it doesn't move until I let go or disconnect.
3. The game is never left stopped with nobody holding it.
4. A stop that meets nobody's conditions is resumed, and no tool hears of it.
5. My conditions and hit counts are mine: what others set has no effect on when I stop.
6. The answer to my question comes to me, and to nobody else.
7. After a restart, all my breakpoints are back before the game runs, and I'm told of each one that
   no longer fits.
8. An answer that can't be carried affects no tool but the one that asked.
9. A bad line never leaves the game stopped with nobody holding it.
10. While I'm holding a stopped game, no line that it sends ends my hold.

## Other rules that a user would notice
- The relay speaks only its own protocol, so an existing game or editor needs a small adapter.
- The relay evaluates conditions itself, on the variables that the game sends with a stop. If one
  can't be evaluated, the game stops for that tool, which is told why.
- Holds and hit counts belong to one run of the game.
- A breakpoint "no longer fits" when the game refuses its place. It's kept, and is tried again at
  the next restart.
- Every tool gets every held stop with its variables. One that falls too far behind is disconnected,
  and loses its breakpoints.
- A line that's too long is judged by its first 1 MiB, without waiting for its end.
- A hold has no time limit. A tool that stays connected and keeps reading can hold the game all day.
- A tool that reconnects is a new tool, and has to set its breakpoints again.
- A breakpoint is a line number, and doesn't follow its text. If an edit moves the text and the game
  still accepts that line, nothing is reported.
- Hit counts can still be listed after the game has left, until the next one joins.
- A pause or a step that ends on a line with a breakpoint is a hit only if the game gives
  `breakpoint` as its cause.
- Any valid token lets a client join under any name, as a tool or as the game.
- Without TOKENS, the relay refuses to start on anything but a loopback address, and exits with 2.
  An empty TOKENS counts as none.
