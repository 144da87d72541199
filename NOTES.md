# Notes

## Open questions about the spec
- **Which debug protocol?** The spec names none, so the relay has its own, in PROTOCOL.md. An
  existing game or editor needs a small adapter.
- **Do hit counts survive a restart of the game?** Decided: no. They count the hits of one run, so
  "skip the first two" means the same in every run.
- **Do holds survive a restart?** Decided: no. A hold is on the run that ended, and the new run
  starts as soon as its breakpoints are in.
- **What does "no longer fit" mean?** Decided: the game refuses the place. The breakpoint is kept,
  and is tried again at the next restart.
- **Who evaluates a condition?** Decided: the relay, on the variables that the game sends with a
  stop. If it can't be evaluated, the game stops for that tool, which is told why.
- **Should one bad line from the game end everyone's holds?** Today it does. An answer of over 1 MiB
  to Ann's question disconnects the game, which then runs on though Bo was holding it. The relay
  could skip the line, but if it was a stop, the game would wait with nobody told.
- **Should a tool lose its breakpoints for being slow?** Today it does. Every tool is sent every
  held stop with its variables, so Bo's stops can fill the outbox of Ann, who isn't reading, and
  she's disconnected. The relay could send the variables only to the tools that hold the stop.
- **Should a holder have to show that it's still there?** Today it doesn't. If its machine sleeps or
  loses the network, the game stays stopped until TCP gives up, which takes minutes. Heartbeats
  would shorten that, but every tool would have to send them.
- **Should a short token be refused?** Today it only gets a warning, and guesses from a private
  address aren't limited. The relay could refuse to start with a token of under 16 bytes.

## Rules that must always hold
1. Nobody else can remove or change my breakpoint, even if theirs is at the same place.
2. While I'm holding the game, it doesn't move until I let go or disconnect.
3. The game is never left stopped with nobody holding it.
4. A stop that meets nobody's conditions is resumed, and no tool hears of it.
5. My conditions and hit counts are mine: what others set has no effect on when I stop.
6. The answer to my question comes to me, and to nobody else.
7. After a restart, all my breakpoints are back before the game runs, and I'm told of each one that
   no longer fits.
8. An answer that can't be carried affects no tool but the one that asked.
9. A bad line never leaves the game stopped with nobody holding it.
10. While I'm holding a stopped game, no line that it sends ends my hold.

## Other rules that a user would notice
- A hold has no time limit. A tool that stays connected and keeps reading can hold the game all day.
- A tool that reconnects is a new tool, and has to set its breakpoints again.
- A breakpoint is a line number, and doesn't follow its text. If an edit moves the text and the game
  still accepts that line, nothing is reported.
- Hit counts can still be listed after the game has left, until the next one joins.
- A pause or a step that ends on a line with a breakpoint is a hit only if the game gives
  `breakpoint` as its cause.
- Any valid token lets a client join under any name, as a tool or as the game.
- Without TOKENS, the relay refuses to start on anything but a loopback address, and exits with 2.
  An empty TOKENS counts as none.
