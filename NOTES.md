# Notes

## Open questions about the spec
None.

## Rules that must always hold
1. Nobody else can remove or change my breakpoint, even if theirs is at the same place. Wherever
   other breakpoints move from or to, mine keeps its place, its options and its count.
2. While I'm holding the game, it stays where it is until I let go or disconnect. Once it has
   stopped, no line that it sends ends my hold.
3. The game is never left stopped with nobody holding it. That goes for a bad line too, so long as
   each message has a line of its own.
4. A stop that meets nobody's conditions is resumed, and no tool hears of it.
5. My conditions and hit counts are mine: what others set has no effect on when I stop.
6. The answer to my question comes to me, and to nobody else. If it can't be carried, that affects
   no other tool.
7. After a restart, all my breakpoints are back before the game runs, each where it lands in any
   sources that the game loads. I'm told of each one that no longer fits.
8. While the relay has my file's source, my breakpoint with a text stops the game only on a line
   with that text. If it lands nowhere, I'm told.
9. A stop whose cause is `jump` is no hit for any breakpoint.
10. A game that hasn't said that it can jump is never sent a `jump`.
11. A tool that doesn't read never gets another client disconnected, with one exception. When memory
    is short, the tool that's furthest behind is disconnected, even if it's reading.
12. A client whose connection has ended holds nothing, has no breakpoints, and keeps no game out.
    So that there's always memory for it to leave, a relay whose memory is full refuses a `set` or a
    `source` with `too_many`.
13. My `set` never removes a breakpoint of mine that lands on another line.

## Other rules that a user would notice
- Holding the game and loading have no time limit. A tool that stays connected and keeps reading can
  hold the game all day.
- A tool may step or jump a stopped game that it isn't holding.
- A jump that's waiting is taken back if the game reports a second stop meanwhile.
- A pause or a step that ends on a line with a breakpoint is a hit only if the game gives
  `breakpoint` as its cause.
- A game that's replaced has left at once, even if the new one is still loading.
- A source counts toward the 16 MiB by the bytes of its line, without the line break, and in place
  of the one that it replaces. If it's refused, the error comes before the orders that follow.
- A line that's too long is judged by its first 1 MiB, without waiting for its end.
- The tool that's furthest behind is the one whose unread lines take the most memory, before the new
  line is added. So one that keeps up isn't picked for a single long line.
- If there's no memory for a client to leave just then, that's tried again twice a second.
