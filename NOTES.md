# Notes

## Open questions about the spec
None.

## Rules that must always hold
1. Nobody else can remove or change my breakpoint, even if theirs is at the same place. Wherever
   other breakpoints move from or to, mine keeps its place, its options and its count.
2. While I'm holding the game, it stays where it is until I let go or disconnect. Once it has
   stopped, no line that it sends ends my hold.
3. The game is never left stopped with nobody holding it. That goes for a bad line too, so long as
   each message has a line of its own.
4. A stop that meets nobody's conditions is resumed, and no tool hears of it.
5. My conditions and hit counts are mine: what others set has no effect on when I stop.
6. The answer to my question comes to me, and to nobody else. If it can't be carried, that affects
   no other tool.
7. After a restart, all my breakpoints are back before the game runs, each where it lands in any
   sources that the game loads. I'm told of each one that no longer fits.
8. While the relay has my file's source, my breakpoint with a text stops the game only on a line
   with that text. If it lands nowhere, I'm told.
9. A stop whose cause is `jump` is no hit for any breakpoint.
10. A game that hasn't said that it can jump is never sent a `jump`.
11. A tool that doesn't read never gets another client disconnected, with one exception. When memory
    is short, the tool that's furthest behind is disconnected, even if it's reading.
12. A client whose connection has ended holds nothing, has no breakpoints, and keeps no game out.
    So that there's always memory for it to leave, a relay whose memory is full refuses a `set` or a
    `source` with `too_many`.
13. My `set` never removes a breakpoint of mine that lands on another line.

## Other rules that a user would notice
- The relay speaks only its own protocol, so an existing game or editor needs a small adapter.
- The relay evaluates conditions itself, on the variables that the game sends with a stop. If one
  can't be evaluated, the game stops for that tool, which is told why. If that's because the stop's
  variables couldn't be carried, it's told what the game is told of them.
- A dotted name in a condition is a path. Only if that leads nowhere is it the variable with that
  whole name.
- Holds and hit counts belong to one run of the game.
- A breakpoint "no longer fits" when the game refuses its place. It's kept, and is tried again at
  the next restart.
- Every tool gets every held stop with its variables. One that falls too far behind is disconnected,
  and loses its breakpoints. If that's to free memory, it loses its unread lines and its goodbye too.
- The tool that's furthest behind is the one whose unread lines take the most memory, before the new
  line is added. So one that keeps up isn't picked for a single long line.
- If there's no memory for a client to leave just then, that's tried again twice a second.
- While breakpoints and sources fill the memory, the game counts as behind from 1 MiB, and not 32.
- A line that's too long is judged by its first 1 MiB, without waiting for its end.
- A game's bad lines get no errors once it's 32 MiB behind in reading. One that reads nothing for
  30 seconds with its buffers full is still disconnected, even if it's held.
- Once a game is 32 MiB behind, its `set` and `clear` orders wait, and a `set` that's undone
  meanwhile is never sent. It gets the rest when it has caught up, or before any other order. So a
  held game that reloads faster than it reads isn't disconnected.
- A `source` over 1 MiB is a bad line with no head. At a stop that's held it's skipped, and the file
  keeps its last source, which may be out of date. At any other time it disconnects the game.
- There's no limit on the conditions that land on one line, so all 16,000 may. Nobody is served
  while a stop's conditions are evaluated, and after 10 seconds the game is disconnected.
- A line with neither `body` nor `variables` has no head. So `{"type":"answer","id":1}` is skipped
  at a held stop, and otherwise disconnects the game.
- A stop that follows an answer with no line break is one bad answer, and the game waits at a stop
  that the relay never saw. So rule 3 relies on each message having its own line.
- A hold has no time limit. A tool that stays connected and keeps reading can hold the game all day.
- A tool that reconnects is a new tool, and has to set its breakpoints again.
- A breakpoint follows its text only if it was set with one, and the game sends its file's source.
  Any other is a line number, and nothing is reported when an edit puts other words there.
- A breakpoint that moves keeps its own count too.
- A source counts toward the 16 MiB by the bytes of its line, without the line break, and in place
  of the one that it replaces. If it's refused, the error comes before the orders that follow.
- The tools see nothing of a loading game's sources. But a game that it replaces has left at once.
- Loading has no time limit.
- Hit counts can still be listed after the game has left, until the next one joins, which for a
  loading game is at `ready`.
- A pause or a step that ends on a line with a breakpoint is a hit only if the game gives
  `breakpoint` as its cause.
- A tool that jumps while another is holding the game gets `ok` and lets go, and its jump waits for
  the other holders, as a step does. Its `pause`, `resume`, `step`, next `jump` or leaving takes it
  back, and so does a second stop from the game. It keeps its line number, even if the script is
  reloaded meanwhile.
- Of several waiting moves, the game gets only the latest jump that hasn't been taken back, and no
  step. All of those tools hold the new stop, so they see where it went.
- A jump's place is a line of the script as that is now. It doesn't follow a text, and isn't checked
  against the source.
- A tool may jump a stopped game that it isn't holding, as it may step one.
- A loading game hasn't joined, so a jump gets `not_stopped` then, whatever its hello said.
- Any valid token lets a client join under any name, as a tool or as the game.
- Without TOKENS, the relay refuses to start on anything but a loopback address, and exits with 2.
  An empty TOKENS counts as none.
