# Reviews

## 2027-01-07, at 801e961 (after jumps)
**No bug found.** Everything was tried on the built relay, over TCP.

- 300,000 random events, with jumps, steps, reloads, restarts and bad lines, agreed with a model
  written afresh from PROTOCOL.md. The order of one event's notices to a tool wasn't compared.
- Odd conditions, numbers, strings, repeated names and nesting. Odd requests and heads. Lines within
  a byte of 1 MiB, with and without CR.
- Six tools asking, pausing, stepping and jumping at once. A game replaced while a jump waits. A
  holder that closes or resets in the middle of a line. A tool that stops reading.
- Wrong and odd tokens, 400 silent strangers, 60 tools too many, half a line left for over two
  minutes, and SIGTERM during a hold.
- 16,000 breakpoints, 1,000 sources, 25 seconds of large reloads, and 6,000 restarts. Nothing was
  slow, and memory stayed level.

### For the owner to decide
These are known gaps, which behave as NOTES.md or PROTOCOL.md says. Each could hurt a user. The last
two come of rules that TICKET.md has settled.

1. **A waiting jump can go to the wrong words.** The script is `A, B, C`, and Ann and Bo hold the
   game. Ann jumps to line 2, for `B`. A reload adds a line at the top, and Bo resumes. The game is
   sent to line 2, which is now `A`.
2. **A jump that got `ok` can be dropped.** Both hold the game. Ann jumps to line 1, and then Bo to
   line 4. Ann is shown a `jump` stop at line 4, with nothing to say that it wasn't her jump.
3. **A source with no room unpins its breakpoints, and only the game is told why.** Ann's breakpoint
   on `B`, set at line 1, has moved to line 2. A reload passes the 16 MiB limit. It goes back to
   line 1, is reported as `installed` with no `now`, and stops the game at `A`.
4. **One tool's questions can end another's hold.** Ann holds a game that isn't reading, as when
   it's frozen in a native debugger. Bo sends 20 questions of 1 MB. After 31 seconds the game is
   disconnected, which by PROTOCOL.md lets it run on.
5. **A missing line break hangs the game.** An answer and a stop on one line count as one bad
   answer. The game waits with no holder, and a `pause` sends it an order that a stopped game
   ignores, so no tool sees the stop. A stray blank line from a running game disconnects it.
6. **A script over 1 MiB leaves breakpoints on the wrong words.** Ann's breakpoint on `B` is at
   line 3. At a held stop, a reload of 17,000 lines puts `A` there. Only the game gets an error.
   Ann's `list` still shows `installed` with `"now":3`, and the game stops for her at `A`. A game
   that sends such a script while it's loading is disconnected.
7. **One tool's conditions can disconnect the game.** It took 1,000 breakpoints on one line, with
   120 checks each, and a stop with 100,000 variables. The relay stalled for 10 seconds first. With
   one such breakpoint for each of 16 tools, the stop took 1.3 seconds.
