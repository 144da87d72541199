# Reviews

## 2027-01-07, at 801e961 (after jumps)
**No bug found.** Everything was tried on the built relay, over TCP.

- 300,000 random events, with jumps, steps, reloads, restarts and bad lines, agreed with a model
  written afresh from PROTOCOL.md. The order of one event's notices to a tool wasn't compared.
- Odd conditions, numbers, strings, repeated names and nesting. Odd requests and heads. Lines within
  a byte of 1 MiB, with and without CR.
- Six tools asking, pausing, stepping and jumping at once. A game replaced while a jump waits. A
  holder that closes or resets in the middle of a line. A tool that stops reading.
- Wrong and odd tokens, 400 silent strangers, 60 tools too many, half a line left for over two
  minutes, and SIGTERM during a hold.
- 16,000 breakpoints, 1,000 sources, 25 seconds of large reloads, and 6,000 restarts. Nothing was
  slow, and memory stayed level.

### For the owner to decide
These are known gaps, which behave as NOTES.md or PROTOCOL.md says. Each could hurt a user. The last
two come of rules that TICKET.md has settled.

1. **A waiting jump can go to the wrong words.** The script is `A, B, C`, and Ann and Bo hold the
   game. Ann jumps to line 2, for `B`. A reload adds a line at the top, and Bo resumes. The game is
   sent to line 2, which is now `A`.
2. **A jump that got `ok` can be dropped.** Both hold the game. Ann jumps to line 1, and then Bo to
   line 4. Ann is shown a `jump` stop at line 4, with nothing to say that it wasn't her jump.
3. **A source with no room unpins its breakpoints, and only the game is told why.** Ann's breakpoint
   on `B`, set at line 1, has moved to line 2. A reload passes the 16 MiB limit. It goes back to
   line 1, is reported as `installed` with no `now`, and stops the game at `A`.
4. **One tool's questions can end another's hold.** Ann holds a game that isn't reading, as when
   it's frozen in a native debugger. Bo sends 20 questions of 1 MB. After 31 seconds the game is
   disconnected, which by PROTOCOL.md lets it run on.
5. **A missing line break hangs the game.** An answer and a stop on one line count as one bad
   answer. The game waits with no holder, and a `pause` sends it an order that a stopped game
   ignores, so no tool sees the stop. A stray blank line from a running game disconnects it.
6. **A script over 1 MiB leaves breakpoints on the wrong words.** Ann's breakpoint on `B` is at
   line 3. At a held stop, a reload of 17,000 lines puts `A` there. Only the game gets an error.
   Ann's `list` still shows `installed` with `"now":3`, and the game stops for her at `A`. A game
   that sends such a script while it's loading is disconnected.
7. **One tool's conditions can disconnect the game.** It took 1,000 breakpoints on one line, with
   120 checks each, and a stop with 100,000 variables. The relay stalled for 10 seconds first. With
   one such breakpoint for each of 16 tools, the stop took 1.3 seconds.

## 2027-01-07, at c516475 (a second look at the same code)
**Two bugs found,** both when the relay has a memory limit, from `STET_MEMORY` or a container, and
tools that don't read bring it near. Only `STET_MEMORY` was tried. Each bug came up in three runs of
three, on the built relay. With 24 GB, 15 such tools filled their outboxes and did no harm.

### Bugs
1. **A tool that's been disconnected can keep its hold and its breakpoints for good.**
   - *Input.* Start the relay with `STET_MEMORY=400M`, as test/run.stet does. Ann and a game join.
     She pauses it, it stops, and she sets inn.ink line 2. Eight more tools join, and never read
     again. Ann steps over and over, reading everything, and the game answers each `step` with
     `{"type":"stopped","cause":"step","variables":{"s":"xx…"}}`, with 20,000 x's.
   - *Right answer.* If Ann has to be disconnected, the game gets `clear` and then `resume`.
     SPEC.md has a tool let go by disconnecting, PROTOCOL.md has its breakpoints go too, and
     NOTES.md's rule 3 never leaves the game stopped with nobody holding it.
   - *What it did.* After 1,900 steps, which took 2 seconds, Ann's connection was reset, and the
     game was sent nothing. It was still stopped 70 seconds later, when the eight had gone and the
     relay was down to 5 MB. A new tool was told that Ann held it, and its own `resume` did nothing.
     A restarted game was sent her breakpoint, and was held there by her again. No request can
     remove it, so the relay has to be restarted, which loses everyone's breakpoints.
   - One tool that doesn't read is enough at 64M, and two at 128M. The log has two panics, "the
     shared state can't grow", and then "cleanup failed".
2. **A game that's been disconnected can go on counting as connected.**
   - *Input.* The same with `STET_MEMORY=200M`, six tools that don't read, and no breakpoint.
   - *Right answer.* Ann gets `game_left`, and the next game joins, as PROTOCOL.md says.
   - *What it did.* After 1,264 steps the game's connection was reset, and Ann was told nothing.
     35 seconds later, with the relay down to 4 MB, a new game was turned away with `game_running`.
     One with `"replace":true` got in.

### What else I tried
- Half surrogate pairs, escaped names, bare CRs, byte-order marks and deep nesting, also together
  with repeated names. 22 spellings of TOKENS, and 7 of `--listen`.
- An HTTP request with a hello in its body, a client that sends a byte at a time, one that closes
  its sending side after 20,000 requests, and three games waiting for one to leave.
- A held game over 32 MiB behind with its reloads, which then reads, is jumped or is resumed. It
  ended with the right places, and the tool with the right states.
- Floods of requests, of blank lines and of one endless line, and tools that join during 25 seconds
  of large silent stops. The longest wait for anyone else was 1.4 seconds.
- 20,000 tools that come and go, and 60 that reset with 30 MB unread. Memory stayed level.
- The state after the 10-second limit has ended a stop. Counts and questions were right.

### For the owner to decide
These add to the seven above.

8. **Tools that don't read can get the game disconnected.** With `STET_MEMORY=256M`, four of them
   and stops of 1 MB, the game was reset after 42 steps, with no goodbye. Ann, who was reading and
   stepping, got `game_left`. README.md doesn't list this among the game's reasons to be dropped.
9. **A client that doesn't read can cost more than README.md's 64 MiB.** One tool sent 2.9 million
   `resume` requests without reading the replies, and the relay went from 3 MB to 234 MB.
10. **A new breakpoint can replace one that has moved away.** Ann sets line 2 on `B`, and a reload
    moves it to line 3. She then sets line 2 on `A`, which is there now. She gets `ok`, and her
    breakpoint on `B` is gone.
11. **Rewording a line can send its breakpoint to another scene.** Lines 2 and 4 are both `Bye.`,
    and Ann's breakpoint is on line 2. She rewords that one. It's reported as `installed` with
    `"now":4`, and not as `text_gone`.
12. **A game that sorts its keys can use up a tool's questions.** Its answers have `body` first, so
    at a held stop one with `NaN` is skipped, and its question gets no reply. After 32 of them, each
    `ask` of that tool gets `too_many`, even once it has resumed.
13. **One `Infinity` among a stop's variables defeats the conditions on the others.** With
    `{"gold":3,"far":Infinity}`, a breakpoint with `gold >= 10` and `"skip":2` stops the game. Its
    tool is told "the game sent no variables", and only the game is told the real cause.
