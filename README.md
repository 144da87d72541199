# One Game, Many Debuggers

A TCP relay that lets several debugging tools share a running game's single debug connection. It
merges their breakpoints, keeps each tool's own conditions and hit counts, tracks who is holding the
game, and sends each answer to whoever asked. When the game restarts, it reinstalls every breakpoint
and reports the ones that no longer fit. A breakpoint can follow its text through edits, and a tool
can move the game straight to a line. The relay speaks only its own protocol, so an existing game or
editor needs a small adapter.

## Running it

    stet build
    tmp/main --listen 127.0.0.1:4711

The game and the tools all connect to that port, and send lines of JSON.
[PROTOCOL.md](PROTOCOL.md) describes them. The relay saves nothing.

**It needs a memory limit of at least 128M,** and under a lower one it refuses to start, and exits
with 2. The limit is `STET_MEMORY`, as in `STET_MEMORY=400M`, or else the container's or the
machine's memory. When memory runs short, the tool that's furthest behind in reading is
disconnected, and if breakpoints and sources are what fills it, any more get `too_many`. 128M holds
about 50 MB of those, such as 15,000 of the longest breakpoints in files with short names. 400M
holds all the breakpoints or all the sources that PROTOCOL.md allows.

For other machines to connect, it needs a token, which each client then puts in its first line. Any
valid token lets a client join under any name, as a tool or as the game. The relay refuses to start,
and exits with 2, if a token is under 16 bytes, or if it has none and its address isn't a loopback
one. An empty TOKENS counts as none. Nothing is encrypted, so use a network that you trust, or a
tunnel.

    export TOKEN=$(python3 -c 'import secrets; print(secrets.token_hex(16))')
    TOKENS=team:$TOKEN tmp/main --listen 0.0.0.0:4711

## A session
To try it by hand, open three connections, as with `nc 127.0.0.1 4711`, and type the lines marked
`>`. Ann wants to stop only when the player is rich, and Bo from the second visit on.

    game > {"type":"game","name":"Lantern"}
    game < {"type":"resume"}
    ann  > {"type":"tool","name":"ann"}
    bo   > {"type":"tool","name":"bo"}
    ann  > {"id":1,"type":"set","at":{"file":"inn.ink","line":12},"when":"gold >= 10"}
    bo   > {"id":1,"type":"set","at":{"file":"inn.ink","line":12},"skip":1}
    game < {"type":"set","at":{"file":"inn.ink","line":12}}
    game > {"type":"installed","at":{"file":"inn.ink","line":12}}

The first visit suits neither of them, so they never hear of it.

    game > {"type":"stopped","cause":"breakpoint","at":{"file":"inn.ink","line":12},"variables":{"gold":3}}
    game < {"type":"resume"}

The second suits both, and the game waits for both.

    game > {"type":"stopped","cause":"breakpoint","at":{"file":"inn.ink","line":12},"variables":{"gold":25}}
    ann  < {"type":"holders","tools":[{"tool":2,"name":"ann"},{"tool":3,"name":"bo"}]}
    ann  > {"id":2,"type":"resume"}
    bo   < {"type":"holders","tools":[{"tool":3,"name":"bo"}]}
    bo   > {"id":2,"type":"resume"}
    game < {"type":"resume"}

## Keeping a breakpoint on its words
Give a `set` the text of its line, and have the game send its scripts before it runs, and again
when it reloads one. Here a line has been inserted above Ann's breakpoint, and the game restarts.

    ann  > {"id":3,"type":"set","at":{"file":"inn.ink","line":1},"text":"Mira: Welcome."}
    game > {"type":"game","name":"Lantern","sources":true}
    game > {"type":"source","file":"inn.ink","lines":["Rain falls.","Mira: Welcome."]}
    game > {"type":"ready"}
    game < {"type":"set","at":{"file":"inn.ink","line":2}}
    game < {"type":"resume"}
    game > {"type":"installed","at":{"file":"inn.ink","line":2}}
    ann  < {"type":"installed","at":{"file":"inn.ink","line":1},"now":2}

If the words are gone, she's told so, and the breakpoint is kept in case they come back.

**A breakpoint that has moved keeps its old line as its name.** While it's on line 2, Ann's `set` at
line 1 gets the error `moved`, unless it has the same text. Any other `set` replaces her breakpoint
at that place. That includes one for a file with no source, as between two runs of the game, since
the relay can't know then that the words have moved.

## Jumping to a line
To hear a line again after rewording it, move the stopped game back there. The game has to have
`"jumps":true` in its hello. It runs nothing on the way, and Ann holds it when it arrives.

    ann  > {"id":4,"type":"jump","at":{"file":"inn.ink","line":1}}
    game < {"type":"jump","at":{"file":"inn.ink","line":1}}
    game > {"type":"stopped","cause":"jump","at":{"file":"inn.ink","line":1}}
    ann  < {"type":"holders","tools":[{"tool":2,"name":"ann"}]}
    ann  < {"type":"stopped","stop":2,"cause":"jump","at":{"file":"inn.ink","line":1}}

**If Bo is holding the game too, her jump waits until he lets go,** as a step does.

## When something goes wrong
The relay can't carry a line of over 1 MiB, or one with `NaN`, a byte that isn't UTF-8 or too much
nesting. If that's an answer, only its question fails. If it's a stop, it counts as one with no
variables, and a condition that reads one is told why. Either way the game is sent an error, and stays.

The game is still disconnected, which ends every hold, when:
- it isn't at a stop that's held, and sends a bad line whose head can't be read, since that may have
  been a stop. The head is the members before `body` or `variables`, so a game should put those last
  (see "Bad lines" in PROTOCOL.md)
- it falls too far behind in reading, or a stop's conditions take too long (see "Known gaps")
- there's no memory for one of its lines, as when it moves thousands of breakpoints that have long
  reasons in 128M
- another game replaces it, or the relay shuts down.

## Known gaps
These can catch you out, and there's no plan to change them.

### When you edit a script
- **Repeated lines can't be told apart.** A breakpoint stays on its own line if that has its text,
  even if an edit has moved another copy of the words there. If it hasn't, and several others have,
  the breakpoint lands nowhere, and is reported as `text_ambiguous`.
- **Rewording a line can send its breakpoint to another scene.** If lines 2 and 4 are both `Bye.`,
  and you reword line 2, your breakpoint there goes to line 4. It's reported as `installed` with
  `"now":4`, and not as `text_gone`.
- **A script of over 1 MiB can leave breakpoints on the wrong words.** At a stop that's held, such a
  `source` is skipped, and only the game gets an error. The breakpoints stay where the file's last
  source put them. At any other time, including while it loads, the game is disconnected.
- **A source with no room sends its breakpoints back to their own lines,** whatever words are there
  now. They're reported as `installed` with no `now`, and only the game is told why.

### When you jump
- **A jump that's waiting can go to the wrong words.** It keeps its line number, even if the script
  is reloaded while it waits for the other holders.
- **A jump that got `ok` can be dropped.** If Bo jumps while Ann's jump is waiting, the game goes to
  his line. They both hold it there, and nothing tells her that it wasn't her jump.

### When you write the game's side
- **A missing line break hangs the game.** An answer and a stop on one line count as one bad answer.
  The game then waits at a stop that no tool sees or holds, and a `pause` doesn't help, since a
  stopped game ignores it. A stray blank line from a running game disconnects it.
- **A game that sorts its keys can use up a tool's questions.** Its answers have `body` first, so at
  a stop that's held a bad one is skipped, and its question gets no reply. After 32 of those, each
  `ask` of that tool gets `too_many`, even once it has resumed, until the tool or the game leaves.

### When a client is slow or gone
- **One tool's questions can end another's hold.** A game that reads nothing for 30 seconds with its
  buffers full is disconnected, even if it's held, and then runs on. A few large questions can do
  that to a game that's frozen in a native debugger.
- **One tool's conditions can disconnect the game.** Any number of them may land on one line, and
  nobody is served while they're evaluated. After 10 seconds the game is disconnected. That took
  1,000 conditions of 120 checks each, and a stop with 100,000 variables.
- **A client that doesn't read can cost far more memory than its 64 MiB of output.** Each line also
  takes about 100 bytes to keep, so three million unread `ok` replies take about 300 MB.
- **There are no heartbeats.** A holder whose machine vanishes keeps the game stopped until TCP
  gives up, or the game is restarted.

## What's proved
The proofs cover what the relay decides, from a message that has been parsed to the messages that it
chooses to send, unless it panics on the way. Reading and delivering messages are only tested. The
list has the same numbers as the rules in [NOTES.md](NOTES.md), and says how much of each is proved.

1. **Your breakpoints are yours.** A breakpoint and its options change only when its own tool sets
   it, clears it or leaves. Nothing that another tool does moves it, and nor does a source for
   another file. No source changes any options or count. A well-formed `set` is kept, unless there's
   no room for it, the game is far behind in reading, or it gets `moved`. After a `set` or a source,
   the game is sent each place where a breakpoint has come to land, unless the relay has that down
   as sent already. The game is never told to clear a place where a breakpoint still lands.
2. **A held game stays where it is.** A hold begins with a tool's `pause` or a stop that it wants.
   It lasts until the tool lets go or leaves, or the game leaves. The game is never sent `resume`,
   `step` or `jump` while it's held. A `pause` is sent on to a running game, unless the relay has one
   down as on its way. Whatever a held, stopped game sends, the relay doesn't decide to end a hold
   or to disconnect the game.
3. **A game that nobody holds runs on.** Every stop is either held or resumed. When a stopped game's
   last holder lets go or leaves, the game is sent just one of these: the latest `jump` that's
   waiting, with its place as it was given, or else `step` if a tool is waiting for that, or else
   `resume`. A bad stop with a readable head gets an error, and is then treated like any stop. A bad
   line with no readable head is skipped with an error at a stop that's held, and at any other time
   the relay decides to disconnect the game. Finding and reading a head are only tested.
4. **Unwanted stops are silent.** If no tool wants a stop, the game is sent `resume` and the tools
   are sent nothing. Otherwise every tool is sent the stop.
5. **Your conditions and counts are yours.** A stop is held by just the tools that were holding,
   stepping or jumping, and those whose breakpoints stop the game there. A breakpoint does that if
   its own condition, `skip` and `interval` say so, or its condition can't be evaluated. Its count
   goes up by one when the game reaches it and its condition is met, and by nothing else that the
   game reports. Parsing and evaluating a condition are only tested.
6. **An answer goes to whoever asked.** If the tool has room, and there's a game that isn't far
   behind in reading, its question goes to the game under a new number. The answer with that number
   goes to that tool alone, once, with its own id and the game's body. Nothing else sends an answer.
   A bad answer with a readable head ends its own question and changes nothing else: the game gets
   an error, and whoever asked gets `bad_answer`. A question waits until it gets an answer, good or
   bad, or its tool or the game leaves.
7. **A restart brings every breakpoint back.** A game that joins is sent a `set` for every place
   where a breakpoint lands, and then one `resume`, and the counts are back at zero. A game that
   loads its sources joins at `ready`, with the breakpoints where those sources put them. Until
   then, a source causes no message but an error if there's no room for it. The first time that a
   game says a place doesn't fit, every tool with a breakpoint that lands there is told.
8. **A breakpoint stays with its text.** Every breakpoint lands where PROTOCOL.md's three rules put
   it. So while the relay has a file's source, a breakpoint with a text holds the game only at a
   line that has that text in that source. A new source either replaces the file's last, or gets
   `too_many` and leaves the file with none. A tool is told when its breakpoint comes to land
   nowhere. It's also told when a source changes the breakpoint's state, reason or `now`, unless
   it's then `pending`. That those three values are right is only tested.
9. **A jump is no hit.** A stop whose cause is `jump` changes no count, and no breakpoint holds it.
   That the tools are shown no `hit` is only tested.
10. **Only a game that can jump is sent a jump.** That's one whose own hello had `"jumps":true`. A
    jump is accepted just if such a game is stopped, and at the stop that it names, if it names one.
    Any other gets `unsupported`, `not_stopped` or `stale_stop`, in that order, and changes nothing.
11. **A tool that doesn't read is the one that pays.** Little of this is proved: the relay keeps
    output for at most 32 clients, and the client that it disconnects to free memory is never the
    game that has joined. Which tool it picks, and that this frees enough memory, are only tested.
12. **A client that has gone leaves nothing behind.** A tool that has left has no hold, step, jump
    or breakpoint. Once the game that had joined has left, it keeps no other out. That a loading
    game keeps none out either, and that a client does leave whenever its connection ends, are only
    tested.
13. **A `set` doesn't replace a breakpoint that has moved.** After any `set`, each breakpoint that
    landed on a line other than its own still lands there. A `set` at its `at` that would otherwise
    be kept gets `moved`, and changes nothing, unless it has the same text.

Four things are left out of all of these proofs.
- **The relay's record of the game could be wrong.** It's only tested that the relay forgets a place
  that it has cleared, a `pause` once the game has gone on, and a step once the game has left. So it
  isn't proved that every new breakpoint or `pause` reaches the game.
- **The limits are only tested.** That covers whether a tool or a source has room, whether memory is
  short or full, and whether the game is far behind.
- **Being disconnected counts as leaving.** The proofs only cover disconnecting a game that's
  replaced, or as in 3. The other causes aren't proved, such as a client that falls too far behind,
  a loading game's wrong line, and conditions that take too long.
- **What the game is never sent is proved of one function.** In 1, 2 and 10, that's `Relay.order`.
  Every such order goes through it today, but that isn't proved.

## What's checked as it runs
Each request is checked to come from a tool that's still connected, which the proofs rely on. If
that or any other check panics, the event changes nothing, and only its sender is disconnected.

## What's only tested
Everything else. Besides the gaps above, that's a new game's wait for the old one to leave, the
`clear` for an unwanted breakpoint, the order of `set` and `clear`, the orders that wait for a slow
game, the replies and notices that aren't named above, the `hit` in a stop, tokens, the other
limits, JSON and sockets.

- Random sessions, with a game whose messages lag and are sometimes bad, and which reloads its
  scripts and jumps, are compared with a model of the rules. They also run as lines of JSON, with
  clients that stall and are disconnected in the middle of events.
- Simulated connections check the exact lines, races and slow clients, and that nothing that's sent
  depends on the token.
- Generated JSON has to get through unchanged as a question, an answer or a stop's variables.
- Generated bad lines have to fail just one question, count as a stop with no variables, or leave a
  hold alone. A flood of them mustn't fill the game's outbox.
- Generated reloads from a held game that doesn't read mustn't fill it either, and have to leave the
  game with the right places.
- Simulated connections that end while memory is short have to leave as if they had closed.
- test/run.stet runs the built relay at its largest sizes, in 400 MB. test/unread.stet gives it less
  memory than its idle tools would need, and test/leaving.stet fills it and then ends connections.
  They set `STET_MEMORY`, and no test uses a container's limit. The memory that the relay sets aside
  for an event was measured, and isn't a proved bound.

No test reaches the goodbye `try_later`, which only a public address gets, or the listener's own
`full` for too many sockets. The relay can't check that the game keeps to its side of the protocol.
