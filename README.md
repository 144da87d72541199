# One Game, Many Debuggers

A running game usually has room for one debugger. This relay lets several people debug the same copy
at once, such as one who writes the dialogue and one who writes the code. The game and their tools
all connect to the relay, which:
- merges their breakpoints, and keeps each tool's own conditions and hit counts
- keeps the game stopped until every tool that's holding it has let go
- sends the answer to each question to whoever asked
- puts every breakpoint back when the game restarts, and reports those that no longer fit.

A breakpoint can also follow its text through edits, and a tool can send the game straight to a
line.

The relay speaks only its own protocol, which is lines of JSON over TCP, so an existing game or
editor needs a small adapter. [PROTOCOL.md](PROTOCOL.md) describes every message. The relay saves
nothing.

## A first session
Build the relay, and start it.

    stet build
    tmp/main --listen 127.0.0.1:4711

You can play the game and two people, Ann and Bo, by hand. Run `nc 127.0.0.1 4711` in a terminal for
each of them, and send its first line within a minute. Type what follows each `>` in that client's
terminal. What follows a `<` is what it receives, and every such line is shown.

First they all say hello.

    game > {"type":"game","name":"Lantern"}
    game < {"type":"resume"}
    ann  > {"type":"tool","name":"ann"}
    ann  < {"type":"welcome","tool":2,"name":"ann"}
    ann  < {"type":"game_joined","name":"Lantern"}
    bo   > {"type":"tool","name":"bo"}
    bo   < {"type":"welcome","tool":3,"name":"bo"}
    bo   < {"type":"game_joined","name":"Lantern"}

Ann wants to stop at line 12 only when the player is rich, and Bo from the second visit on. The game
is asked for just one breakpoint.

    ann  > {"id":1,"type":"set","at":{"file":"inn.ink","line":12},"when":"gold >= 10"}
    ann  < {"type":"ok","id":1}
    game < {"type":"set","at":{"file":"inn.ink","line":12}}
    bo   > {"id":1,"type":"set","at":{"file":"inn.ink","line":12},"skip":1}
    bo   < {"type":"ok","id":1}
    game > {"type":"installed","at":{"file":"inn.ink","line":12}}
    ann  < {"type":"installed","at":{"file":"inn.ink","line":12}}
    bo   < {"type":"installed","at":{"file":"inn.ink","line":12}}

The first visit suits neither of them, so they never hear of it.

    game > {"type":"stopped","cause":"breakpoint","at":{"file":"inn.ink","line":12},"variables":{"gold":3}}
    game < {"type":"resume"}

The second visit suits both, so they both hold the game.

    game > {"type":"stopped","cause":"breakpoint","at":{"file":"inn.ink","line":12},"variables":{"gold":25}}
    ann  < {"type":"holders","tools":[{"tool":2,"name":"ann"},{"tool":3,"name":"bo"}]}
    ann  < {"type":"stopped","stop":1,"cause":"breakpoint","at":{"file":"inn.ink","line":12},"variables":{"gold":25},"hit":{"hits":1}}
    bo   < {"type":"holders","tools":[{"tool":2,"name":"ann"},{"tool":3,"name":"bo"}]}
    bo   < {"type":"stopped","stop":1,"cause":"breakpoint","at":{"file":"inn.ink","line":12},"variables":{"gold":25},"hit":{"hits":2}}

The game goes on only when both have let go.

    ann  > {"id":2,"type":"resume"}
    ann  < {"type":"ok","id":2}
    ann  < {"type":"holders","tools":[{"tool":3,"name":"bo"}]}
    bo   < {"type":"holders","tools":[{"tool":3,"name":"bo"}]}
    bo   > {"id":2,"type":"resume"}
    bo   < {"type":"ok","id":2}
    bo   < {"type":"holders","tools":[]}
    bo   < {"type":"running"}
    ann  < {"type":"holders","tools":[]}
    ann  < {"type":"running"}
    game < {"type":"resume"}

The next three sections carry on with this session.

### Restarting the game
End the game's `nc` with Ctrl-C, and run it again. The new game gets the breakpoint before it runs.
Its script has been cut short, so Ann and Bo are told that line 12 no longer fits. This game also
says that it can jump, which Ann will need later.

    game hangs up
    ann  < {"type":"game_left"}
    bo   < {"type":"game_left"}
    game > {"type":"game","name":"Lantern","jumps":true}
    game < {"type":"set","at":{"file":"inn.ink","line":12}}
    game < {"type":"resume"}
    ann  < {"type":"game_joined","name":"Lantern"}
    bo   < {"type":"game_joined","name":"Lantern"}
    game > {"type":"unfit","at":{"file":"inn.ink","line":12},"reason":"no such line"}
    ann  < {"type":"unfit","at":{"file":"inn.ink","line":12},"reason":"no such line"}
    bo   < {"type":"unfit","at":{"file":"inn.ink","line":12},"reason":"no such line"}

### Keeping a breakpoint on its words
A plain breakpoint is just a line number, and nobody is told when an edit puts other words there. So
Ann gives her next one the text of its line. When the game reloads the script with a new first line,
it sends the source, and her breakpoint moves to line 2.

    ann  > {"id":3,"type":"set","at":{"file":"inn.ink","line":1},"text":"Mira: Welcome."}
    ann  < {"type":"ok","id":3}
    game < {"type":"set","at":{"file":"inn.ink","line":1}}
    game > {"type":"installed","at":{"file":"inn.ink","line":1}}
    ann  < {"type":"installed","at":{"file":"inn.ink","line":1}}
    game > {"type":"source","file":"inn.ink","lines":["Rain falls.","Mira: Welcome."]}
    game < {"type":"set","at":{"file":"inn.ink","line":2}}
    game < {"type":"clear","at":{"file":"inn.ink","line":1}}
    game > {"type":"installed","at":{"file":"inn.ink","line":2}}
    ann  < {"type":"installed","at":{"file":"inn.ink","line":1},"now":2}

If the words are gone, she's told so, and the breakpoint is kept in case they come back. A game can
also send its scripts before it first runs, as "Loading" in PROTOCOL.md describes.

A breakpoint that has moved keeps its old line as its name. While it's on line 2, Ann's `set` at
line 1 gets the error `moved`, unless it has the same text. Any other `set` replaces her breakpoint
at that place. That includes one for a file with no source, as between two runs of the game, since
the relay can't know then that the words have moved.

### Jumping to a line
The game stops at Ann's breakpoint. Bo is shown the stop, but isn't holding the game.

    game > {"type":"stopped","cause":"breakpoint","at":{"file":"inn.ink","line":2}}
    ann  < {"type":"holders","tools":[{"tool":2,"name":"ann"}]}
    ann  < {"type":"stopped","stop":2,"cause":"breakpoint","at":{"file":"inn.ink","line":2},"hit":{"hits":1,"at":{"file":"inn.ink","line":1}}}
    bo   < {"type":"holders","tools":[{"tool":2,"name":"ann"}]}
    bo   < {"type":"stopped","stop":2,"cause":"breakpoint","at":{"file":"inn.ink","line":2}}

Ann wants to hear line 1 again, so she sends the game back there. It runs nothing on the way, and
she holds it when it arrives.

    ann  > {"id":4,"type":"jump","at":{"file":"inn.ink","line":1}}
    ann  < {"type":"ok","id":4}
    ann  < {"type":"holders","tools":[]}
    ann  < {"type":"running"}
    bo   < {"type":"holders","tools":[]}
    bo   < {"type":"running"}
    game < {"type":"jump","at":{"file":"inn.ink","line":1}}
    game > {"type":"stopped","cause":"jump","at":{"file":"inn.ink","line":1}}
    ann  < {"type":"holders","tools":[{"tool":2,"name":"ann"}]}
    ann  < {"type":"stopped","stop":3,"cause":"jump","at":{"file":"inn.ink","line":1}}
    bo   < {"type":"holders","tools":[{"tool":2,"name":"ann"}]}
    bo   < {"type":"stopped","stop":3,"cause":"jump","at":{"file":"inn.ink","line":1}}

If Bo had been holding the game too, her jump would have waited until he let go, as a step does.

## Letting other machines connect
For other machines to connect, the relay needs a token. Stop the relay with Ctrl-C, and start it
like this. Each client then adds `"token":"…"` to its first line, with the token that was printed.

    TOKEN=$(python3 -c 'import secrets; print(secrets.token_hex(16))')
    echo $TOKEN
    TOKENS=team:$TOKEN tmp/main --listen 0.0.0.0:4711

Any valid token lets a client join under any name, as a tool or as the game. Nothing is encrypted,
so use a network that you trust, or a tunnel.

The relay refuses to start, and exits with 2, if a token is under 16 bytes, or if it has no token
and its address isn't a loopback one. An empty TOKENS counts as none.

## Memory
The relay needs a memory limit of at least 128M. Under a lower one it refuses to start, and exits
with 2. The limit is `STET_MEMORY`, as in `STET_MEMORY=400M`, or else the container's or the
machine's memory.

When memory runs short, the tool that's furthest behind in reading is disconnected, even if it's
still reading. If breakpoints and sources are what fills the memory, any more get `too_many`. 128M
holds about 50 MB of those, such as 15,000 of the longest breakpoints in files with short names.
400M holds all the breakpoints or all the sources that PROTOCOL.md allows.

## When something goes wrong
The relay can't carry a line of over 1 MiB, or one with `NaN`, a byte that isn't UTF-8 or too much
nesting. If that's an answer, only its question fails. If it's a stop, it counts as one with no
variables, and a condition that reads one is told why. Either way the game is sent an error, and
stays.

The relay tells what such a line was by its *head*, which is the members before `body` or
`variables`. So a game should put those last, as "Bad lines" in PROTOCOL.md explains.

The game is disconnected, which ends every hold, in these cases:
- It sends a bad line whose head can't be read, and isn't at a stop that's held. That line may have
  been a stop. While it's loading, any line but a good `source` or `ready` has the same effect.
- It falls too far behind in reading, or a stop's conditions take too long (see "Known gaps").
- There's no memory for one of its lines, as when it moves thousands of breakpoints that have long
  reasons in 128M.
- Another game replaces it, or the relay shuts down.

## Known gaps
These can catch you out, and there's no plan to change them.

### When you edit a script
- **Repeated lines can't be told apart.** A breakpoint stays on its own line if that has its text,
  even if an edit has moved another copy of the words there. If it hasn't, and several others have,
  the breakpoint lands nowhere, and is reported as `text_ambiguous`.
- **Rewording a line can send its breakpoint to another scene.** If lines 2 and 4 are both `Bye.`,
  and you reword line 2, your breakpoint there goes to line 4. It's reported as `installed` with
  `"now":4`, and not as `text_gone`.
- **A script of over 1 MiB can leave breakpoints on the wrong words.** At a stop that's held, such a
  `source` is skipped, and only the game gets an error. The breakpoints stay where the file's last
  source put them. At any other time, including while it loads, the game is disconnected.
- **A source with no room sends its breakpoints back to their own lines,** whatever words are there
  now. They're reported as `installed` with no `now`, and only the game is told why.

### When you jump
- **A jump that's waiting can go to the wrong words.** It keeps its line number, even if the script
  is reloaded while it waits for the other holders.
- **A jump that got `ok` can be dropped.** If Bo jumps while Ann's jump is waiting, the game goes to
  his line. They both hold it there, and nothing tells her that it wasn't her jump.

### When you write the game's side
- **A missing line break hangs the game.** An answer and a stop on one line count as one bad answer.
  The game then waits at a stop that no tool sees or holds, and a `pause` doesn't help, since a
  stopped game ignores it. A stray blank line from a running game disconnects it.
- **A game that sorts its keys can use up a tool's questions.** Its answers have `body` first, so at
  a stop that's held a bad one is skipped, and its question gets no reply. After 32 of those, each
  `ask` of that tool gets `too_many`, even once it has resumed, until the tool or the game leaves.

### When a client is slow or gone
- **One tool's questions can end another's hold.** A game that reads nothing for 30 seconds with its
  buffers full is disconnected, even if it's held, and then runs on. A few large questions can do
  that to a game that's frozen in a native debugger.
- **One tool's conditions can disconnect the game.** Any number of them may land on one line, and
  nobody is served while they're evaluated. After 10 seconds the game is disconnected. That took
  1,000 conditions of 120 checks each, and a stop with 100,000 variables.
- **A client that doesn't read can cost far more memory than its 64 MiB of output.** Each line also
  takes about 80 bytes to keep, so three million unread `ok` replies take about 300 MB.
- **There are no heartbeats.** A holder whose machine vanishes keeps the game stopped until TCP
  gives up, or the game is restarted.

## What's proved
The proofs cover what the relay decides, from a message that has been parsed to the messages that it
chooses to send, unless it panics on the way. Reading and delivering messages are only tested. The
list has the same numbers as the rules in [NOTES.md](NOTES.md), and says how much of each is proved.

1. **Your breakpoints are yours.** A breakpoint and its options change only when its own tool sets
   it, clears it or leaves. Nothing that another tool does moves it, and nor does a source for
   another file. No source changes any options or count. A well-formed `set` is kept, unless there's
   no room for it, the game is far behind in reading, or it gets `moved`. After a `set` or a source,
   the game is sent each place where a breakpoint has come to land, unless the relay has that down
   as sent already. The game is never told to clear a place where a breakpoint still lands.
2. **A held game stays where it is.** A hold begins with a tool's `pause` or a stop that it wants.
   It lasts until the tool lets go or leaves, or the game leaves. The game is never sent `resume`,
   `step` or `jump` while it's held. A `pause` is sent on to a running game, unless the relay has
   one down as on its way. Whatever a held, stopped game sends, the relay doesn't decide to end a
   hold or to disconnect the game.
3. **A game that nobody holds runs on.** Every stop is either held or resumed. When a stopped game's
   last holder lets go or leaves, the game is sent just one of these: the latest `jump` that's
   waiting, with its place as it was given, or else `step` if a tool is waiting for that, or else
   `resume`. A bad stop with a readable head gets an error, and is then treated like any stop. A bad
   line with no readable head is skipped with an error at a stop that's held, and at any other time
   the relay decides to disconnect the game. Finding and reading a head are only tested.
4. **Unwanted stops are silent.** If no tool wants a stop, the game is sent `resume` and the tools
   are sent nothing. Otherwise every tool is sent the stop.
5. **Your conditions and counts are yours.** A stop is held by just the tools that were holding,
   stepping or jumping, and those whose breakpoints stop the game there. A breakpoint does that if
   its own condition, `skip` and `interval` say so, or its condition can't be evaluated. Its count
   goes up by one when the game reaches it and its condition is met, and by nothing else that the
   game reports. Parsing and evaluating a condition are only tested.
6. **An answer goes to whoever asked.** If the tool has room, and there's a game that isn't far
   behind in reading, its question goes to the game under a new number. The answer with that number
   goes to that tool alone, once, with its own id and the game's body. Nothing else sends an answer.
   A bad answer with a readable head ends its own question and changes nothing else: the game gets
   an error, and whoever asked gets `bad_answer`. A question waits until it gets an answer, good or
   bad, or its tool or the game leaves.
7. **A restart brings every breakpoint back.** A game that joins is sent a `set` for every place
   where a breakpoint lands, and then one `resume`, and the counts are back at zero. A game that
   loads its sources joins at `ready`, with the breakpoints where those sources put them. Until
   then, a source causes no message but an error if there's no room for it. The first time that a
   game says a place doesn't fit, every tool with a breakpoint that lands there is told.
8. **A breakpoint stays with its text.** Every breakpoint lands where PROTOCOL.md's three rules put
   it. So while the relay has a file's source, a breakpoint with a text holds the game only at a
   line that has that text in that source. A new source either replaces the file's last, or gets
   `too_many` and leaves the file with none. A tool is told when its breakpoint comes to land
   nowhere. It's also told when a source changes the breakpoint's state, reason or `now`, unless
   it's then `pending`. That those three values are right is only tested.
9. **A jump is no hit.** A stop whose cause is `jump` changes no count, and no breakpoint holds it.
   That the tools are shown no `hit` is only tested.
10. **Only a game that can jump is sent a jump.** That's one whose own hello had `"jumps":true`. A
    jump is accepted just if such a game is stopped, and at the stop that it names, if it names one.
    Any other gets `unsupported`, `not_stopped` or `stale_stop`, in that order, and changes nothing.
11. **A tool that doesn't read is the one that pays.** Little of this is proved: the relay keeps
    output for at most 32 clients, and the client that it disconnects to free memory is never the
    game that has joined. Which tool it picks, and that this frees enough memory, are only tested.
12. **A client that has gone leaves nothing behind.** A tool that has left has no hold, step, jump
    or breakpoint. Once the game that had joined has left, it keeps no other out. That a loading
    game keeps none out either, and that a client does leave whenever its connection ends, are only
    tested.
13. **A `set` doesn't replace a breakpoint that has moved.** After any `set`, each breakpoint that
    landed on a line other than its own still lands there. A `set` at its `at` that would otherwise
    be kept gets `moved`, and changes nothing, unless it has the same text.

Four things are left out of all of these proofs.
- **The relay's record of the game could be wrong.** It's only tested that the relay forgets a place
  that it has cleared, a `pause` once the game has gone on, and a step once the game has left. So it
  isn't proved that every new breakpoint or `pause` reaches the game.
- **The limits are only tested.** That covers whether a tool or a source has room, whether memory is
  short or full, and whether the game is far behind.
- **Being disconnected counts as leaving.** The proofs only cover disconnecting a game that's
  replaced, or as in 3. The other causes aren't proved, such as a client that falls too far behind,
  a loading game's wrong line, and conditions that take too long.
- **What the game is never sent is proved of one function.** In 1, 2 and 10, that's `Relay.order`.
  Every such order goes through it today, but that isn't proved.

## What's checked as it runs
Each request is checked to come from a tool that's still connected, which the proofs rely on. If
that or any other check panics, the event changes nothing, and only its sender is disconnected.

## What's only tested
Everything else is only tested. Besides what's named above, that's a new game's wait for the old one
to leave, the `clear` for an unwanted breakpoint, the order of `set` and `clear`, the orders that
wait for a slow game, the replies and notices that aren't named above, the `hit` in a stop, tokens,
the other limits, JSON and sockets.

- Random sessions, with a game whose messages lag and are sometimes bad, and which reloads its
  scripts and jumps, are compared with a model of the rules. They also run as lines of JSON, with
  clients that stall and are disconnected in the middle of events.
- Simulated connections check the exact lines, races and slow clients, and that nothing that's sent
  depends on the token. They also play this page's session, and compare every line.
- Generated JSON has to get through unchanged as a question, an answer or a stop's variables.
- Generated bad lines have to fail just one question, count as a stop with no variables, or leave a
  hold alone. A flood of them mustn't fill the game's outbox.
- Generated reloads from a held game that doesn't read mustn't fill it either, and have to leave the
  game with the right places.
- Simulated connections that end while memory is short have to leave as if they had closed.
- test/run.stet runs the built relay at its largest sizes, in 400 MB. test/unread.stet gives it less
  memory than its idle tools would need, and test/leaving.stet fills it and then ends connections.
  They set `STET_MEMORY`, and no test uses a container's limit. The memory that the relay sets aside
  for an event was measured, and isn't a proved bound.

No test reaches the goodbye `try_later`, which only a public address gets, or the listener's own
`full` for too many sockets. The relay can't check that the game keeps to its side of the protocol.
