# One Game, Many Debuggers

A TCP relay that lets several debugging tools share a running game's single debug connection. It
merges their breakpoints, keeps each tool's own conditions and hit counts, tracks who is holding the
game, and sends each answer to whoever asked. When the game restarts, it reinstalls every breakpoint
and reports the ones that no longer fit. A breakpoint can follow its text through edits, and a tool
can move the game straight to a line.

## Running it

    stet build
    tmp/main --listen 127.0.0.1:4711

The game and the tools all connect to that port, and send lines of JSON.
[PROTOCOL.md](PROTOCOL.md) describes them. The relay saves nothing.

For other machines to connect, it needs a token, which each client then puts in its first line.
If any token in TOKENS is under 16 bytes, the relay refuses to start, on any address, and exits
with 2. Nothing is encrypted, so use a network that you trust, or a tunnel.

    export TOKEN=$(python3 -c 'import secrets; print(secrets.token_hex(16))')
    TOKENS=team:$TOKEN tmp/main --listen 0.0.0.0:4711

## A session
To try it by hand, open three connections, as with `nc 127.0.0.1 4711`, and type the lines marked
`>`. Ann wants to stop only when the player is rich, and Bo from the second visit on.

    game > {"type":"game","name":"Lantern"}
    game < {"type":"resume"}
    ann  > {"type":"tool","name":"ann"}
    bo   > {"type":"tool","name":"bo"}
    ann  > {"id":1,"type":"set","at":{"file":"inn.ink","line":12},"when":"gold >= 10"}
    bo   > {"id":1,"type":"set","at":{"file":"inn.ink","line":12},"skip":1}
    game < {"type":"set","at":{"file":"inn.ink","line":12}}
    game > {"type":"installed","at":{"file":"inn.ink","line":12}}

The first visit suits neither of them, so they never hear of it.

    game > {"type":"stopped","cause":"breakpoint","at":{"file":"inn.ink","line":12},"variables":{"gold":3}}
    game < {"type":"resume"}

The second suits both, and the game waits for both.

    game > {"type":"stopped","cause":"breakpoint","at":{"file":"inn.ink","line":12},"variables":{"gold":25}}
    ann  < {"type":"holders","tools":[{"tool":2,"name":"ann"},{"tool":3,"name":"bo"}]}
    ann  > {"id":2,"type":"resume"}
    bo   < {"type":"holders","tools":[{"tool":3,"name":"bo"}]}
    bo   > {"id":2,"type":"resume"}
    game < {"type":"resume"}

## Keeping a breakpoint on its words
Give a `set` the text of its line, and have the game send its scripts before it runs, and again
when it reloads one. Here a line has been inserted above Ann's breakpoint, and the game restarts.

    ann  > {"id":3,"type":"set","at":{"file":"inn.ink","line":1},"text":"Mira: Welcome."}
    game > {"type":"game","name":"Lantern","sources":true}
    game > {"type":"source","file":"inn.ink","lines":["Rain falls.","Mira: Welcome."]}
    game > {"type":"ready"}
    game < {"type":"set","at":{"file":"inn.ink","line":2}}
    game < {"type":"resume"}
    game > {"type":"installed","at":{"file":"inn.ink","line":2}}
    ann  < {"type":"installed","at":{"file":"inn.ink","line":1},"now":2}

If the words are gone, she's told so, and the breakpoint is kept in case they come back.

**Repeated lines can't be told apart.** A breakpoint stays on its own line if that has its text,
even if an edit has moved another copy of the words there. If it hasn't, and several others have,
the breakpoint lands nowhere, and is reported as `text_ambiguous`.

## Jumping to a line
To hear a line again after rewording it, move the stopped game back there. The game has to have
`"jumps":true` in its hello. It runs nothing on the way, and Ann holds it when it arrives.

    ann  > {"id":4,"type":"jump","at":{"file":"inn.ink","line":1}}
    game < {"type":"jump","at":{"file":"inn.ink","line":1}}
    game > {"type":"stopped","cause":"jump","at":{"file":"inn.ink","line":1}}
    ann  < {"type":"holders","tools":[{"tool":2,"name":"ann"}]}
    ann  < {"type":"stopped","stop":2,"cause":"jump","at":{"file":"inn.ink","line":1}}

**If Bo is holding the game too, her jump waits until he lets go,** as a step does. If he jumps
instead, the game goes to his line, and they both hold it there.

## When something goes wrong
The relay can't carry a line of over 1 MiB, or one with `NaN`, a byte that isn't UTF-8 or too much
nesting. If that's an answer, only its question fails. If it's a stop, it counts as one with no
variables. Either way the game is sent an error, and stays.

The game is still disconnected, which ends every hold, when:
- it isn't at a stop that's held, and sends a bad line whose head can't be read, since that may have
  been a stop. The head is the members before `body` or `variables`, so a game should put those last
  (see "Bad lines" in PROTOCOL.md)
- it falls too far behind in reading
- a stop's conditions take over 10 seconds, as thousands on one line can (see NOTES.md)
- another game replaces it, or the relay shuts down.

There are no heartbeats. A holder whose machine vanishes keeps the game stopped until TCP gives up,
or the game is restarted.

## What's proved
These are proved of the relay's rules (src/relay.stet and the modules that it uses), for any event
that's handled without a panic. The numbers are those of the rules in NOTES.md. Each proof starts at
a message that has been parsed, and ends when the relay has addressed what it sends. Getting that
from there to the socket is only tested.

1. **Breakpoints.** A tool's breakpoint and its options are changed by nothing but that tool's `set`
   or `clear` of that place, and its leaving: not by another tool, a report, the game's leaving, or
   anyone's joining. A well-formed one is accepted if the tool has room, and the first to land at a
   place is sent to the game. The game is never told to clear a place where any still lands. That
   holds for what goes through `Relay.order`, as every order does.
2. **Holds.** A hold begins with a tool's `pause` or a stop that it wants. It lasts until the tool
   lets go or leaves, or the run ends. A `pause` is sent on to a running game that hasn't been asked
   to stop yet. The game is never sent `resume`, `step` or `jump` while it's held.
3. **Resuming.** Every stop is either held or resumed. When a stopped game's last holder lets go or
   leaves, the game is sent one move: the latest `jump` that's waiting, with its place as it was
   given, or else `step` if a tool is waiting for that, or else `resume`. A tool that has left has
   no hold, step, jump or breakpoint left to stop the game with.
4. **Silent stops.** If no tool wants a stop, the only message is the game's `resume`. Otherwise
   every tool is sent the stop.
5. **Conditions and counts.** A stop is held by exactly the tools that were holding, stepping or
   jumping, and those with a breakpoint that lands there, and is due or has a condition that can't
   be evaluated. Reaching a place adds one to the count of each breakpoint that lands there whose
   own condition is met, and no report changes any other count. Parsing and evaluating a condition
   are only tested.
6. **Answers.** If there's a game and the tool has room, its question goes to the game under a
   number that was never used before. The answer with that number is addressed to that tool alone,
   once, with its own id and the game's body. Nothing else sends an answer. A question waits until
   then, until a bad answer fails it, or until its tool or the game leaves.
7. **Restarts.** A game that joins is sent a `set` for every place where a breakpoint lands, and
   then its one `resume`, and the counts are back at zero. The first time that this run says a place
   doesn't fit, the tool of each breakpoint that lands there is told.
8. **Bad answers.** A bad line with an answer's head ends that question, and changes nothing else.
   The game is addressed its error, whoever is waiting is addressed `bad_answer` with its own id,
   and there's no other message.
9. **Bad stops.** One with a stop's head is counted, and then held and shown or silently resumed, as
   in 4 and 5, after the game's error. One with no readable head has the rules ask for the game's
   dismissal, unless it's at a stop that's held. There, its only effect is the game's error.
10. **Bad lines and holds.** No report or bad line has the rules take a hold from a stopped game,
    move it or ask for its dismissal. In 8 to 10, finding and reading the head are only tested.
11. **Texts.** Between events, every breakpoint lands where PROTOCOL.md's three rules put it, by the
    source that the relay has for its file. So one with a text holds the game only at a line with
    that text. A source either replaces its file's, or gets an error and leaves the file with none.
    A tool is told if its breakpoint lands nowhere, whether at its `set`, at a source or at `ready`.
    Whether there's room for a source is only tested.
12. **Loading.** A loading game's source is put aside, and nobody is sent anything but its error. At
    `ready`, the game joins as in 7, with the breakpoints landed by those sources.
13. **Moves.** Nothing that another tool does moves a breakpoint, and nor does a source for another
    file. No source changes any options, count or hold. After one, the game is sent each new place,
    and each tool any new state, reason or `now` that isn't `pending`. Working those out from where
    the breakpoint lands is only tested.
14. **A jump is no hit.** A stop whose cause is `jump` changes no count, and no breakpoint holds it.
    That the tools are shown no `hit` is only tested.
15. **Who can jump.** Only a game whose own hello had `"jumps":true` is sent a `jump` through
    `Relay.order`. A jump is accepted just if such a game is stopped, and at the stop that it names,
    if it names one. Any other gets `unsupported`, `not_stopped` or `stale_stop`, in that order, and
    changes nothing.

The rules dismiss nobody but a game that's replaced. The hub also dismisses a client that falls too
far behind, a game whose bad line may have been a stop, and a loading game that sends a wrong line,
and the rules above count that as leaving. It's proved to keep at most 32 outboxes.

## What's checked as it runs
Each request is checked to come from a tool that's still connected, which the proofs rely on. If
that or any other check panics, the event changes nothing, and only its sender is disconnected.

## What's only tested
Everything else. That's what goes in the hub's outboxes and whom it dismisses, a new game's wait for
the old one to leave, conditions, the `clear` for an unwanted breakpoint, the order of `set` and
`clear`, the orders that wait for a slow game, replies other than answers and a jump's refusal, the
other notices and the `hit` in a stop, tokens, the other limits (including whether a tool has room),
JSON and sockets.

- Random sessions, with a game whose messages lag and are sometimes bad, and which reloads its
  scripts and jumps, are compared with a model of the rules. They also go through the hub as lines
  of JSON, where clients stall and are dismissed in the middle of events.
- Simulated connections check the exact lines, races and slow clients, and that nothing that's sent
  depends on the token.
- Generated JSON has to get through unchanged as a question, an answer or a stop's variables.
- Generated bad lines have to fail just one question, count as a stop with no variables, or leave a
  hold alone. A flood of them mustn't fill the game's outbox.
- Generated reloads from a held game that doesn't read mustn't fill it either, and have to leave the
  game with the right places.
- test/run.stet runs the built relay at its largest sizes, in 400 MB. Clients that don't read can
  make it use more, up to 64 MiB each.

No test reaches the goodbye `try_later`, which only a public address gets, or the listener's own
`full` for too many sockets. The relay can't check that the game keeps to its side of the protocol.
