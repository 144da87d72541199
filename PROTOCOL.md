# The relay's protocol
The game and the tools connect to the same TCP port. Every message is a JSON object on one line of
UTF-8, and its `type` says what it is. The relay rejects a member that it doesn't know, so that a
misspelled one isn't silently ignored.

## Joining and leaving
A tool's first line is `{"type":"tool","name":"ann"}`. The relay answers
`{"type":"welcome","tool":1,"name":"ann"}`, with a number that tells apart tools of the same name.
To leave, close the connection.

The game's first line is `{"type":"game","name":"Lantern"}`. It then waits for `{"type":"resume"}`
before it runs. Tools get `{"type":"game_joined","name":"Lantern"}`, also if they join later, and
`{"type":"game_left"}`. There's one game at a time. A second waits up to 2 seconds for the first to
leave, and is then turned away. One that adds `"replace":true` takes the place of the one that's
connected, which is useful when that one's machine has crashed. One that adds `"sources":true`
sends its scripts before it joins (see Loading), and one that adds `"jumps":true` can be moved to a
line (see Jumps).

If the relay was started with tokens, each first line also needs one, as `"token":"…"`.

When the relay ends a connection, its last line is `{"type":"goodbye","reason":"full"}`, sometimes
with a `detail` for people to read.

| Reason | Meaning |
|-|-|
| `bad_message` | The first line, or a line from the game, wasn't understood (see Bad lines) |
| `too_long` | The first line, or a line from the game, was over the limit (see Bad lines) |
| `bad_token` | The token is missing or wrong |
| `try_later` | This address has tried too many wrong tokens |
| `too_slow` | The client fell too far behind in reading |
| `full` | There's no room for another client |
| `game_running` | Another game is connected |
| `replaced` | Another game took this one's place |
| `shutting_down` | The relay was told to stop |

## Requests
After its hello, each line from a tool is a request with an integer `id` of the tool's choosing. It
gets exactly one reply with that id. A request that's refused changes nothing, and gets
`{"type":"error","id":7,"reason":"no_game"}`, sometimes with a `detail`.

| Reason | Meaning |
|-|-|
| `bad_message` | The line wasn't understood. If its id couldn't be read, the reply has none |
| `bad_condition` | The condition couldn't be parsed |
| `no_game` | No game is connected, or it left before it answered |
| `no_breakpoint` | The tool has no breakpoint at that place |
| `not_stopped` | A step or a jump needs a stopped game |
| `stale_stop` | The game is no longer at the stop that the request names |
| `too_many` | The tool is at one of its limits, or the relay's memory is full (see Limits) |
| `too_long` | The line was over the limit, and was skipped. The reply has no id |
| `game_busy` | The game is far behind in reading, so try this `ask` or `set` later |
| `bad_answer` | The game got this `ask`, but its answer couldn't be carried. The `detail` says why |
| `unsupported` | The game that has joined can't jump |
| `moved` | The breakpoint that the tool set at that place now lands on another line |

## Questions
Anything that doesn't move the game, such as reading a variable or the stack, is a question. Its
`body` is any JSON that the tools and the game agree on.

    tool  > {"id":7,"type":"ask","body":{"get":"gold"}}
    game  < {"type":"ask","id":1,"body":{"get":"gold"}}
    game  > {"type":"answer","id":1,"body":12}
    tool  < {"type":"answer","id":7,"body":12}

The game answers every question, in any order. It must not resume or change its breakpoints because
of one, since the relay wouldn't know.

## Breakpoints
A place is a file and a line from 1. Each tool has at most one breakpoint that's set at a place, and
its breakpoints go when it disconnects.

| Request | Reply |
|-|-|
| `{"id":1,"type":"set","at":{"file":"inn.ink","line":12}}` | `{"type":"ok","id":1}` |
| `{"id":2,"type":"clear","at":{"file":"inn.ink","line":12}}` | `{"type":"ok","id":2}` |
| `{"id":3,"type":"list"}` | `{"type":"breakpoints","id":3,"breakpoints":[…]}` |

The game gets `{"type":"set","at":…}` when a place is first wanted, and `{"type":"clear","at":…}`
when nobody wants it any more. It answers each `set` with `{"type":"installed","at":…}` or
`{"type":"unfit","at":…,"reason":"no such line"}`, and may change its answer later, as when it
reloads a script. The tools with a breakpoint there get the same message, even if they set it
later. A listed breakpoint has its options, its `hits`, a `state` of `pending`, `installed` or
`unfit`, and any `reason`.

Places are compared exactly. So the game must know each file by one name, and answer `unfit` to any
other spelling. Likewise it must not move a breakpoint to a nearby line.

## Breakpoints that follow their text
A `set` may have the words of its line, as `"text":"Mira: Welcome."`. Texts and lines are compared
exactly, after dropping spaces, tabs and carriage returns from both ends. A blank text is a
`bad_message`. Wherever it lands, a breakpoint is known by the `at` that it was set with, in `set`,
`clear`, `list`, `installed` and `unfit`.

The game may send `{"type":"source","file":"inn.ink","lines":["…","…"]}` at any time. That replaces
the file's last source, gets no reply, and changes no hold or count. Sources are forgotten when the
game leaves. One that would pass a limit on sources gets `{"type":"error","reason":"too_many"}`. The
game stays, and that file then has no source.

With no text, or no source for its file, a breakpoint lands on its own line. Otherwise it lands:
1. on its own line, if that has the text
2. or else on the file's only line that has it
3. or else nowhere. It's kept, and is `unfit` with the reason `text_gone` if no line has the text,
   or `text_ambiguous` if several do.

This is worked out afresh, from its `at`, whenever it's set or its file's source changes. The game
only hears of places where breakpoints land. After any change, it gets `set` for each newly wanted
place, and then `clear` for each that nobody wants any more, both in order of place. A stop counts
for just the breakpoints that land at its place.

A breakpoint has the state that the game gave the place where it lands. One that landed by rule 1 or
2 has `now`, that line, in `installed`, `unfit` and `list`. Its tool is told whenever its state,
reason or `now` changes, unless it's then `pending`. `list` also shows `text`, as it was given.

    game  > {"type":"source","file":"inn.ink","lines":["== inn ==","Rain falls.","Mira: Welcome."]}
    tool  > {"id":1,"type":"set","at":{"file":"inn.ink","line":2},"text":"Mira: Welcome."}
    game  < {"type":"set","at":{"file":"inn.ink","line":3}}
    game  > {"type":"installed","at":{"file":"inn.ink","line":3}}
    tool  < {"type":"installed","at":{"file":"inn.ink","line":2},"now":3}

While a breakpoint lands on a line other than its `at`, its tool's `set` at that `at` gets `moved`,
unless it has the same text. Any other refusal comes first. To replace it, `clear` it first.

Several of one tool's breakpoints may land on one line. Each counts, and is judged, alone. Of those
that stop the game, `hit` describes the one whose `at` is lowest. For a breakpoint with a text,
`hit` also has its `at`.

## Loading
A game with `"sources":true` in its hello is *loading* until it sends `{"type":"ready"}`. Meanwhile
it keeps other games out, or replaces one, as usual, but gets no orders, and to the tools there's no
game. Any line but a good `source` or `ready` disconnects it, even one with a readable head. At
`ready` it joins, so it has every breakpoint where it lands before it runs. At any other time,
`ready` is a bad line.

## Conditions and hit counts
A `set` may have these options, which belong to that tool alone. Setting a place again replaces
them, and starts the count again.

| Option | Meaning |
|-|-|
| `"when":"gold >= 10"` | Reaching the place is a hit only if this is true |
| `"skip":2` | Don't stop at the first two hits |
| `"interval":5` | After those, stop at every fifth hit |

A condition is one or more checks, joined by `and` and `or`, where `and` binds tighter. There are no
parentheses. A check is `flag`, `not flag`, or two values with one of `== != < <= > >=` between them.
A value is a JSON number, string, `true`, `false` or `null`, or a member of the `variables` that the
game sends with the stop, as in `npc.name == "Mira"`. Numbers and strings can be ordered, and
anything can be tested against `null`. A flag has to be `true`, `false` or `null`, which counts as
`false`.

A name with dots is a path into nested objects. If that leads to nothing, it's the member of
`variables` with that whole name, as in `{"inn.cellar":0}`. Nothing else is tried, so `a.b.c` isn't
found in `{"a.b":{"c":1}}`.

A tool whose breakpoint stops the game gets `"hit":{"hits":3}` in its `stopped`. If its condition
names a variable that's missing or that the game sent twice, or compares different kinds, the game
stops for it with no hit counted, and `hit` has a `problem` too.

## Stops and holds
Whenever the game stops, it says so and waits for `resume`, `step` or `jump`, answering other
messages meanwhile. The `cause` is `breakpoint` if it has just reached one, even in a step.
Otherwise it's `pause`, `step` or `jump`, and `at` may be left out. The game stops as soon as it can
after `{"type":"pause"}`, which it ignores if it's stopped already. If it loses the relay, it should
drop its breakpoints and run on.

    game  > {"type":"stopped","cause":"breakpoint","at":…,"variables":{"gold":3}}
    tools < {"type":"holders","tools":[{"tool":2,"name":"ann"}]}
    tools < {"type":"stopped","stop":1,"cause":"breakpoint","at":…,"variables":{"gold":3}}

The tools whose breakpoints stopped the game now hold it. Every tool hears of the stop, even one
that joins later, and gets `holders` whenever they change. If nobody holds the game, the relay
resumes it and tells no tool.

| Request | Meaning |
|-|-|
| `{"id":4,"type":"pause"}` | Hold the game, and stop it if it's running |
| `{"id":5,"type":"resume"}` | Let go, if this tool is holding it |
| `{"id":5,"type":"resume","stop":1}` | The same, but only if the game is still at that stop |
| `{"id":6,"type":"step"}` | Let go, and hold the game again at its next line. It may have a `stop` too |

Each is answered with `ok`. Disconnecting lets go too, but clearing a breakpoint doesn't. When the
last holder lets go, the game gets `resume` and the tools get `{"type":"running"}`. If a tool asked
to step, the game gets `{"type":"step"}` instead, and stops at its next line. A `pause` or a `resume`
takes back that tool's step.

## Jumps
A tool may move a stopped game straight to a line, if the game's hello had `"jumps":true`. The place
is passed on as it's given, since it's a line of the script as that is now.

    tool  > {"id":7,"type":"jump","at":{"file":"inn.ink","line":2}}
    tool  < {"type":"ok","id":7}
    game  < {"type":"jump","at":{"file":"inn.ink","line":2}}
    game  > {"type":"stopped","cause":"jump","at":{"file":"inn.ink","line":2},"variables":{"gold":3}}

The game goes there without running anything, and stops with the cause `jump`. If it can't go there,
it sends the same with its old place. The relay doesn't check which, and that stop is no hit for any
breakpoint. The tool holds it, unless it has sent `resume` or left meanwhile. Between the two stops,
the tools hear what they do in a step.

A jump may have a `stop`, as a step may. It's refused with the first of these that applies:
`bad_message`, `unsupported` if a game that can't jump has joined, `not_stopped` and `stale_stop`.

Like a step, a jump lets go, and **waits until nobody else is holding the game.** Until then, the
tool's `pause`, `resume`, `step`, next `jump` or leaving takes it back. If several tools are waiting
to step or jump, the game gets only the latest jump, and they all hold the new stop.

## Restarts
Tools may set and clear breakpoints while no game is connected. A game that joins gets a `set` for
every place and then its first `resume`, and has to act on its messages in order. Each tool then
gets `installed` or `unfit` for each of its breakpoints. One that no longer fits is kept, and tried
again at the next restart. Holds end when the game leaves, and hit counts start again when the next
one joins.

## Bad lines
**A game should put `body` and `variables` last.** A good line may have its members in any order,
but only that one lets the relay tell what a bad line was.

A *bad line* is one from the game, after its hello, that's over the limit or isn't understood, as
when it has `NaN`, a byte that isn't UTF-8 or too much nesting. Its *head* is its members before
`body` or `variables`, and a line with neither has none. A head is *readable* if it ends within the
first 4 KiB, and would make a valid `answer` or `stopped` with a good body or good variables after
it. The order and spacing of its members don't matter, and nothing after it is used.

| Bad line | What happens |
|-|-|
| An answer with a readable head | Whoever is waiting for it gets `bad_answer` as the question's one reply. No other tool hears of it |
| A stop with a readable head | It counts as the same stop with no `variables`, so a condition that reads one has a `problem`. That's `the variables couldn't be carried: `, and then the `detail` of the game's error, or `the line was too long` |
| Any other, at a stop that's held | It's skipped. No tool hears of it, and questions keep waiting |
| Any other, at any other time | It may have been a stop, so the game is disconnected, even with a `pause`, a `step` or a `jump` on its way |

A game that stays gets `{"type":"error","reason":"too_long"}`, or `bad_message` with a `detail`,
once for each bad line, and before anything else that the line causes. One that's far behind in
reading misses some (see Limits).

    game  > {"type":"answer","id":1,"body":NaN}
    game  < {"type":"error","reason":"bad_message","detail":"…"}
    tool  < {"type":"error","id":7,"reason":"bad_answer","detail":"…"}

## Limits
| What | At most |
|-|-|
| Tools | 16 |
| Clients, counting those that have left but are still being sent their last lines | 32 |
| Breakpoints of one tool | 1,000 |
| Unanswered questions of one tool | 32 |
| A line sent to the relay | 1 MiB, or 4 KiB for the first |
| Nesting in a line | About 10,000 levels |
| A name, a file's name, a condition | 100, 512 and 1,000 bytes. A file's name has no character below U+0020 |
| A breakpoint's `text` | 1,000 bytes, as it's given |
| Sources | 1,000 files, and 16 MiB of their `source` lines |
| A number that a condition reads | 1,000 bytes, and a longer one is a `problem` |
| The `reason` of an `unfit` | 1,000 bytes, and a longer one is cut there |
| Output that a client has yet to read | 64 MiB. The game is busy from 8 MiB, and isn't sent an `error` that would take it past 32 MiB |

Once the game is 32 MiB behind, its `set` and `clear` orders wait until it has caught up or is sent
any other order. A `set` that's undone meanwhile is never sent, and nor is its `clear`.

A client is also disconnected if it's silent for a minute before its hello, or if its network
buffers stay full for 30 seconds.

When unread output would use up the relay's memory, the tool that's furthest behind is disconnected
at once, without its unread lines or a goodbye. A client that has left, but is still being sent its
last lines, counts as such a tool. Nobody is disconnected for this while all of those lines take
20 MiB or less.

The relay's memory is *full* if what it keeps leaves too little for its work, not counting the
tools' unread lines. Then a `set` or a `source` gets `too_many`, and the game is busy from 256 KiB
and behind from 1 MiB, in place of 8 and 32 MiB.
