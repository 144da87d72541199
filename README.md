# One Game, Many Debuggers

A TCP relay that lets several debugging tools share a running game's single debug connection. It
merges their breakpoints, keeps each tool's own conditions and hit counts, tracks who is holding the
game, and sends each answer to whoever asked. When the game restarts, it reinstalls every breakpoint
and reports the ones that no longer fit.

## Running it

    stet build
    tmp/main --listen 127.0.0.1:4711

The game and the tools all connect to that port, and send lines of JSON.
[PROTOCOL.md](PROTOCOL.md) describes them. The relay saves nothing.

For other machines to connect, it needs a token, which each client then puts in its first line.
Nothing is encrypted, so use a network that you trust, or a tunnel.

    export TOKEN=$(python3 -c 'import secrets; print(secrets.token_hex(16))')
    TOKENS=team:$TOKEN tmp/main --listen 0.0.0.0:4711

## A session
To try it by hand, open three connections, as with `nc 127.0.0.1 4711`, and type the lines marked
`>`. Ann wants to stop only when the player is rich, and Bo from the second visit on.

    game > {"type":"game","name":"Lantern"}
    game < {"type":"resume"}
    ann  > {"type":"tool","name":"ann"}
    bo   > {"type":"tool","name":"bo"}
    ann  > {"id":1,"type":"set","at":{"file":"inn.ink","line":12},"when":"gold >= 10"}
    bo   > {"id":1,"type":"set","at":{"file":"inn.ink","line":12},"skip":1}
    game < {"type":"set","at":{"file":"inn.ink","line":12}}
    game > {"type":"installed","at":{"file":"inn.ink","line":12}}

The first visit suits neither of them, so they never hear of it.

    game > {"type":"stopped","cause":"breakpoint","at":{"file":"inn.ink","line":12},"variables":{"gold":3}}
    game < {"type":"resume"}

The second suits both, and the game waits for both.

    game > {"type":"stopped","cause":"breakpoint","at":{"file":"inn.ink","line":12},"variables":{"gold":25}}
    ann  < {"type":"holders","tools":[{"tool":2,"name":"ann"},{"tool":3,"name":"bo"}]}
    ann  > {"id":2,"type":"resume"}
    bo   < {"type":"holders","tools":[{"tool":3,"name":"bo"}]}
    bo   > {"id":2,"type":"resume"}
    game < {"type":"resume"}

## What's proved
These are proved of the relay's rules (src/relay.stet and the modules that it uses), for any event
that's handled without a panic:

- No request from a tool, and no tool's leaving, changes another tool's breakpoints, conditions or
  hit counts, or takes away its hold.
- The game is never told to clear a place where any tool still has a breakpoint.
- The game is never told to resume or step while a tool is holding it. No report from the game takes
  a hold away, and a tool that has left holds nothing.
- The relay never has the game down as stopped with nobody holding it.
- When a running game stops and nobody ends up holding it, the only message is its `resume`. Deciding
  whose conditions a stop meets is only tested.
- A question never gets a number that was used before, and an answer finds the asker that's filed
  under its number. Sending the answer to that tool is only tested.

The two about what the game is told are proved of `Relay.order`, which every order goes through.

## What's only tested
Everything else: conditions and hit counts, steps, restarts, sending the `resume` when the last
holder lets go, tokens, limits, JSON and sockets. Random sessions, with a game whose messages lag,
are compared with a model of the rules. Simulated connections check the exact lines, races and slow
clients, and test/run.stet runs the built relay at its largest sizes.

The relay can't check that the game keeps to its side of the protocol.
