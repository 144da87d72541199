# One Game, Many Debuggers

A TCP relay that lets several debugging tools share a running game's single debug connection.
[PROTOCOL.md](PROTOCOL.md) says what the game and the tools send.
