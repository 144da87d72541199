# The relay's protocol
The game and the tools connect to the same TCP port. Every message is a JSON object on one line of
UTF-8, and its `type` says what it is. The relay rejects a member that it doesn't know, so that a
misspelled one isn't silently ignored.

## Joining and leaving
A tool's first line is `{"type":"tool","name":"ann"}`. The relay answers
`{"type":"welcome","tool":1,"name":"ann"}`, with a number that tells apart tools of the same name.
To leave, close the connection.

When the relay ends a connection, its last line is `{"type":"goodbye","reason":"full"}`, sometimes
with a `detail` for people to read.

| Reason | Meaning |
|-|-|
| `bad_message` | The first line, or a line from the game, wasn't understood |
| `too_long` | A line was over the limit |
| `full` | There's no room for another client |
| `shutting_down` | The relay was told to stop |
