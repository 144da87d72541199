// Everything that crosses the wire, as PROTOCOL.md describes it. Each message is a line of JSON.
import json { Json }

pub const max_line_size = 1 << 20

// The relay's number for a connection. No number is used twice.
pub type ClientId = Int

pub type Name = Text where 1 <= it.size <= 100

// The first line of every connection.
pub type Hello = tool(ToolHello)
pub Hello is Json { tag = :member("type") }

pub data ToolHello { name: Name }

// What the relay sends to a tool.
pub type Notice = welcome(Tool)
pub Notice is Json { tag = :member("type") }

pub data Tool { tool: ClientId, name: Text }

// The last line of a connection that the relay ends.
pub type Ending = goodbye(Goodbye)
pub Ending is Json { tag = :member("type") }

pub data Goodbye { reason: Farewell, detail: Text? = none }
pub type Farewell = bad_message | too_long | full | shutting_down

pub fn line_of<T: Json>(message: T) -> Text { "{json.encode(message)}\n" }

pub fn Goodbye.line(self) -> Text { line_of(Ending.goodbye(self)) }

pub fn bad_message(error: json.Error) -> Goodbye {
  Goodbye { reason: :bad_message, detail: error.public_message() }
}
