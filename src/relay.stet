// The relay's rules. Each method takes one event, changes the state, and leaves letters for the hub
// to deliver. Nothing here waits or touches a socket.
import ./messages { ClientId, Goodbye, Hello, Notice, Tool }

pub const max_tools = 16

pub type Letter = to_tool(ClientId, Notice)

pub type Relay {
  tools: Map<ClientId, Text> = Map(),  // Their names, in the order that they joined.
  letters: List<Letter> = [],
}

pub fn Relay.new() -> Relay { Relay {} }

pub fn Relay.take_letters(edit self) -> List<Letter> { replace(edit @letters, []) }

pub fn Relay.join(edit self, client: ClientId, hello: Hello) fails Goodbye {
  match hello {
    :tool(tool) => @add_tool(client, tool.name)
  }
}

pub fn Relay.leave(edit self, client: ClientId) { @remove_tool(client) }

fn Relay.add_tool(edit self, tool: ClientId, name: Str) fails Goodbye {
  if @tools.size >= max_tools { fail Goodbye { reason: :full } }
  @tools[tool] = name
  @tell(tool, :welcome(Tool { tool, name }))
}

fn Relay.remove_tool(edit self, tool: ClientId) { @tools.retain((other, _) => other != tool) }

fn Relay.tell(edit self, tool: ClientId, take notice: Notice) {
  @letters.push(:to_tool(tool, notice))
}
