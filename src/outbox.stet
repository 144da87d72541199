// The lines that a client has yet to be sent.
import shared_state { Queue, Visitor }
import ./backlog { Backlog }
import ./messages { line_of }

pub const batch_size = 64 << 10

pub type Outbox {
  lines: Queue<Frozen<Text>> = Queue(),  // Otherwise a change would hold two copies of each.
  pub readonly size: Size = 0,
  pub readonly sending: Size = 0,        // The size of a large batch that's still being written.
  pub backlog: Backlog = Backlog.new(),  // These follow the lines. Only the game has any.
  pub readonly is_closed: Bool = false,  // The client's connection ends after these lines.
}

pub fn Outbox.new() -> Outbox { Outbox {} }

pub fn Outbox.visit_tables(edit self, edit visitor: Visitor) {
  @lines.visit(edit visitor)
  @backlog.visit_tables(edit visitor)
}

pub fn Outbox.line_count(self) -> Size { @lines.size() }

pub fn Outbox.push(edit self, take line: Text) {
  @size += line.size
  @lines.push_back(Frozen.of(line))
}

pub fn Outbox.close(edit self) { @is_closed = true }

pub fn Outbox.empty(edit self) { self = Outbox { is_closed: @is_closed } }

// Returns the next whole lines to send. If they're over `batch_size`, they count as unread until
// `finish_sending` is called.
pub fn Outbox.take_batch(edit self) -> Text {
  var batch = ""
  while batch.size < batch_size { batch.add((@lines.pop_front() else break).value) }
  @size -= batch.size
  @sending = if batch.size > batch_size { batch.size } else { 0 }
  if @lines.is_empty() and not @is_closed {
    for order in @backlog.take_orders() { @push(line_of(order)) }
  }

  batch
}

pub fn Outbox.finish_sending(edit self) { @sending = 0 }
