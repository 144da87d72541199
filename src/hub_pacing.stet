// Keeps a game that's slow to read from being dismissed for it, which would end every hold.
//
// First the game is *busy*, and the tools' requests that could flood it are refused. Further on
// it's
// *behind*, and what its own lines cause is held back: errors are left out, and `set` and `clear`
// orders wait in its backlog.
part of hub

// How many unread bytes the game may have before it's busy, and before it's behind.
data Pace { busy: Size, behind: Size }

// In place of `max_outbox_size`, so that the game's lines add little to memory that's full.
const allowance_when_memory_is_full = 2 << 20

// That's 8 and 32 MiB, or 256 KiB and 1 MiB while memory is full.
fn Hub.pace(self) -> Pace {
  var allowance = @max_outbox_size
  if @is_memory_full() { allowance = min(allowance, allowance_when_memory_is_full) }
  Pace { busy: allowance / 8, behind: allowance / 2 }
}

fn Hub.is_game_busy(self) -> Bool {
  @relay.game_client() is some(game) and @outboxes.at(game).size > @pace().busy
}

// The others can only undo a `set`, or send the game two small orders for each stop.
table can_flood(command: Command) -> Bool {
  :ask(_) or :set(_) => true
  :clear(_) or :list or :pause or :resume(_) or :step(_) or :jump(_) => false
}

fn Hub.post_order(edit self, edit tx: Tx, game: ClientId, order: Order) {
  outbox = @outboxes.get(game) else return
  room = @pace().behind - outbox.size
  has_backlog = not outbox.backlog.is_empty()
  is_behind = room < 0 or has_backlog
  match order {
    :error(_) => {
      line = line_of(order)
      if line.size <= room { @post(edit tx, game, line) }
    }
    :set(wanted) if is_behind => @outboxes.at_to_edit(game).backlog.set(wanted.at)
    :clear(unwanted) if is_behind => @outboxes.at_to_edit(game).backlog.clear(unwanted.at)
    else => {
      if has_backlog { @post_backlog(edit tx, game) }
      @post(edit tx, game, line_of(order))
    }
  }
}

fn Hub.post_backlog(edit self, edit tx: Tx, game: ClientId) {
  for order in @outboxes.at_to_edit(game).backlog.take_orders() {
    @post(edit tx, game, line_of(order))
  }
}
