// Parses each line that a client sends, and hands it to the relay. The relay knows nothing of
// memory or of unread lines, so whatever has to be refused because of those is refused here.
part of hub

// Acts on a line that a client sent after its hello.
pub fn Hub.receive(edit self, edit tx: Tx, client: ClientId, line: [u8]) {
  if @has_left(client) { return }
  if @relay.is_game(client) {
    @receive_report(edit tx, client, line)
  } else if @relay.is_loading(client) {
    @receive_loading_report(edit tx, client, line)
  } else {
    // A tool stays, since a typing mistake shouldn't cost it its breakpoints or its hold.
    @receive_request(client, line) catch rejection { @relay.reject(client, rejection) }
  }
}

// The same, for a line that was too long to read more than the start of.
pub fn Hub.receive_too_long(edit self, edit tx: Tx, client: ClientId, start: [u8]) {
  if @relay.is_game(client) {
    @receive_bad_line(edit tx, client, start, :too_long)
  } else if @relay.is_loading(client) {
    @dismiss(edit tx, client, Goodbye { reason: :too_long })
  } else {
    @relay.reject(client, Rejection { id: none, reason: :too_long })
  }
}

fn Hub.receive_bad_line(edit self, edit tx: Tx, game: ClientId, line: [u8], flaw: Flaw) {
  proved require @relay.is_game(game)

  @relay.handle_bad_line(BadLine { flaw, head: read_head(line) }) catch goodbye {
    @dismiss(edit tx, game, goodbye)
  }
}

fn Hub.receive_report(edit self, edit tx: Tx, game: ClientId, line: [u8]) {
  proved require @relay.is_game(game)

  report = messages.parse_report(line) catch e {
    return @receive_bad_line(edit tx, game, line, :bad_message(e.public_message()))
  }

  if report is :source(script) and @is_memory_full() { return @relay.refuse_source(script.file) }
  @relay.handle_report(report)
}

fn Hub.receive_loading_report(edit self, edit tx: Tx, game: ClientId, line: [u8]) {
  proved require @relay.is_loading(game)

  report = messages.parse_loading_report(line) catch e {
    return @dismiss(edit tx, game, messages.bad_message(e))
  }

  if report is :source(script) and @is_memory_full() { return @relay.refuse_source(script.file) }
  @relay.handle_loading_report(report)
}

fn Hub.receive_request(edit self, tool: ClientId, line: [u8]) fails Rejection {
  request = messages.parse_request(line)
  if can_flood(request.command.value) and @is_game_busy() {
    fail Rejection { id: request.id, reason: :game_busy }
  }

  if request.command.value is :set(_) and @is_memory_full() {
    fail Rejection { id: request.id, reason: :too_many, detail: "the relay is short of memory" }
  }

  @relay.handle_request(tool, request)
}
