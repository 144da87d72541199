// The terms that the relay's claims are written in. None of this is built into the program.
part of relay

// This holds between events, though not in the middle of one. Only a tool that's connected can hold
// the game, and a stop is on show just while the game is stopped. Each breakpoint lands where the
// game's sources say, and those leave with the game. A jump only waits for a game that can make it.
pub spec fn Relay.is_consistent(self) -> Bool {
  (@stop is not none) == (@holds.phase == :stopped)
    and @breakpoints.follows(@sources, none)
    and (@game is not none or @sources.is_empty())
    and (@can_jump() or @holds.jumps.is_empty())
    and every client: ClientId { @tools.has(client) or @has_no_stake(client) }
}

spec fn Relay.can_jump(self) -> Bool { @game is some(game) and game.can_jump }

// Whether a client has nothing here that could hold the game, now or at a later stop.
spec fn Relay.has_no_stake(self, client: ClientId) -> Bool {
  not @holds.holders.has(client)
    and not @holds.next_holders.has(client)
    and every id: Id { id.tool != client or not @breakpoints.has(id) }
}

// Whether every tool but this one still has the same breakpoints, hold and step.
spec fn spares_others(before: Relay, after: Relay, tool: ClientId) -> Bool {
  same_for_others(after.breakpoints, before.breakpoints, tool) and every other: ClientId {
    other == tool
      or (after.holds.holders.has(other) == before.holds.holders.has(other)
        and after.holds.next_holders.has(other) == before.holds.next_holders.has(other))
  }
}

// Whether PROTOCOL.md has this command let go of the game.
spec fn Relay.lets_go(self, command: Command) -> Bool {
  match command {
    :resume(letting_go) => letting_go.stop is none or letting_go.stop == @stop?.stop
    :step(letting_go) =>
      @stop is some(stop) and (letting_go.stop is none or letting_go.stop == stop.stop)
    :jump(jump) =>
      @can_jump() and @stop is some(stop) and (jump.stop is none or jump.stop == stop.stop)
    :ask(_) | :set(_) | :clear(_) | :list | :pause => false
  }
}

// The jumps that stand after this command. Whatever else a tool does to its hold takes back its
// jump.
spec fn Relay.jumps_after(self, tool: ClientId, command: Command) -> [WaitingJump] {
  if @lets_go(command) {
    @holds.jumps_with(tool, if command is :jump(jump) { :jump(jump.at) } else { :resume })
  } else if command is :pause and @game is not none {
    @holds.jumps_with(tool, :resume)
  } else {
    @holds.jumps
  }
}

// Why PROTOCOL.md has a `resume`, a `step` or a `jump` refused, if it does.
spec fn Relay.refusal_of(self, wish: Wish, stop: Int?) -> Refusal? {
  if wish is :jump(_) and @game is not none and not @can_jump() {
    :unsupported
  } else if wish != :resume and @holds.phase != :stopped {
    :not_stopped
  } else if stop is not none and stop != @stop?.stop {
    :stale_stop
  } else {
    none
  }
}

spec fn names_place(command: Command, place: Place) -> Bool {
  match command {
    :set(wanted) => wanted.at == place
    :clear(unwanted) => unwanted.at == place
    :ask(_) | :list | :pause | :resume(_) | :step(_) | :jump(_) => false
  }
}

// Whether a tool wants this stop, going by nothing but its own hold, step and breakpoint.
spec fn Relay.wants(self, tool: ClientId, arrival: Arrival) -> Bool {
  @holds.holders.has(tool)
    or @holds.next_holders.has(tool)
    or (arrival.cause == :breakpoint
      and arrival.at is some(place)
      and @breakpoints.stops(tool, place, arrival.variables))
}

// The letters that tell a stopped game to proceed, by resuming, stepping or jumping.
spec fn Relay.orders_to_proceed(self) -> [Letter] {
  @letters.filter(letter => letter is :to_game(_, :resume | :step | :jump(_)))
}

// The letters that answer a question.
spec fn Relay.answers(self) -> [Letter] {
  @letters.filter(letter => letter is :to_tool(_, :answer(_)))
}

// The letters that end a connection.
spec fn Relay.dismissals(self) -> [Letter] { @letters.filter(letter => letter is :dismiss(_, _)) }

// The letter that tells the game of its bad line.
spec fn error_letter(game: Game, line: BadLine) -> Letter {
  :to_game(game.client, line.flaw.error())
}

// Whether this is the one letter that has been written.
spec fn sends_only(before: Relay, after: Relay, letter: Letter) -> Bool {
  identical(after.letters, before.letters + [letter])
}

// Whether the game has been sent this order to proceed, once, and no other.
spec fn sends_to_proceed(before: Relay, after: Relay, order: Order) -> Bool {
  after.game is some(game)
    and identical(
      after.orders_to_proceed(),
      before.orders_to_proceed() + [:to_game(game.client, order)],
    )
}

// Whether a stopped game was sent on if its last holder has gone, and otherwise left as it was.
// `jumps` are those that stand. The game gets the latest, or else they all keep waiting.
spec fn proceeds_once_free(before: Relay, after: Relay, jumps: [WaitingJump]) -> Bool {
  was_stopped = before.holds.phase == :stopped
  if was_stopped and after.holds.holders.is_empty() {
    after.holds.jumps.is_empty()
      and if jumps.last() is some(latest) {
        sends_to_proceed(before, after, :jump(At { at: latest.to }))
      } else {
        sends_to_proceed(
          before,
          after,
          if after.holds.next_holders.is_empty() { :resume } else { :step },
        )
      }
  } else {
    identical(after.orders_to_proceed(), before.orders_to_proceed())
      and (after.holds.phase == :stopped) == was_stopped
      and after.holds.jumps == jumps
  }
}

// Whether a letter tells the tool of this stop.
spec fn Relay.shows_stop(self, tool: ClientId, stop: Stop) -> Bool {
  any letter in @letters {
    letter is :to_tool(to, :stopped(stopped))
      and to == tool
      and identical(stopped.details.value, stop)
  }
}

// Whether the letters tell this game to set every tool's every breakpoint, where it lands.
spec fn Relay.installs_all(self, game: ClientId) -> Bool {
  every id: Id {
    if @breakpoints.place_of(id) is some(place) {
      @letters.has(:to_game(game, :set(At { at: place })))
    }
  }
}

// Whether this game has joined, and is sent every breakpoint and then one `resume`. What fitted the
// last run is forgotten, so whatever this one says of a place is news.
spec fn starts_run(before: Relay, after: Relay, game: ClientId) -> Bool {
  after.is_game(game)
    and after.installs_all(game)
    and sends_to_proceed(before, after, :resume)
    and after.letters.last() is some(:to_game(_, :resume))
    and after.breakpoints.is_all_pending()
    and after.breakpoints.has_no_hits()
}

// Whether a letter tells a breakpoint's tool how it stands, unless it's pending.
spec fn Relay.shows_status(self, id: Id) -> Bool {
  if @breakpoints.status(id) is some(status) {
    match status.fit {
      :pending => true
      :installed =>
        @letters.has(:to_tool(id.tool, :installed(Fitted { at: id.at, now: status.now })))
      :unfit(reason) =>
        @letters.has(:to_tool(id.tool, :unfit(Misfit { at: id.at, now: status.now, reason })))
    }
  }
}

// Whether any game is sent the place where this breakpoint lands, if that's new. Nothing follows
// that order unless the breakpoint replaced another.
spec fn sends_new_place(before: Relay, after: Relay, id: Id) -> Bool {
  if after.breakpoints.place_of(id) is some(place)
      and not before.breakpoints.is_wanted(place)
      and after.game is some(game) {
    letter: Letter = :to_game(game.client, :set(At { at: place }))
    after.letters.has(letter) and (before.breakpoints.has(id) or after.letters.last() == letter)
  }
}

// Whether any game is sent each new place where a breakpoint lands, and the tools each new status.
spec fn announces_moves(before: Relay, after: Relay) -> Bool {
  every id: Id {
    (after.breakpoints.status(id) == before.breakpoints.status(id) or after.shows_status(id))
      and if after.breakpoints.place_of(id) is some(place) and after.game is some(game) {
        before.breakpoints.is_wanted(place)
          or after.letters.has(:to_game(game.client, :set(At { at: place })))
      }
  }
}

// Whether the tool of each breakpoint that lands at this place is told that it doesn't fit.
spec fn Relay.reports_unfit(self, unfit: Unfit) -> Bool {
  every id: Id {
    if @breakpoints.place_of(id) == unfit.at {
      misfit = Misfit { at: id.at, now: @breakpoints.status(id)?.now, reason: unfit.reason }
      @letters.has(:to_tool(id.tool, :unfit(misfit)))
    }
  }
}

// Whether nothing has changed but the letters, and none of the new ones has the game proceed.
spec fn only_tells(before: Relay, after: Relay) -> Bool {
  identical(after, Relay { ..before, letters: after.letters })
    and identical(after.orders_to_proceed(), before.orders_to_proceed())
}

// The same, except that this tool's breakpoints may have changed too.
spec fn only_edits_breakpoints(before: Relay, after: Relay, tool: ClientId) -> Bool {
  only_tells(Relay { ..before, breakpoints: after.breakpoints }, after)
    and same_for_others(after.breakpoints, before.breakpoints, tool)
}

// The same, for just one breakpoint.
spec fn only_edits(before: Relay, after: Relay, edited: Id) -> Bool {
  only_tells(Relay { ..before, breakpoints: after.breakpoints }, after) and every id: Id {
    id == edited or same_at(after.breakpoints, before.breakpoints, id)
  }
}

// The same, except that places where no breakpoint lands may have been uninstalled.
spec fn only_uninstalls(before: Relay, after: Relay) -> Bool {
  only_tells(Relay { ..before, breakpoints: after.breakpoints }, after) and every id: Id {
    same_at(after.breakpoints, before.breakpoints, id)
      and after.breakpoints.status(id) == before.breakpoints.status(id)
  }
}

// Rule 8. Only a breakpoint that lands at a stop's place can hold it, so this says that none holds
// the game at other words. One that lands nowhere has a status that its tool is shown.
pub proof fn lands_on_its_text(relay: Relay, id: Id) {
  require relay.is_consistent()

  claim if relay.breakpoints.trigger(id) is some(trigger)
      and trigger.text() is some(text)
      and relay.breakpoints.place_of(id) is some(place)
      and relay.sources.source(place.file) is some(script) {
    has_text(script.lines, place.line, text)
  }

  claim if relay.breakpoints.has(id) and relay.breakpoints.place_of(id) is none {
    relay.breakpoints.status(id)?.fit is some(:unfit(_))
  }
}
