// The terms that the relay's claims are written in. None of this is built into the program.
part of relay

// This holds between events, though not in the middle of one. Only a tool that's connected can hold
// the game, and a stop is on show just while the game is stopped.
pub spec fn Relay.is_consistent(self) -> Bool {
  (@stop is not none) == (@holds.phase == :stopped)
    and every client: ClientId { @tools.has(client) or @has_no_stake(client) }
}

// Whether a client has nothing here that could hold the game, now or at a later stop.
spec fn Relay.has_no_stake(self, client: ClientId) -> Bool {
  not @holds.holders.has(client)
    and not @holds.steppers.has(client)
    and every place: Place { not @breakpoints.has(client, place) }
}

// Whether every tool but this one still has the same breakpoints, hold and step.
spec fn spares_others(before: Relay, after: Relay, tool: ClientId) -> Bool {
  same_for_others(after.breakpoints, before.breakpoints, tool) and every other: ClientId {
    other == tool
      or (after.holds.holders.has(other) == before.holds.holders.has(other)
        and after.holds.steppers.has(other) == before.holds.steppers.has(other))
  }
}

// Whether PROTOCOL.md has this command let go of the game.
spec fn Relay.is_release(self, command: Command) -> Bool {
  match command {
    :resume(release) => release.stop is none or release.stop == @stop?.stop
    :step(release) => @stop is some(stop) and (release.stop is none or release.stop == stop.stop)
    :ask(_) | :set(_) | :clear(_) | :list | :pause => false
  }
}

spec fn names_place(command: Command, place: Place) -> Bool {
  match command {
    :set(wanted) => wanted.at == place
    :clear(unwanted) => unwanted.at == place
    :ask(_) | :list | :pause | :resume(_) | :step(_) => false
  }
}

// Whether a tool wants this stop, going by nothing but its own hold, step and breakpoint.
spec fn Relay.wants(self, tool: ClientId, stop: Stop) -> Bool {
  @holds.holders.has(tool)
    or @holds.steppers.has(tool)
    or (stop.cause == :breakpoint
      and stop.at is some(place)
      and @breakpoints.stops(tool, place, stop.variables))
}

// The letters that tell the game to move.
spec fn Relay.moves(self) -> [Letter] {
  @letters.filter(letter => letter is :to_game(_, :resume | :step))
}

// The letters that answer a question.
spec fn Relay.answers(self) -> [Letter] {
  @letters.filter(letter => letter is :to_tool(_, :answer(_)))
}

// The letters that end a connection.
spec fn Relay.dismissals(self) -> [Letter] { @letters.filter(letter => letter is :dismiss(_, _)) }

// The letter that tells the game of its bad line.
spec fn error_letter(game: Game, line: BadLine) -> Letter {
  :to_game(game.client, line.flaw.error())
}

// Whether this is the one letter that has been written.
spec fn sends_only(before: Relay, after: Relay, letter: Letter) -> Bool {
  identical(after.letters, before.letters + [letter])
}

// Whether the game has been sent this move, once, and no other.
spec fn sends_move(before: Relay, after: Relay, order: Order) -> Bool {
  after.game is some(game)
    and identical(after.moves(), before.moves() + [:to_game(game.client, order)])
}

// Whether a stopped game was sent on if its last holder has gone, and otherwise left as it was.
spec fn moves_once_free(before: Relay, after: Relay) -> Bool {
  was_stopped = before.holds.phase == :stopped
  if was_stopped and after.holds.holders.is_empty() {
    sends_move(before, after, if after.holds.steppers.is_empty() { :resume } else { :step })
  } else {
    identical(after.moves(), before.moves()) and (after.holds.phase == :stopped) == was_stopped
  }
}

// Whether a letter tells the tool of this stop.
spec fn Relay.shows_stop(self, tool: ClientId, stop: Stop) -> Bool {
  any letter in @letters {
    letter is :to_tool(to, :stopped(stopped))
      and to == tool
      and identical(stopped.details.value, stop)
  }
}

// Whether the letters tell this game to set every tool's every breakpoint, where it lands.
spec fn Relay.installs_all(self, game: ClientId) -> Bool {
  every id: Id {
    if @breakpoints.place_of(id) is some(place) {
      @letters.has(:to_game(game, :set(At { at: place })))
    }
  }
}

// Whether the tool of each breakpoint that lands at this place is told that it doesn't fit.
spec fn Relay.reports_unfit(self, unfit: Unfit) -> Bool {
  every id: Id {
    if @breakpoints.place_of(id) == unfit.at {
      misfit = Misfit { at: id.at, now: @breakpoints.status(id).now, reason: unfit.reason }
      @letters.has(:to_tool(id.tool, :unfit(misfit)))
    }
  }
}

// Whether nothing has changed but the letters, and none of the new ones moves the game.
spec fn only_tells(before: Relay, after: Relay) -> Bool {
  identical(after, Relay { ..before, letters: after.letters })
    and identical(after.moves(), before.moves())
}

// The same, except that this tool's breakpoints may have changed too.
spec fn only_edits_breakpoints(before: Relay, after: Relay, tool: ClientId) -> Bool {
  only_tells(Relay { ..before, breakpoints: after.breakpoints }, after)
    and same_for_others(after.breakpoints, before.breakpoints, tool)
}
