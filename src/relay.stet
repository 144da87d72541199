// The relay's rules. Each method takes one event, changes the state, and leaves letters for the hub
// to deliver. Nothing here waits or touches a socket. The claims number the rules as NOTES.md does.
part relay_terms

import format { Flat }
import shared_state { Visitor }
import ./arrival { Arrival }
import ./breakpoints {
  Breakpoints, Id, counts_hits, keeps_moved, learns_no_fit, same_at, same_but_for_hits,
  same_for_others, same_landings, same_triggers,
}
import ./holds { Control, Holds, WaitingJump, Wish }
import ./messages {
  At, BadLine, ClientId, Command, Done, FileName, Fit, Fitted, Flaw, GameHello, GameName, Goodbye,
  Hello, Hit, Holders, Listing, LoadingReport, Misfit, Notice, Order, Parcel, Place, Question,
  Refusal, Rejection, Report, Request, Script, Stop, Stopped, Tool, Unfit, Wanted,
}
import ./questions { Asker, Questions }
import ./source { has_text }
import ./sources { Sources, forgets_source, takes_script }
import ./trigger { Trigger }

pub const max_tools = 16
const max_reason_size = 1000

pub type Letter = to_tool(ClientId, Notice) | to_game(ClientId, Order) | dismiss(ClientId, Goodbye)

data Game { client: ClientId, name: Text, can_jump: Bool }

// A game that has yet to say `ready`. It's kept apart, since to the tools there's no game.
data Loading { game: Game, sources: Sources = Sources.new() }

const no_room: Order = :error(Rejection { id: none, reason: :too_many })

pub type Relay {
  tools: Map<ClientId, Text> = Map(),  // Their names, in the order that they joined.
  game: Game? = none,
  loading: Loading? = none,
  breakpoints: Breakpoints = Breakpoints.new(),
  sources: Sources = Sources.new(),
  holds: Holds = Holds.new(),
  stop: Frozen<Stopped>? = none,  // Where the game is, while it's stopped.
  last_stop_number: Int = 0,
  questions: Questions = Questions.new(),
  letters: List<Letter> = [],
}
  claim if @game is none { @holds.holders.is_empty() and @breakpoints.is_all_pending() }
  claim @game is none or @loading is none

  // Only the game can say whether a breakpoint fits.
  claim every method except [handle_report, record_fit] {
    learns_no_fit(old @breakpoints, @breakpoints)
  }

  // Once a letter is written, it's left for the hub.
  claim every method except [take_letters] { (old @letters).is_prefix_of(@letters) }

  // No event but the game's answer sends anyone an answer.
  claim every method except [handle_report, pass_on_answer, tell, tell_everyone, take_letters] {
    identical(@answers(), (old self).answers())
  }

  // A dismissed tool would lose its breakpoints and its hold. Only a game's joining dismisses
  // anyone.
  claim every method except [join, add_game, take_letters] {
    identical(@dismissals(), (old self).dismissals())
  }

  // Only joining and leaving change who is connected.
  claim every method except [
    join,
    add_tool,
    add_game,
    handle_loading_report,
    start_run,
    leave,
    remove_tool,
    remove_game,
  ] {
    identical(@tools, old @tools)
      and identical(@game, old @game)
      and @loading?.game == (old @loading)?.game
  }

  claim every method { @questions.last_number >= old @questions.last_number }

pub fn Relay.new() -> Relay {
  claim result.is_consistent()

  Relay {}
}

pub fn Relay.visit_tables(edit self, edit visitor: Visitor) {
  @breakpoints.visit_tables(edit visitor)
  @sources.visit_tables(edit visitor)
  if edit @loading is some(loading) { loading.sources.visit_tables(edit visitor) }
}

pub fn Relay.take_letters(edit self) -> List<Letter> { replace(edit @letters, []) }

pub fn Relay.join(edit self, client: ClientId, hello: Hello) fails Goodbye {
  proved require @is_consistent()
  claim @is_consistent()

  // Rules 1 and 2: nobody's joining removes or changes a breakpoint, and only a new run ends the
  // counts and the holds.
  claim same_but_for_hits(@breakpoints, old @breakpoints)
  claim if hello is :tool(_) or fails {
    same_triggers(@breakpoints, old @breakpoints)
      and identical(@sources, old @sources)
      and identical(@holds, old @holds)
      and identical(@questions, old @questions)
      and identical(@game, old @game)
      and identical(@orders_to_proceed(), (old self).orders_to_proceed())
  }

  claim every tool: ClientId {
    @tools.has(tool)
      == ((old @tools).has(tool) or (tool == client and hello is :tool(_) and succeeds))
  }

  // Only the game that's replaced is dismissed.
  claim if hello is :game(_) and succeeds and (old self).connected_game() is some(other) {
    goodbye = Goodbye { reason: :replaced }
    identical(@dismissals(), (old self).dismissals() + [:dismiss(other, goodbye)])
  } else {
    identical(@dismissals(), (old self).dismissals())
  }

  claim if hello is :game(game) {
    succeeds == ((old self).connected_game() is none or game.replace)
  }

  // Rule 7: a game runs only once it has its breakpoints, so not while it's loading.
  claim if hello is :game(game) and succeeds {
    if game.sources {
      @is_loading(client)
        and @game is none
        and identical(@orders_to_proceed(), (old self).orders_to_proceed())
    } else {
      starts_run(old self, self, client)
    }
  }

  // Rule 10: a game can jump just if its own hello said so.
  claim if hello is :game(game) and succeeds { (@game else @loading?.game)?.can_jump == game.jumps }

  claim if hello is :tool(_) or fails { identical(@loading, old @loading) }

  match hello {
    :tool(tool) => @add_tool(client, tool.name)
    :game(game) => @add_game(client, game)
  }
}

pub fn Relay.leave(edit self, client: ClientId) {
  proved require @is_consistent()
  claim @is_consistent()
  claim if (old self).is_game(client) {
    @game is none and identical(@tools, old @tools)
  } else {
    identical(@game, old @game) and every tool: ClientId {
      @tools.has(tool) == (tool != client and (old @tools).has(tool))
    }
  }

  claim @loading is none or identical(@loading, old @loading)

  // Rules 1 to 3, and 12.
  claim not @holds.holders.has(client)
  claim if (old self).is_game(client) { same_triggers(@breakpoints, old @breakpoints) }
  claim if not (old self).is_game(client) { identical(@sources, old @sources) }
  claim if not (old self).is_game(client) { spares_others(old self, self, client) }
  claim if not (old self).is_game(client) {
    proceeds_once_free(old self, self, (old @holds).jumps_with(client, :resume))
  }

  // Rule 6: the others' questions are still waiting.
  claim if not (old self).is_game(client) {
    every number, asker in old @questions.waiting {
      asker.tool == client or @questions.waiting.get(number) == asker
    }
  }

  if @is_loading(client) { @loading = none }
  if @is_game(client) { @remove_game() } else { @remove_tool(client) }
}

pub fn Relay.memory_to_move(self) -> Int { @breakpoints.memory_to_move() }

pub fn Relay.game_client(self) -> ClientId? { @game?.client }

pub fn Relay.is_game(self, client: ClientId) -> Bool { @game_client() == client }

pub fn Relay.is_loading(self, client: ClientId) -> Bool { @loading?.game.client == client }

// The game that keeps others out, whether it has joined or is loading.
pub fn Relay.connected_game(self) -> ClientId? { @game_client() else @loading?.game.client }

pub fn Relay.handle_request(edit self, tool: ClientId, request: Request) {
  require @tools.has(tool)
  proved require @is_consistent()
  claim @is_consistent()

  // Rules 1 to 3.
  claim spares_others(old self, self, tool)
  claim proceeds_once_free(old self, self, (old self).jumps_after(tool, request.command.value))

  // A tool's hold begins with its `pause`, and lasts until it lets go.
  claim @holds.holders.has(tool)
    == if request.command.value is :pause {
      @game is not none
    } else {
      (old @holds.holders).has(tool) and not (old self).lets_go(request.command.value)
    }

  // A hold on a running game tells it to stop.
  claim if request.command.value is :pause
      and old @holds.phase == :running
      and @game is some(game) {
    @letters.last() == :to_game(game.client, :pause)
  }

  // The first breakpoint to land at a place is sent to the game.
  claim if request.command.value is :set(wanted) {
    sends_new_place(old self, self, Id { tool, at: wanted.at })
  }

  // It has a step or a jump coming from when it asks for one until it takes that back.
  claim @holds.next_holders.has(tool)
    == if (old self).lets_go(request.command.value) {
      request.command.value is :step(_) | :jump(_)
    } else {
      (old @holds.next_holders).has(tool)
        and not (request.command.value is :pause and @game is not none)
    }

  // A jump that's refused gets the right error, and changes nothing.
  claim if request.command.value is :jump(jump)
      and (old self).refusal_of(:jump(jump.at), jump.stop) is some(reason) {
    only_tells(old self, self)
      and sends_only(old self, self, :to_tool(tool, :error(Rejection { id: request.id, reason })))
  }

  // A request changes no breakpoint but the one that it names.
  claim every id: Id {
    (id.tool == tool and names_place(request.command.value, id.at))
      or same_at(@breakpoints, old @breakpoints, id)
  }

  // Rule 13: a breakpoint that lands on another line stays there, whatever its tool sets.
  claim if request.command.value is :set(_) { keeps_moved(old @breakpoints, @breakpoints) }

  claim identical(@sources, old @sources)

  claim if request.command.value is :clear(unwanted) {
    not @breakpoints.has(Id { tool, at: unwanted.at })
  }

  // A well-formed breakpoint is accepted if the tool has room for it, and the tool is told if it
  // lands nowhere. But if another has moved from there, it gets `moved` and nothing changes.
  claim if request.command.value is :set(wanted) {
    id = Id { tool, at: wanted.at }
    if (old @breakpoints).has_room(id) and Trigger(wanted) returns trigger {
      if (old @breakpoints).is_refused_as_moved(id, wanted.text) {
        rejection = Rejection { id: request.id, reason: :moved }
        only_tells(old self, self) and sends_only(old self, self, :to_tool(tool, :error(rejection)))
      } else {
        identical(@breakpoints.trigger(id), some(trigger)) and @shows_status(id)
      }
    }
  }

  // Rule 6: a question goes to the game under a new number, where it's filed with its tool and its
  // id.
  claim if request.command.value is :ask(question)
      and @game is some(game)
      and (old @questions).has_room(tool) {
    number = @questions.last_number
    parcel = Parcel { id: number, body: question.body }
    number > old @questions.last_number
      and @questions.waiting.get(number) == Asker { tool, request_id: request.id }
      and sends_only(old self, self, :to_game(game.client, :ask(parcel)))
  }

  claim every number, asker in old @questions.waiting { @questions.waiting.get(number) == asker }

  @obey(tool, request.id, request.command.value) catch reason {
    @reject(tool, Rejection { id: request.id, reason })
  }
}

// Each command checks everything that could refuse it before it changes anything.
fn Relay.obey(edit self, tool: ClientId, request_id: Int, command: Command) fails Refusal {
  proved require @is_consistent()

  match command {
    :ask(question) => @ask(tool, request_id, question)
    :set(wanted) => @set(Id { tool, at: wanted.at }, request_id, wanted)
    :clear(unwanted) => @clear(Id { tool, at: unwanted.at }, request_id)
    :list =>
      @tell(tool, :breakpoints(Listing { id: request_id, breakpoints: @breakpoints.list(tool) }))
    :pause => @pause(tool, request_id)
    :resume(letting_go) => @try_to_let_go(tool, request_id, letting_go.stop, :resume)
    :step(letting_go) => @try_to_let_go(tool, request_id, letting_go.stop, :step)
    :jump(jump) => @try_to_let_go(tool, request_id, jump.stop, :jump(jump.at))
  }
}

pub fn Relay.handle_report(edit self, report: Report) {
  proved require @game is not none and @is_consistent()
  claim @is_consistent()

  // Rules 1 and 2: nothing that the game reports takes a hold away, or removes or changes a
  // breakpoint.
  claim same_but_for_hits(@breakpoints, old @breakpoints)
  claim every tool in old @holds.holders { @holds.holders.has(tool) }

  // Rule 3: every stop is either resumed or held.
  claim if report is not :stopped(_) {
    identical(@holds, old @holds)
      and identical(@orders_to_proceed(), (old self).orders_to_proceed())
  } else if @holds.holders.is_empty() {
    sends_to_proceed(old self, self, :resume)
  } else {
    @holds.phase == :stopped and identical(@orders_to_proceed(), (old self).orders_to_proceed())
  }

  // Rule 4: every tool hears of a stop that's held, and none hears of one that isn't.
  claim if report is :stopped(stop) and not @holds.holders.is_empty() {
    every tool, _ in @tools { @shows_stop(tool, stop) }
  }

  claim if report is :stopped(_) and @holds.holders.is_empty() {
    @game is some(game) and sends_only(old self, self, :to_game(game.client, :resume))
  }

  // Rule 5: a stop is held by just the tools that want it.
  claim if report is :stopped(stop) {
    every tool: ClientId {
      @holds.holders.has(tool) == (old self).wants(tool, Arrival(stop))
    }
  }

  // Rule 9: after a jump, no breakpoint counts a hit or holds the game.
  claim if report is :stopped(stop) and stop.cause == :jump {
    same_triggers(@breakpoints, old @breakpoints) and every tool in @holds.holders {
      (old @holds.holders).has(tool) or (old @holds.next_holders).has(tool)
    }
  }

  // Only reaching a breakpoint changes a count.
  claim if report is :stopped(stop) and stop.cause == :breakpoint and stop.at is some(place) {
    counts_hits(old @breakpoints, @breakpoints, place, Arrival(stop).variables)
  } else {
    same_triggers(@breakpoints, old @breakpoints)
  }

  // No jump outlasts the stop that it was asked at.
  claim if report is :stopped(_) { @holds.jumps.is_empty() }

  // Rule 6: an answer goes to whoever asked, under their own id, and to nobody else.
  claim if report is :answer(answer) and (old @questions.waiting).get(answer.id) is some(asker) {
    parcel = Parcel { id: asker.request_id, body: answer.body }
    sends_only(old self, self, :to_tool(asker.tool, :answer(parcel)))
  } else {
    identical(@answers(), (old self).answers())
  }

  // A question waits for its own answer, and gets no second one.
  claim every number: Int {
    is_answered = report is :answer(answer) and answer.id == number
    @questions.waiting.get(number)
      == if is_answered { none } else { (old @questions.waiting).get(number) }
  }

  // Rule 7: the tools are told when a place doesn't fit, unless this run has said so already.
  claim if report is :unfit(unfit) and (old @breakpoints).fit(unfit.at) is not some(:unfit(_)) {
    @reports_unfit(Unfit { at: unfit.at, reason: unfit.reason.first_bytes(max_reason_size) })
  }

  // No other report can make that seem to have been said.
  claim every place: Place {
    if @breakpoints.fit(place) is some(:unfit(_))
        and (old @breakpoints).fit(place) is not some(:unfit(_)) {
      report is :unfit(unfit) and unfit.at == place
    }
  }

  // Rules 1 and 8: a source replaces its file's, or is refused with an error. Only that file's
  // breakpoints move, and the game and their tools are told.
  claim if report is :source(script) and @game is some(game) {
    is_kept = @sources.source(script.file) is not none
    takes_script(old @sources, @sources, script, is_kept)
      and (is_kept or @letters.has(:to_game(game.client, no_room)))
      and announces_moves(old self, self)
      and every id: Id {
        id.at.file == script.file or same_at(@breakpoints, old @breakpoints, id)
      }
  } else {
    identical(@sources, old @sources) and same_landings(@breakpoints, old @breakpoints)
  }

  match report {
    :answer(answer) => @pass_on_answer(answer)
    :installed(installed) => @record_fit(installed.at, :installed)
    :unfit(unfit) => @record_fit(unfit.at, :unfit(unfit.reason.first_bytes(max_reason_size)))
    :stopped(stop) => @judge_stop(Arrival(stop))
    :source(script) => @take_source(script)
  }
}

pub fn Relay.handle_loading_report(edit self, report: LoadingReport) {
  proved require @loading is not none and @is_consistent()
  claim @is_consistent()
  claim same_but_for_hits(@breakpoints, old @breakpoints)
  claim identical(@tools, old @tools)
    and identical(@holds, old @holds)
    and identical(@questions, old @questions)

  // A source is put aside, and nobody is sent anything but the error if it's refused.
  claim if report is :source(script) and old @loading is some(before) {
    @loading is some(after)
      and after.game == before.game
      and only_tells(Relay { ..old self, loading: @loading }, self)
      and if after.sources.source(script.file) is none {
        takes_script(before.sources, after.sources, script, false)
          and sends_only(old self, self, :to_game(before.game.client, no_room))
      } else {
        takes_script(before.sources, after.sources, script, true)
          and identical(@letters, old @letters)
      }
  }

  // Rules 7 and 8: the run starts with those sources, and a tool is told of each breakpoint that
  // lands nowhere.
  claim if report is :ready and old @loading is some(before) {
    @game == before.game
      and identical(@sources, before.sources)
      and starts_run(old self, self, before.game.client)
      and every id: Id { @shows_status(id) }
  }

  var loading = @loading.take() else panic("a game is loading")
  match report {
    :source(script) => {
      if not loading.sources.put(script) { @letters.push(:to_game(loading.game.client, no_room)) }

      @loading = loading
    }
    :ready => @start_run(loading.game, loading.sources)
  }
}

// Call this in place of handling a source that there's no memory for, whether its game has joined
// or is loading. It comes to the same as a source that's over a limit.
pub fn Relay.refuse_source(edit self, file: FileName) {
  proved require @connected_game() is not none and @is_consistent()
  claim @is_consistent() and same_triggers(@breakpoints, old @breakpoints)

  // Rules 1 and 8: only that file's breakpoints move, and the game and their tools are told.
  claim if old @game is some(game) {
    forgets_source(old @sources, @sources, file)
      and only_tells(Relay { ..old self, sources: @sources, breakpoints: @breakpoints }, self)
      and @letters.has(:to_game(game.client, no_room))
      and announces_moves(old self, self)
      and every id: Id {
        id.at.file == file or same_at(@breakpoints, old @breakpoints, id)
      }
  }

  // Rule 7: nobody is sent anything but the error while the game is loading.
  claim if old @loading is some(before) {
    @loading is some(after)
      and forgets_source(before.sources, after.sources, file)
      and only_tells(Relay { ..old self, loading: @loading }, self)
      and sends_only(old self, self, :to_game(before.game.client, no_room))
  }

  if edit @loading is some(loading) {
    loading.sources.forget(file)
    @letters.push(:to_game(loading.game.client, no_room))
  } else {
    @sources.forget(file)
    @order(no_room)
    @follow_sources(file)
  }
}

// Fails if the game has to go.
pub fn Relay.handle_bad_line(edit self, line: BadLine) fails Goodbye {
  proved require @game is not none and @is_consistent()
  claim @is_consistent()

  // Rules 1 and 2: no bad line takes a hold away, or removes or changes a breakpoint, and a game
  // that's held at a stop stays there.
  claim same_but_for_hits(@breakpoints, old @breakpoints)
  claim identical(@sources, old @sources) and same_landings(@breakpoints, old @breakpoints)
  claim every tool in old @holds.holders { @holds.holders.has(tool) }
  claim if old @holds.phase == :stopped {
    succeeds
      and @holds.phase == :stopped
      and identical(@orders_to_proceed(), (old self).orders_to_proceed())
  }

  // Rule 3: after any line that may have been a stop, the game goes, is held or is resumed.
  claim if line.head is not some(:answer(_)) {
    fails
      or (@holds.phase == :stopped and not @holds.holders.is_empty())
      or sends_to_proceed(old self, self, :resume)
  }

  // A game that stays is sent its error before anything else.
  claim fails == (line.head is none and old @holds.phase != :stopped)
  claim if succeeds and @game is some(game) {
    (old @letters + [error_letter(game, line)]).is_prefix_of(@letters)
  }

  claim if fails { identical(self, old self) }

  // Rule 6: a bad answer ends its own question, and only whoever asked is told.
  claim if line.head is some(:answer(_)) {
    only_tells(Relay { ..old self, questions: @questions }, self)
  }

  claim every number: Int {
    is_answered = line.head is some(:answer(answered)) and answered == number
    @questions.waiting.get(number)
      == if is_answered { none } else { (old @questions.waiting).get(number) }
  }

  claim if line.head is some(:answer(number)) and @game is some(game) {
    if (old @questions.waiting).get(number) is some(asker) {
      rejection = Rejection {
        id: asker.request_id,
        reason: :bad_answer,
        detail: line.flaw.detail(),
      }

      identical(
        @letters,
        old @letters + [error_letter(game, line), :to_tool(asker.tool, :error(rejection))],
      )
    } else {
      sends_only(old self, self, error_letter(game, line))
    }
  }

  // Rules 4 and 5: a bad stop is held by just the tools that want it, and shown only if it's held.
  claim if line.head is some(:stopped(stop)) {
    every tool: ClientId {
      @holds.holders.has(tool) == (old self).wants(tool, Arrival(stop))
    }
  }

  claim if line.head is some(:stopped(stop)) and @game is some(game) {
    if @holds.holders.is_empty() {
      identical(@letters, old @letters + [error_letter(game, line), :to_game(game.client, :resume)])
    } else {
      every tool, _ in @tools { @shows_stop(tool, stop) }
    }
  }

  claim if line.head is some(:stopped(stop))
      and stop.cause == :breakpoint
      and stop.at is some(place) {
    counts_hits(old @breakpoints, @breakpoints, place, Arrival(stop).variables)
  } else {
    same_triggers(@breakpoints, old @breakpoints)
  }

  // A line that's skipped changes nothing, and no tool hears of it.
  claim if line.head is none and succeeds and @game is some(game) {
    only_tells(old self, self) and sends_only(old self, self, error_letter(game, line))
  }

  // The line may have been a stop, and skipping that would leave the game waiting with nobody told.
  if line.head is none and @stop is none { fail line.flaw.goodbye() }
  @order(line.flaw.error())
  match line.head {
    some(:answer(number)) => @fail_question(number, line.flaw)
    some(:stopped(stop)) => @judge_stop(Arrival.of_bad_line(stop, line.flaw))
    none => {}
  }
}

pub fn Relay.reject(edit self, tool: ClientId, take rejection: Rejection) {
  claim only_tells(old self, self)

  @tell(tool, :error(rejection))
}

fn Relay.add_tool(edit self, tool: ClientId, name: Str) fails Goodbye {
  if @tools.size >= max_tools { fail Goodbye { reason: :full } }
  @tools[tool] = name
  @tell(tool, :welcome(Tool { tool, name }))
  if @game is some(game) { @tell(tool, :game_joined(GameName { name: game.name })) }
  if not @holds.holders.is_empty() { @tell(tool, @holders_notice()) }
  if @stop is some(stop) { @tell(tool, :stopped(stop.value)) }
}

fn Relay.remove_tool(edit self, tool: ClientId) {
  proved require @can_jump() or @holds.jumps.is_empty()

  @tools.retain((other, _) => other != tool)
  @questions.forget_tool(tool)
  @remove_breakpoints(tool)

  // This comes last, or the game could run into a breakpoint that's about to be cleared.
  @let_go(tool, :resume)
}

fn Relay.remove_breakpoints(edit self, tool: ClientId) {
  claim only_edits_breakpoints(old self, self, tool)
  claim every id: Id { id.tool != tool or not @breakpoints.has(id) }

  ids = @breakpoints.ids_of(tool)
  left = ids.filter_map(id => @breakpoints.place_of(id))
  for index, id in ids {
    invariant only_edits_breakpoints(old self, self, tool)
    invariant every other: Id {
      if other.tool == tool and @breakpoints.has(other) { ids[index..].has(other) }
    }

    @breakpoints.clear(id)
  }

  @uninstall_unused(left.sorted())
}

fn Relay.add_game(edit self, client: ClientId, hello: GameHello) fails Goodbye {
  proved require @is_consistent()

  if @connected_game() is some(other) {
    // A copy that someone starts by accident mustn't take the relay from the one being debugged.
    if not hello.replace { fail Goodbye { reason: :game_running } }
    @letters.push(:dismiss(other, Goodbye { reason: :replaced }))
    if @game is none { @loading = none } else { @remove_game() }
  }

  game = Game { client, name: hello.name, can_jump: hello.jumps }
  if hello.sources { @loading = Loading { game } } else { @start_run(game, Sources.new()) }
}

fn Relay.start_run(edit self, game: Game, take sources: Sources) {
  proved require @game is none and @loading is none and @is_consistent()
  claim @is_consistent() and same_but_for_hits(@breakpoints, old @breakpoints)
  claim identical(self, Relay {
    ..old self,
    game,
    sources,
    breakpoints: @breakpoints,
    letters: @letters,
  })

  claim starts_run(old self, self, game.client)
  claim every id: Id { @shows_status(id) }

  @breakpoints.reset_hits()
  @tell_everyone(:game_joined(GameName { name: game.name }))

  // The breakpoints move while there's no game to order, so it only hears of where they end up.
  prove every id: Id { @breakpoints.landing(id) is none | some(:as_set) }
  prove every id: Id { @breakpoints.status(id)?.fit is none | some(:pending) }
  @sources = sources
  @follow_sources(file: none)
  prove every id: Id { @shows_status(id) }
  prove identical(@orders_to_proceed(), (old self).orders_to_proceed())
  @game = game

  // The game takes its orders in turn, so it has every breakpoint before it runs its first line.
  @install(@breakpoints.places())
  @order(:resume)
}

fn Relay.install(edit self, places: [Place]) {
  claim only_tells(old self, self)
  claim if @game is some(game) {
    every place in places { @letters.has(:to_game(game.client, :set(At { at: place }))) }
  }

  for index, place in places {
    invariant if @game is some(game) {
      every done in places[..index] { @letters.has(:to_game(game.client, :set(At { at: done }))) }
    }

    @order(:set(At { at: place }))
  }
}

fn Relay.remove_game(edit self) {
  claim same_triggers(@breakpoints, old @breakpoints)
    and identical(@orders_to_proceed(), (old self).orders_to_proceed())
  claim @game is none and identical(@loading, old @loading) and identical(@tools, old @tools)
  claim if (old self).is_consistent() { @is_consistent() }

  holder_count = @holds.holders.size
  @holds = Holds.new()
  @stop = none
  @game = none
  @breakpoints.forget_fits()
  @sources = Sources.new()
  @follow_sources(file: none)
  @refuse_questions(@questions.abandon())
  @announce_holders(holder_count)
  @tell_everyone(:game_left)
}

fn Relay.refuse_questions(edit self, askers: [Asker]) {
  claim only_tells(old self, self)

  for asker in askers {
    @reject(asker.tool, Rejection { id: asker.request_id, reason: :no_game })
  }
}

fn Relay.ask(edit self, tool: ClientId, request_id: Int, question: Question) fails Refusal {
  claim only_tells(Relay { ..old self, questions: @questions }, self)

  if @game is none { fail :no_game }
  number = @questions.ask(Asker { tool, request_id }) else fail :too_many
  @order(:ask(Parcel { id: number, body: question.body }))
}

fn Relay.pass_on_answer(edit self, answer: Parcel) {
  asker = @questions.answer(answer.id) else return
  @tell(asker.tool, :answer(Parcel { id: asker.request_id, body: answer.body }))
}

fn Relay.fail_question(edit self, number: Int, flaw: Flaw) {
  asker = @questions.answer(number) else return
  @reject(asker.tool, Rejection {
    id: asker.request_id,
    reason: :bad_answer,
    detail: flaw.detail(),
  })
}

fn Relay.set(edit self, id: Id, request_id: Int, wanted: Wanted) fails Refusal {
  claim only_edits(old self, self, id)
  claim if (old @breakpoints).follows(@sources, none) { @breakpoints.follows(@sources, none) }
  claim sends_new_place(old self, self, id)
  claim if (old @breakpoints).has_room(id) {
    if Trigger(wanted) returns trigger {
      if (old @breakpoints).is_refused_as_moved(id, wanted.text) {
        fails :moved and identical(self, old self)
      } else {
        identical(@breakpoints.trigger(id), some(trigger)) and @shows_status(id)
      }
    }
  }

  claim if (old @breakpoints).follows(@sources, none) {
    keeps_moved(old @breakpoints, @breakpoints)
  }

  trigger = Trigger(wanted) catch problem {
    rejection = Rejection { id: request_id, reason: :bad_condition, detail: problem.message }
    return @reject(id.tool, rejection)
  }

  if not @breakpoints.has_room(id) { fail :too_many }
  if @breakpoints.would_replace_moved(id, wanted.text) { fail :moved }
  left = @breakpoints.place_of(id)
  landing = @sources.land(id.at, wanted.text)

  // If it had moved, then the text is the same, and so it lands on the same line.
  prove if @breakpoints.is_in_place(@sources, id) and left is some(place) {
    place == id.at or landing.place(id.at) == place
  }

  gained = @breakpoints.set(id, trigger, landing)
  @tell(id.tool, :ok(Done { id: request_id }))
  prove only_edits(old self, self, id)
  @tell_status(id)
  prove only_edits(old self, self, id)
  if gained is some(place) { @order(:set(At { at: place })) }

  // Without these steps, the first claim takes a much longer search.
  prove only_edits(old self, self, id)
  if left is some(place) { @uninstall_if_unused(place) }
}

fn Relay.clear(edit self, id: Id, request_id: Int) fails Refusal {
  claim only_edits(old self, self, id) and not @breakpoints.has(id)

  if not @breakpoints.has(id) { fail :no_breakpoint }
  left = @breakpoints.place_of(id)
  @breakpoints.clear(id)
  @tell(id.tool, :ok(Done { id: request_id }))
  if left is some(place) { @uninstall_if_unused(place) }
}

// Call this for each place that a breakpoint has left.
fn Relay.uninstall_if_unused(edit self, place: Place) {
  claim only_uninstalls(old self, self)

  if @breakpoints.uninstall_if_unused(place) { @order(:clear(At { at: place })) }
}

fn Relay.uninstall_unused(edit self, places: [Place]) {
  claim only_uninstalls(old self, self)

  for place in places { @uninstall_if_unused(place) }
}

fn Relay.take_source(edit self, script: Script) {
  claim identical(@orders_to_proceed(), (old self).orders_to_proceed())
  claim if @sources.source(script.file) is none and @game is some(game) {
    @letters.has(:to_game(game.client, no_room))
  }

  if not @sources.put(script) { @order(no_room) }
  @follow_sources(script.file)
}

// Moves the breakpoints to where they now land, in one file or else in all of them.
fn Relay.follow_sources(edit self, file: FileName?) {
  claim only_tells(Relay { ..old self, breakpoints: @breakpoints }, self)
  claim @breakpoints.follows(@sources, file) and same_triggers(@breakpoints, old @breakpoints)
  claim every id: Id {
    file is none or file == id.at.file or same_at(@breakpoints, old @breakpoints, id)
  }

  claim announces_moves(old self, self)

  moves = @breakpoints.follow(@sources, file)
  @install(moves.gained)
  @uninstall_unused(moves.left)
  @tell_statuses(moves.changed)
}

fn Relay.record_fit(edit self, place: Place, fit: Fit) {
  proved require @game is not none
  claim identical(@orders_to_proceed(), (old self).orders_to_proceed())
  claim if fit is :unfit(reason) and (old @breakpoints).fit(place) != fit {
    @reports_unfit(Unfit { at: place, reason })
  }

  @tell_statuses(@breakpoints.record_fit(place, fit))
}

fn Relay.tell_statuses(edit self, ids: [Id]) {
  claim only_tells(old self, self)
  claim every id in ids { @shows_status(id) }

  for id in ids { @tell_status(id) }
}

fn Relay.tell_status(edit self, id: Id) {
  claim only_tells(old self, self) and @shows_status(id)

  Id { tool, at } = id
  status = @breakpoints.status(id) else panic("the breakpoint is set")
  match status.fit {
    :pending => {}
    :installed => @tell(tool, :installed(Fitted { at, now: status.now }))
    :unfit(reason) => @tell(tool, :unfit(Misfit { at, now: status.now, reason }))
  }
}

fn Relay.pause(edit self, tool: ClientId, request_id: Int) fails Refusal {
  claim proceeds_once_free(
    old self,
    self,
    if fails { old @holds.jumps } else { (old @holds).jumps_with(tool, :resume) },
  )

  if @game is none { fail :no_game }
  @tell(tool, :ok(Done { id: request_id }))
  holder_count = @holds.holders.size
  control = @holds.hold(tool)
  @announce_holders(holder_count)
  @send_control(control)
}

// Acts on a `resume`, a `step` or a `jump`.
fn Relay.try_to_let_go(edit self, tool: ClientId, request_id: Int, stop: Int?, wish: Wish)
    fails Refusal {
  proved require @is_consistent()
  claim identical(self, Relay { ..old self, holds: @holds, stop: @stop, letters: @letters })
  claim (@stop is not none) == (@holds.phase == :stopped)
  claim @can_jump() or @holds.jumps.is_empty()
  claim succeeds == ((old self).refusal_of(wish, stop) is none)
  claim if fails reason {
    (old self).refusal_of(wish, stop) == reason and identical(self, old self)
  }

  claim if succeeds {
    every other: ClientId {
      @holds.holders.has(other) == (other != tool and (old @holds.holders).has(other))
        and @holds.next_holders.has(other)
          == if other == tool { wish != :resume } else { (old @holds.next_holders).has(other) }
    }
  }

  claim proceeds_once_free(
    old self,
    self,
    if fails { old @holds.jumps } else { (old @holds).jumps_with(tool, wish) },
  )

  if wish is :jump(_) and @game is some(game) and not game.can_jump { fail :unsupported }
  if wish != :resume and @stop is none { fail :not_stopped }
  if stop is some(number) and @stop?.stop != number { fail :stale_stop }
  @tell(tool, :ok(Done { id: request_id }))
  @let_go(tool, wish)
}

fn Relay.let_go(edit self, tool: ClientId, wish: Wish) {
  proved require @can_jump() or (@holds.jumps.is_empty() and wish is not :jump(_))
  claim proceeds_once_free(old self, self, (old @holds).jumps_with(tool, wish))

  holder_count = @holds.holders.size
  control = @holds.let_go(tool, wish)
  @announce_holders(holder_count)
  @send_control(control)
}

fn Relay.judge_stop(edit self, arrival: Arrival) {
  proved require @game is not none
  claim every tool: ClientId { @holds.holders.has(tool) == (old self).wants(tool, arrival) }

  // If nobody holds this stop, the only letter is the one that resumes the game.
  claim if @holds.holders.is_empty() and old @stop is none and @game is some(game) {
    @letters.size == old @letters.size + 1
      and @letters.last() is some(:to_game(client, :resume))
      and client == game.client
  }

  var hits = Map<ClientId, Hit>()
  if arrival.cause == :breakpoint and arrival.at is some(place) {
    hits = @breakpoints.reach(place, arrival.variables)
  }

  holder_count = @holds.holders.size
  control = @holds.stop(hits.keys())
  if control is not none { return @send_control(control) }

  @last_stop_number += 1
  stopped = Stopped { stop: @last_stop_number, details: Flat(arrival.stop()) }
  @stop = Frozen.of(stopped)
  @announce_holders(holder_count)
  @announce_stop(stopped, hits)
}

fn Relay.announce_stop(edit self, stopped: Stopped, hits: Map<ClientId, Hit>) {
  claim only_tells(old self, self)
  claim every tool, _ in @tools { @shows_stop(tool, stopped.details.value) }

  for tool in @tools.keys() {
    @tell(tool, :stopped(Stopped { ..stopped, hit: hits.get(tool) }))
  }
}

fn Relay.send_control(edit self, control: Control?) {
  proved require if control is some(:resume | :step | :jump(_)) { @holds.holders.is_empty() }
  proved require if control is some(:jump(_)) { @can_jump() }
  claim identical(self, Relay { ..old self, letters: @letters, stop: @stop })
  claim if control == :pause and old @stop is none and @game is some(game) {
    @letters.last() == :to_game(game.client, :pause)
  }

  claim (@stop is none) == (old @stop is none or (control is not none and @holds.phase != :stopped))
  claim match control {
    some(:resume) if @game is not none => sends_to_proceed(old self, self, :resume)
    some(:step) if @game is not none => sends_to_proceed(old self, self, :step)
    some(:jump(at)) if @game is not none => sends_to_proceed(old self, self, :jump(At { at }))
    else => identical(@orders_to_proceed(), (old self).orders_to_proceed())
  }

  match control {
    none => return
    some(:pause) => @order(:pause)
    some(:resume) => @order(:resume)
    some(:step) => @order(:step)
    some(:jump(at)) => @order(:jump(At { at }))
  }

  // Tools only hear that the game runs if they heard that it had stopped.
  if @holds.phase != :stopped and @stop.take() is not none { @tell_everyone(:running) }
}

// No event both adds and removes holders, so their count shows whether they changed.
fn Relay.announce_holders(edit self, count_before: Int) {
  claim only_tells(old self, self)

  if @holds.holders.size != count_before { @tell_everyone(@holders_notice()) }
}

fn Relay.holders_notice(self) -> Notice {
  holding = @tools.keys().filter(tool => @holds.holders.has(tool))
  :holders(Holders { tools: holding.map(tool => Tool { tool, name: @tools[tool] }) })
}

// Every order to the game goes through here. With no game, there's nobody to tell.
fn Relay.order(edit self, take order: Order) {
  // The game doesn't proceed while anyone is holding it.
  proved require if order is :resume | :step | :jump(_) { @holds.holders.is_empty() }

  // A game that hasn't said that it can jump is never sent a `jump`.
  proved require if order is :jump(_) { @can_jump() }

  // The game doesn't lose a breakpoint that any tool still has.
  proved require if order is :clear(unwanted) {
    every id: Id { @breakpoints.place_of(id) != unwanted.at }
  }

  if @game is some(game) { @letters.push(:to_game(game.client, order)) }
}

fn Relay.tell_everyone(edit self, notice: Notice) {
  claim only_tells(old self, self)
  claim notice is :answer(_) or identical(@answers(), (old self).answers())

  for tool in @tools.keys() { @tell(tool, notice) }
}

fn Relay.tell(edit self, tool: ClientId, take notice: Notice) {
  @letters.push(:to_tool(tool, notice))
}
