// Plays random sessions against the relay, with a game whose messages are delayed in both
// directions, and compares what everyone is told with a plain model of the rules. Each event also
// goes through a hub (wire.tests), which dismisses the clients that fall behind.
import json
import random
import ./bad_lines
import ./fake_game {
  FakeGame, Scene, npc_names, pick_place, pick_scene, pick_script, pick_text, raw,
}
import ./messages { Head, Interval, Jump, LineText, LetGo, ToolHello }
import ./wire { Wire }

// One of the model's breakpoints. Its condition is met if all the clauses of any alternative are.
data Mark {
  tool: ClientId,
  at: Place,
  text: LineText?,
  alternatives: List<List<Clause>>,  // With none, it has no condition.
  skip: Size,
  interval: Interval,
  hits: Size = 0,
}

type Clause = gold_from(Int) | gold_under(Int) | has_key(Bool) | npc_is(Text) | misspelled

fn pick_clause(edit rng: random.Rng) -> Clause {
  match rng.below(9) {
    0 | 1 => :gold_from(rng.below(4))
    2 | 3 => :gold_under(rng.below(4))
    4 | 5 => :has_key(rng.below(2) == 0)
    6 | 7 => :npc_is(npc_names[rng.below(2)])
    else => :misspelled
  }
}

fn Clause.source(self) -> Text {
  match self {
    :gold_from(least) => "gold >= {least}"
    :gold_under(limit) => "{limit} > gold"
    :has_key(wanted) => if wanted { "has_key" } else { "not has_key" }
    :npc_is(name) => "npc.name == \"{name}\""
    :misspelled => "glod != 0"
  }
}

// Returns none if it can't be evaluated.
fn Clause.is_true(self, scene: Scene) -> Bool? {
  match self {
    :gold_from(least) => scene.gold >= least
    :gold_under(limit) => scene.gold < limit
    :has_key(wanted) => scene.has_key == wanted
    :npc_is(name) => scene.npc.name == name
    :misspelled => none
  }
}

fn Mark.when(self) -> Text? {
  if @alternatives.is_empty() { return none }
  @alternatives.map(clauses => clauses.map(clause => clause.source()).join(" and ")).join(" or ")
}

// Returns none if the condition can't be evaluated.
fn Mark.is_met(self, scene: Scene?) -> Bool? {
  if @alternatives.is_empty() { return true }
  known = try scene
  for clauses in @alternatives {
    deciding = clauses.first_where(clause => clause.is_true(known) != true) else return true
    if deciding.is_true(known) is none { return none }
  }

  false
}

// Where a mark lands, and what its tool should know of it.
data Standing { place: Place?, now: Int?, fit: Fit }

fn Session.standing(self, mark: Mark) -> Standing {
  (some(text), some(lines)) = (mark.text, @scripts.get(mark.at.file))
    else return Standing { place: mark.at, now: none, fit: @verdicts.get(mark.at) else :pending }

  var matches = List<Int>()
  for index, line in lines {
    if line.trim() == text.trim() { matches.push(index + 1) }
  }

  if matches.has(mark.at.line) { matches = [mark.at.line] }
  [line] = matches else {
    reason = if matches.is_empty() { "text_gone" } else { "text_ambiguous" }
    return Standing { place: none, now: none, fit: :unfit(reason) }
  }

  place = Place { file: mark.at.file, line }
  Standing { place, now: line, fit: @verdicts.get(place) else :pending }
}

fn Session.wanted_places(self) -> Set<Place> {
  Set.of(@marks.filter_map(mark => @standing(mark).place))
}

// A game that has yet to say `ready`, and the scripts that it has sent.
data Loader { client: ClientId, can_jump: Bool, scripts: Map<Text, List<Text>> = Map() }

// A jump that the game has yet to be sent. A later one has a higher `turn`.
data Leap { to: Place, turn: Int }

// A question that's waiting for its answer. No two in a session have the same `topic`.
data Asked { tool: ClientId, id: Int, topic: Text }

data Session {
  relay: Relay = Relay.new(),
  wire: Wire,
  rng: random.Rng,
  last_client: ClientId = 0,
  last_topic: Int = 0,
  last_turn: Int = 0,
  game: FakeGame? = none,
  loader: Loader? = none,
  dismissed_games: Int = 0,
  garbled_games: Int = 0,  // Those that were dismissed for a bad line, and not for being slow.
  dismissed_holders: Int = 0,
  moved_hits: Int = 0,  // Those of a mark that isn't on its own line.
  moved_refusals: Int = 0,
  waiting_jumps: Int = 0,
  rival_jumps: Int = 0,  // Those that were sent while another tool was waiting to step or jump.

  // The model.
  tools: List<ClientId> = [],
  marks: List<Mark> = [],
  holders: Set<ClientId> = Set(),
  next_holders: Set<ClientId> = Set(),
  leaps: Map<ClientId, Leap> = Map(),
  is_stop_shown: Bool = false,
  last_stop: Int = 0,
  unanswered: List<Asked> = [],
  scripts: Map<Text, List<Text>> = Map(),
  ordered: Set<Place> = Set(),        // Where this run has been told to stop.
  verdicts: Map<Place, Fit> = Map(),  // What it has said of those places.

  // How each mark stood after the last event, by its tool and its `at`.
  told: Map<(ClientId, Place), Standing> = Map(),
}

// Hands out the relay's letters, checks each against the model, and returns the tools' notices.
fn Session.deliver(edit self) -> List<(ClientId, Notice)> {
  var notices = List<(ClientId, Notice)>(), orders = List<Order>()
  for letter in @relay.take_letters() {
    @wire.expect_letter(letter)
    match letter {
      :to_game(client, order) => {
        @deliver_order(client, order)
        orders.push(order)
      }
      :to_tool(tool, notice) => {
        @deliver_notice(tool, notice)
        notices.push((tool, notice))
      }
      :dismiss(client, _) => {
        expect @game?.client != client and @loader?.client != client and not @tools.has(client)
      }
    }
  }

  expect orders.filter(order => order is :set(_) | :clear(_)) == @take_due_orders()
  expect notices.filter(((_, notice)) => notice is :installed(_) | :unfit(_)) == @take_due_notices()
  notices
}

fn Session.take_due_orders(edit self) -> List<Order> {
  if @game is none { return [] }
  wanted = @wanted_places()
  var orders = List<Order>()
  for at in wanted.difference(@ordered).keys().sorted() { orders.push(:set(At { at })) }
  for at in @ordered.difference(wanted).keys().sorted() { orders.push(:clear(At { at })) }
  @verdicts.retain((place, _) => wanted.has(place))
  @ordered = wanted
  orders
}

fn Session.take_due_notices(edit self) -> List<(ClientId, Notice)> {
  var notices = List<(ClientId, Notice)>()
  for mark in @marks.sorted_by(mark => (mark.tool, mark.at)) {
    standing = @standing(mark)
    if @told.put((mark.tool, mark.at), standing) == standing { continue }
    (at, now) = (mark.at, standing.now)
    match standing.fit {
      :pending => {}
      :installed => notices.push((mark.tool, :installed(Fitted { at, now })))
      :unfit(reason) => notices.push((mark.tool, :unfit(Misfit { at, now, reason })))
    }
  }

  notices
}

fn Session.deliver_order(edit self, client: ClientId, order: Order) {
  if order is :resume | :step | :jump(_) {
    expect @holders.is_empty()
    if @leaps.values().max_by(leap => leap.turn) is some(latest) {
      expect order == :jump(At { at: latest.to })
      if @next_holders.size > 1 { @rival_jumps += 1 }
    } else {
      expect order == if @next_holders.is_empty() { :resume } else { :step }
    }

    @leaps = Map()
    @is_stop_shown = false
  }

  edit game = @game else panic("an order for no game")
  expect game.client == client
  game.unread.push_back(order)
}

fn Session.deliver_notice(edit self, tool: ClientId, notice: Notice) {
  expect @tools.has(tool)
  match notice {
    :holders(holders) => expect Set.of(holders.tools.map(each => each.tool)) == @holders
    :stopped(stopped) => expect stopped.stop == @last_stop
    :answer(answer) => {
      asked = @take_question(answer) else panic("an answer to no question")
      expect asked.tool == tool and asked.id == answer.id
    }
    else => {}
  }
}

fn Session.take_question(edit self, answer: Parcel) -> Asked? {
  index = try @unanswered.find_where(asked => answer.body.text() == "[{asked.topic}]")
  @unanswered.remove(index)
}

// Picks out the notices that reply to a request.
fn replies(notices: [(ClientId, Notice)]) -> List<(ClientId, Notice)> {
  notices.filter(((_, notice)) => notice is :ok(_) | :error(_) | :answer(_) | :breakpoints(_))
}

// There are few ids, so that they collide with each other and with the relay's own numbers.
fn Session.pick_id(edit self) -> Int { @rng.below(8) - 1 }

// Returns the replies that anyone gets.
fn Session.send(
  edit self,
  tool: ClientId,
  id: Int,
  take command: Command,
) -> List<(ClientId, Notice)> {
  request = Request { id, command: Flat(command) }
  @relay.handle_request(tool, request)
  @wire.send(tool, json.encode(request))
  replies(@deliver())
}

// Sends a request whose only reply has to be this refusal, or else `ok`.
fn Session.request(edit self, tool: ClientId, take command: Command, refusal: Refusal? = none) {
  id = @pick_id()
  reply: Notice = if refusal is some(reason) {
    :error(Rejection { id, reason })
  } else {
    :ok(Done { id })
  }

  expect @send(tool, id, command) == [(tool, reply)]
}

fn Session.join(edit self, hello: Hello) {
  @relay.join(@last_client, hello)
  @wire.connect(@last_client, hello)
}

fn Session.leave(edit self, client: ClientId) {
  @relay.leave(client)
  @wire.leave(client)
}

fn Session.is_game_busy(self) -> Bool { @game is some(game) and @wire.is_busy(game.client) }

// The hub refuses this request by itself, so the relay never sees it.
fn Session.request_while_busy(edit self, tool: ClientId, take command: Command) {
  id = @pick_id()
  @wire.send(tool, json.encode(Request { id, command: Flat(command) }))
  @wire.expect_letter(:to_tool(tool, :error(Rejection { id, reason: :game_busy })))
}

fn Session.unmark(edit self, tool: ClientId, at: Place) {
  @marks.retain(mark => mark.tool != tool or mark.at != at)
  @told.swap_remove((tool, at))
}

fn Session.let_go(edit self, tool: ClientId) {
  @holders.swap_remove(tool)
  @next_holders.swap_remove(tool)
  @leaps.swap_remove(tool)
}

fn Session.tool_sets(edit self, tool: ClientId, at: Place) {
  if @is_game_busy() { return @request_while_busy(tool, :set(Wanted { at })) }
  if @rng.below(10) == 0 {
    // Any breakpoint that the tool has there stays as it was.
    [(replied_to, :error(rejection))] = @send(tool, 9, :set(Wanted { at, when: "gold >" }))
      else panic("a malformed condition wasn't refused")
    expect replied_to == tool and rejection.id == 9 and rejection.reason == :bad_condition
    return
  }

  text: LineText? = if @rng.below(3) > 0 { pick_text(edit @rng) } else { none }
  var mark = Mark {
    tool,
    at,
    text,
    alternatives: [],
    skip: @rng.below(2),
    interval: 1 + @rng.below(2),
  }

  for _ in 0..@rng.below(3) {
    var clauses = List<Clause>()
    for _ in 0..=@rng.below(2) { clauses.push(pick_clause(edit @rng)) }
    mark.alternatives.push(clauses)
  }

  wanted = Wanted { at, text, when: mark.when(), skip: mark.skip, interval: mark.interval }
  if @marks.first_where(other => other.tool == tool and other.at == at) is some(earlier)
      and @standing(earlier).place is some(place)
      and place != at
      and earlier.text?.trim() != text?.trim() {
    @moved_refusals += 1
    return @request(tool, :set(wanted), :moved)
  }

  @unmark(tool, at)
  @marks.push(mark)
  @request(tool, :set(wanted))
}

fn Session.tool_clears(edit self, tool: ClientId, at: Place) {
  is_set = @marks.any(mark => mark.tool == tool and mark.at == at)
  @unmark(tool, at)
  @request(tool, :clear(At { at }), if is_set { none } else { :no_breakpoint })
}

fn Session.tool_lists(edit self, tool: ClientId) {
  id = @pick_id()
  [(replied_to, :breakpoints(listing))] = @send(tool, id, :list) else panic("there's no list")
  expect replied_to == tool and listing.id == id
  marks = @marks.filter(mark => mark.tool == tool).sorted_by(mark => mark.at)
  expect listing.breakpoints.map(each => (each.at, each.when, each.skip, each.interval, each.hits))
    == marks.map(mark => (mark.at, mark.when(), mark.skip, mark.interval, mark.hits))
  for index, listed in listing.breakpoints {
    standing = @standing(marks[index])
    expect listed.text == marks[index].text and listed.now == standing.now
    expect listed.state == standing.fit.state() and listed.reason == standing.fit.reason()
  }
}

// It may name the latest stop, whether or not the game is still there, or the one before or after.
fn Session.pick_stop(edit self) -> Int? {
  match @rng.below(6) {
    0..=2 => none
    3 | 4 => @last_stop
    else => @last_stop - 1 + 2 * @rng.below(2)
  }
}

fn Session.tool_lets_go(edit self, tool: ClientId, wants_step: Bool) {
  stop = @pick_stop()
  command: Command = if wants_step { :step(LetGo { stop }) } else { :resume(LetGo { stop }) }
  if wants_step and not @is_stop_shown { return @request(tool, command, :not_stopped) }
  if stop is not none and not (@is_stop_shown and stop == @last_stop) {
    return @request(tool, command, :stale_stop)
  }

  @let_go(tool)
  if wants_step { @next_holders.add(tool) }
  @request(tool, command)
}

fn Session.tool_jumps(edit self, tool: ClientId, at: Place) {
  stop = @pick_stop()
  command: Command = :jump(Jump { at, stop })
  if @game?.can_jump == false { return @request(tool, command, :unsupported) }
  if not @is_stop_shown { return @request(tool, command, :not_stopped) }
  if stop is not none and stop != @last_stop { return @request(tool, command, :stale_stop) }

  @let_go(tool)
  @next_holders.add(tool)
  @last_turn += 1
  @leaps[tool] = Leap { to: at, turn: @last_turn }
  if not @holders.is_empty() { @waiting_jumps += 1 }
  @request(tool, command)
}

fn Session.tool_asks(edit self, tool: ClientId) {
  @last_topic += 1

  // A long question may be more than the game's outbox can take.
  padding = if @rng.below(8) == 0 { @rng.below(2000) } else { 0 }
  topic = json.quote("{@last_topic}".pad_end(padding))
  command: Command = :ask(Question { body: raw(topic) })
  if @is_game_busy() { return @request_while_busy(tool, command) }
  if @game is none { return @request(tool, command, :no_game) }
  if @unanswered.count(asked => asked.tool == tool) == 32 {
    return @request(tool, command, :too_many)
  }

  id = @pick_id()
  @unanswered.push(Asked { tool, id, topic })
  expect @send(tool, id, command).is_empty()
}

fn Session.tool_leaves(edit self, tool: ClientId) {
  @tools.retain(other => other != tool)
  @marks.retain(mark => mark.tool != tool)
  @unanswered.retain(asked => asked.tool != tool)
  @let_go(tool)
  @leave(tool)
  _ = @deliver()
}

fn Session.tool_acts(edit self) {
  if @tools.size <= @rng.below(3) {
    @last_client += 1
    @tools.push(@last_client)
    @join(:tool(ToolHello { name: "ann" }))
    expect @deliver().any(((_, notice)) => notice is :stopped(_)) == @is_stop_shown
    return
  }

  tool = @tools[@rng.below(@tools.size)]
  at = pick_place(edit @rng)
  match @rng.below(26) {
    0 => @tool_leaves(tool)
    1..=6 => @tool_sets(tool, at)
    7 => @tool_clears(tool, at)
    8 => @tool_lists(tool)
    9 | 10 => @tool_asks(tool)
    11 => {
      @let_go(tool)
      if @game is not none { @holders.add(tool) }
      @request(tool, :pause, if @game is none { :no_game } else { none })
    }
    12 | 13 => @tool_lets_go(tool, wants_step: true)
    14..=17 => @tool_jumps(tool, at)
    18..=21 if not @next_holders.is_empty() => @tool_jumps(tool, at)  // So that they often meet.
    else => @tool_lets_go(tool, wants_step: false)
  }
}

// Returns each tool with a breakpoint that stops the game here. For the lowest of those, it gives
// the count of hits, whether the condition can't be evaluated, and the `at` if there's a text.
fn Session.count_hits(
  edit self,
  place: Place,
  scene: Scene?,
) -> Map<ClientId, (Int, Bool, Place?)> {
  var due = Map<ClientId, (Int, Bool, Place?)>()
  @marks.sort_by(mark => -mark.at.line)
  for index in 0..@marks.size {
    if @standing(@marks[index]).place != place { continue }
    edit mark = @marks[index]
    at = mark.text.map(_ => mark.at)
    is_met = mark.is_met(scene)
    if is_met is none { due[mark.tool] = (mark.hits, true, at) }
    if is_met != true { continue }
    mark.hits += 1
    if mark.at != place { @moved_hits += 1 }
    var next_stop = mark.skip + mark.interval
    while next_stop < mark.hits { next_stop += mark.interval }
    if next_stop == mark.hits { due[mark.tool] = (mark.hits, false, at) }
  }

  due
}

fn Session.relay_reads_report(edit self) {
  edit game = @game else return
  report = game.unsent.pop_front() else return
  client = game.client
  match (report, @rng.below(40)) {
    (:answer(answer), 0..=9) => @read_bad_answer(client, answer)
    (:stopped(_), 0 | 1) => @read_stray_line(client)  // The stop is garbled beyond recognition.
    (:stopped(stop), 2..=7) => @read_bad_stop(client, Stop { ..stop, variables: none })
    else => {
      match report {
        :installed(At { at }) if @ordered.has(at) => @verdicts[at] = :installed
        :unfit(Unfit { at, reason }) if @ordered.has(at) => @verdicts[at] = :unfit(reason)
        :source(script) => @scripts[script.file] = script.lines
        else => {}
      }

      @relay.handle_report(report)
      @wire.send(client, json.encode(report))
      if report is :stopped(stop) { @check_stop(stop) } else { _ = @deliver() }
    }
  }
}

// The relay is given the head, and the hub has to find it. Returns whether the game stays.
fn Session.read_bad_line(edit self, game: ClientId, line: [u8], head: Head?) -> Bool {
  @wire.send(game, line)
  @relay.handle_bad_line(BadLine { flaw: flaw_of(line), head }) catch goodbye {
    @wire.expect_letter(:dismiss(game, goodbye))
    @garbled_games += 1
    return false
  }

  true
}

fn flaw_of(line: [u8]) -> Flaw {
  _ = messages.parse_report(line) catch e { return :bad_message(e.public_message()) }
  panic("the line is good")
}

fn Session.read_bad_answer(edit self, game: ClientId, answer: Parcel) {
  line = bad_lines.write("\{\"type\":\"answer\",\"id\":{answer.id}}", "body", :nan, @rng.next())
  expect @read_bad_line(game, line, :answer(answer.id))
  if @take_question(answer) is some(asked) {
    rejection = Rejection { id: asked.id, reason: :bad_answer, detail: flaw_of(line).detail() }
    expect @deliver() == [(asked.tool, Notice.error(rejection))]
  } else {
    expect @deliver().is_empty()  // The tool that asked has left.
  }
}

fn Session.read_bad_stop(edit self, game: ClientId, stop: Stop) {
  line = bad_lines.write(json.encode(Report.stopped(stop)), "variables", :nan, @rng.next())
  expect @read_bad_line(game, line, :stopped(stop))
  @check_stop(stop)
}

fn Session.read_stray_line(edit self, game: ClientId) {
  expect @read_bad_line(game, "autosave done", none) == @is_stop_shown
  expect @deliver().is_empty()
}

// The relay has just read this stop.
fn Session.check_stop(edit self, stop: Stop) {
  var due = Map<ClientId, (Int, Bool, Place?)>()
  if stop.cause == :breakpoint and stop.at is some(at) {
    due = @count_hits(at, stop.variables.map(sent => json.decode<Scene>(sent.text())))
  }

  @holders.extend(due.keys() + @next_holders.keys())
  @next_holders = Set()
  @leaps = Map()
  @is_stop_shown = not @holders.is_empty()
  if @is_stop_shown { @last_stop += 1 }

  notices = @deliver()
  if not @is_stop_shown { expect notices.is_empty() }
  var shown = List<ClientId>()
  for (tool, notice) in notices {
    :stopped(stopped) = notice else continue
    expect stopped.details.value == stop
    expect stopped.hit.map(hit => (hit.hits, hit.problem is not none, hit.at)) == due.get(tool)
    shown.push(tool)
  }

  if @is_stop_shown { expect shown == @tools }
}

// The game leaves, or another replaces it.
fn Session.end_run(edit self, restarts: Bool) {
  old_client = @game?.client else @loader?.client
  @game = none
  @loader = none
  @holders = Set()
  @next_holders = Set()
  @leaps = Map()
  @is_stop_shown = false
  @scripts = Map()
  @ordered = Set()
  @verdicts = Map()
  if restarts {
    @last_client += 1
    sources = @rng.below(2) == 0
    can_jump = @rng.below(4) > 0
    if sources {
      @loader = Loader { client: @last_client, can_jump }
    } else {
      @start_run(@last_client, can_jump)
    }

    @join(:game(GameHello { name: "Lantern", replace: true, sources, jumps: can_jump }))
  } else if old_client is some(client) {
    @leave(client)
  }

  refused = replies(@deliver())
  expect refused.size == @unanswered.size
  for asked in @unanswered {
    refusal = (asked.tool, Notice.error(Rejection { id: asked.id, reason: :no_game }))
    expect refused.count(reply => reply == refusal)
      == @unanswered.count(other => other.tool == asked.tool and other.id == asked.id)
  }

  @unanswered = []
  if @game is some(game) { expect game.unread.last() == :resume }
}

fn Session.start_run(edit self, client: ClientId, can_jump: Bool) {
  @game = FakeGame { client, missing: pick_place(edit @rng), can_jump }
  for edit mark in @marks { mark.hits = 0 }
}

// The game reloads a script, or one that's loading sends its next line.
fn Session.game_loads(edit self) {
  script = pick_script(edit @rng)
  if edit @game is some(game) { return game.unsent.push_back(:source(script)) }
  var loader = @loader.take() else return
  report: LoadingReport = if @rng.below(3) == 0 { :ready } else { :source(script) }
  @relay.handle_loading_report(report)
  @wire.send(loader.client, json.encode(report))
  if report is :ready {
    @scripts = loader.scripts
    @start_run(loader.client, loader.can_jump)
    _ = @deliver()
    expect @game?.unread.last() == :resume
  } else {
    loader.scripts[script.file] = script.lines
    @loader = loader
    expect @deliver().is_empty()
  }
}

// The hub has already taken each dismissed client out of its own relay, in the middle of the event.
// For everyone else, that has to be the same as if the client had left just after it.
fn Session.finish_event(edit self) {
  while @wire.next_dismissed() is some(client) {
    if @game?.client == client {
      @dismissed_games += 1
      @end_run(restarts: false)
    } else if @tools.has(client) {
      if @holders.has(client) { @dismissed_holders += 1 }
      @tool_leaves(client)
    }
  }

  @wire.let_clients_read()
}

// Lets every message arrive, and checks that the game and the tools have ended up in agreement.
fn Session.settle(edit self) {
  while @game is some(game) and not game.is_idle() {
    if edit @game is some(running) {
      running.read_order()
      running.answer(0)
      if running.must_stop is not none { running.run_line(pick_place(edit @rng), none) }
    }

    @relay_reads_report()
    @finish_event()
  }

  game = @game else return
  expect game.is_stopped == not @holders.is_empty()
  expect game.installed == @wanted_places().filter(place => place != game.missing)
  for mark in @marks {
    standing = @told[(mark.tool, mark.at)]
    expect standing.fit != :pending
    expect (standing.fit == :installed) == (standing.place is some(place) and place != game.missing)
  }

  expect @unanswered.is_empty()
}

fn play(seed: u64) -> Session {
  var rng = random.new(seed)
  outbox_limit = if rng.below(3) == 0 { 1 << 20 } else { 300 + rng.below(1500) }
  var session = Session { wire: Wire(outbox_limit), rng }
  for _ in 0..1000 {
    at = pick_place(edit session.rng)
    scene = pick_scene(edit session.rng)
    pick = session.rng.below(60)
    match session.rng.below(120) {
      0 => session.end_run(restarts: false)
      1..=3 => session.end_run(restarts: true)
      4..=7 => session.settle()
      8..=39 => session.tool_acts()
      40..=59 if session.loader is not none => session.game_loads()
      40..=59 => session.relay_reads_report()
      60..=79 => if edit session.game is some(game) { game.read_order() }
      80..=82 => if edit session.game is some(game) { game.answer(pick) }
      83 | 84 => session.wire.toggle_stall(pick)
      85 if session.is_stop_shown => if session.game?.client is some(game) {
        session.read_stray_line(game)
      }
      100..=109 => session.game_loads()
      110..=119 => if edit session.game is some(game) { game.run_to_breakpoint(pick, scene) }
      else => if edit session.game is some(game) { game.run_line(at, scene) }
    }

    session.finish_event()
  }

  session.settle()
  session
}

test "random sessions keep to the rules" (seed: u64) { _ = play(seed) }

test "the random sessions do dismiss games and holders, reach breakpoints that have moved, and jump" {
  sessions = List.filled_by(100, seed => play(u64(seed)))
  expect sessions.sum(session => session.dismissed_games - session.garbled_games) >= 25
  expect sessions.sum(session => session.garbled_games) >= 25
  expect sessions.sum(session => session.dismissed_holders) >= 25
  expect sessions.sum(session => session.moved_hits) >= 50
  expect sessions.sum(session => session.moved_refusals) >= 10
  expect sessions.sum(session => session.waiting_jumps) >= 50
  expect sessions.sum(session => session.rival_jumps) >= 25
}
