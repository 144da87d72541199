// Plays random sessions against the relay, with a game whose messages are delayed in both
// directions, and compares what everyone is told with a plain model of the rules.
import json
import random
import ./messages { Cause, ToolHello }

const line_count = 3

// One of the model's breakpoints. With `least_gold`, its condition is that there's that much gold.
data Mark { tool: ClientId, line: Int, least_gold: Int?, skip: Size, interval: Int, hits: Int = 0 }

// A question that's waiting for its answer. No two in a session have the same `topic`.
data Asked { tool: ClientId, id: Int, topic: Int }

// A game that keeps to PROTOCOL.md.
data FakeGame {
  client: ClientId,
  missing_line: Int,
  installed: Set<Int> = Set(),
  is_stopped: Bool = true,
  must_stop: Cause? = none,
  unread: Deque<Order> = Deque(),
  questions: List<Parcel> = [],
  unsent: Deque<(Report, Int)> = Deque(),  // Each is with the gold that the game had then.
}

data Session {
  relay: Relay = Relay.new(),
  rng: random.Rng,
  last_client: ClientId = 0,
  last_topic: Int = 0,
  game: FakeGame? = none,

  // The model.
  tools: List<ClientId> = [],
  marks: List<Mark> = [],
  holders: Set<ClientId> = Set(),
  steppers: Set<ClientId> = Set(),
  is_stop_shown: Bool = false,
  unanswered: List<Asked> = [],

  // What each tool was last told of each line in this run: whether it's installed.
  told: Map<(ClientId, Int), Bool> = Map(),
}

fn place(line: Int) -> Place { Place { file: "inn.ink", line } }

fn raw(text: Str) -> json.RawJson { json.RawJson.read_json(text) else panic("it isn't JSON") }

fn FakeGame.read_order(edit self) {
  order = @unread.pop_front() else return
  match order {
    :set(wanted) if wanted.at.line == @missing_line => {
      @unsent.push_back((:unfit(Unfit { at: wanted.at, reason: "gone" }), 0))
    }
    :set(wanted) => {
      @installed.add(wanted.at.line)
      @unsent.push_back((:installed(wanted), 0))
    }
    :clear(unwanted) => _ = @installed.swap_remove(unwanted.at.line)
    :ask(question) => @questions.push(question)
    :pause => if not @is_stopped { @must_stop = :pause }
    :resume => @go(none)
    :step => @go(:step)
  }
}

// Answers any one of the questions that it has read, by putting its body in brackets.
fn FakeGame.answer(edit self, pick: Size) {
  if @questions.is_empty() { return }
  question = @questions.remove(pick % @questions.size)
  @unsent.push_back((:answer(Parcel { id: question.id, body: raw("[{question.body.text()}]") }), 0))
}

fn FakeGame.is_idle(self) -> Bool {
  @unread.is_empty() and @questions.is_empty() and @unsent.is_empty() and @must_stop is none
}

fn FakeGame.go(edit self, must_stop: Cause?) {
  expect @is_stopped
  @is_stopped = false
  @must_stop = must_stop
}

fn FakeGame.run_line(edit self, line: Int, gold: Int) {
  if @is_stopped { return }
  cause: Cause = if @installed.has(line) { :breakpoint } else { @must_stop else return }
  @is_stopped = true
  @must_stop = none
  stop = Stop { cause, at: place(line), variables: raw("\{\"gold\":{gold}}") }
  @unsent.push_back((:stopped(stop), gold))
}

// Hands out the relay's letters, checks each against the model, and returns the tools' notices.
fn Session.deliver(edit self) -> List<(ClientId, Notice)> {
  var notices = List<(ClientId, Notice)>()
  for letter in @relay.take_letters() {
    match letter {
      :to_game(client, order) => @deliver_order(client, order)
      :to_tool(tool, notice) => {
        @deliver_notice(tool, notice)
        notices.push((tool, notice))
      }
      :dismiss(client, _) => expect @game?.client != client and not @tools.has(client)
    }
  }

  notices
}

fn Session.deliver_order(edit self, client: ClientId, order: Order) {
  if order is :clear(unwanted) { expect @marks.all(mark => mark.line != unwanted.at.line) }
  if order is :resume | :step {
    expect @holders.is_empty()
    expect (order is :step) == not @steppers.is_empty()
    @is_stop_shown = false
  }

  edit game = @game else panic("an order for no game")
  expect game.client == client
  game.unread.push_back(order)
}

fn Session.deliver_notice(edit self, tool: ClientId, notice: Notice) {
  expect @tools.has(tool)
  match notice {
    :holders(holders) => expect Set.of(holders.tools.map(each => each.tool)) == @holders
    :installed(installed) => @told[(tool, installed.at.line)] = true
    :unfit(unfit) => @told[(tool, unfit.at.line)] = false
    :answer(answer) => {
      index = @unanswered.find_where(asked => answer.body.text() == "[{asked.topic}]")
        else panic("an answer to no question")
      asked = @unanswered.remove(index)
      expect asked.tool == tool and asked.id == answer.id
    }
    else => {}
  }
}

// Picks out the notices that reply to a request.
fn replies(notices: [(ClientId, Notice)]) -> List<(ClientId, Notice)> {
  notices.filter(((_, notice)) => notice is :ok(_) | :error(_) | :answer(_) | :breakpoints(_))
}

// There are few ids, so that they collide with each other and with the relay's own numbers.
fn Session.pick_id(edit self) -> Int { @rng.below(8) - 1 }

// Returns the replies that anyone gets.
fn Session.send(
  edit self,
  tool: ClientId,
  id: Int,
  take command: Command,
) -> List<(ClientId, Notice)> {
  @relay.handle_request(tool, Request { id, command: Flat(command) })
  replies(@deliver())
}

// Sends a request whose only reply has to be this refusal, or else `ok`.
fn Session.request(edit self, tool: ClientId, take command: Command, refusal: Refusal? = none) {
  id = @pick_id()
  reply: Notice = if refusal is some(reason) {
    :error(Rejection { id, reason })
  } else {
    :ok(Done { id })
  }

  expect @send(tool, id, command) == [(tool, reply)]
}

fn Session.unmark(edit self, tool: ClientId, line: Int) {
  @marks.retain(mark => mark.tool != tool or mark.line != line)
  @told.swap_remove((tool, line))
}

fn Session.let_go(edit self, tool: ClientId) {
  @holders.swap_remove(tool)
  @steppers.swap_remove(tool)
}

fn Session.tool_sets(edit self, tool: ClientId, line: Int) {
  least_gold: Int? = if @rng.below(2) == 0 { none } else { @rng.below(4) }
  mark = Mark { tool, line, least_gold, skip: @rng.below(2), interval: 1 + @rng.below(2) }
  @unmark(tool, line)
  @marks.push(mark)
  when = least_gold.map(gold => "gold >= {gold}")
  @request(tool, :set(Wanted { at: place(line), when, skip: mark.skip, interval: mark.interval }))
}

fn Session.tool_clears(edit self, tool: ClientId, line: Int) {
  is_set = @marks.any(mark => mark.tool == tool and mark.line == line)
  @unmark(tool, line)
  @request(tool, :clear(At { at: place(line) }), if is_set { none } else { :no_breakpoint })
}

fn Session.tool_asks(edit self, tool: ClientId) {
  @last_topic += 1
  command: Command = :ask(Question { body: raw("{@last_topic}") })
  if @game is none { return @request(tool, command, :no_game) }
  if @unanswered.count(asked => asked.tool == tool) == 32 {
    return @request(tool, command, :too_many)
  }

  id = @pick_id()
  @unanswered.push(Asked { tool, id, topic: @last_topic })
  expect @send(tool, id, command).is_empty()
}

fn Session.tool_leaves(edit self, tool: ClientId) {
  @tools.retain(other => other != tool)
  @marks.retain(mark => mark.tool != tool)
  @unanswered.retain(asked => asked.tool != tool)
  @let_go(tool)
  @relay.leave(tool)
  _ = @deliver()
}

fn Session.tool_acts(edit self) {
  if @tools.size <= @rng.below(3) {
    @last_client += 1
    @tools.push(@last_client)
    @relay.join(@last_client, :tool(ToolHello { name: "ann" }))
    expect @deliver().any(((_, notice)) => notice is :stopped(_)) == @is_stop_shown
    return
  }

  tool = @tools[@rng.below(@tools.size)]
  line = 1 + @rng.below(line_count)
  match @rng.below(17) {
    0 => @tool_leaves(tool)
    1..=3 => @tool_sets(tool, line)
    4 => @tool_clears(tool, line)
    5 | 6 => @tool_asks(tool)
    7 => {
      @let_go(tool)
      if @game is not none { @holders.add(tool) }
      @request(tool, :pause, if @game is none { :no_game } else { none })
    }
    8 | 9 => {
      if @is_stop_shown {
        @let_go(tool)
        @steppers.add(tool)
      }

      @request(tool, :step(Release {}), if @is_stop_shown { none } else { :not_stopped })
    }
    else => {
      @let_go(tool)
      @request(tool, :resume(Release {}))
    }
  }
}

// Returns each tool whose breakpoint stops the game here, with its count of hits.
fn Session.count_hits(edit self, line: Int, gold: Int) -> Map<ClientId, Int> {
  var due = Map<ClientId, Int>()
  for edit mark in @marks {
    if mark.line != line or (mark.least_gold is some(least) and gold < least) { continue }
    mark.hits += 1
    var next_stop = mark.skip + mark.interval
    while next_stop < mark.hits { next_stop += mark.interval }
    if next_stop == mark.hits { due[mark.tool] = mark.hits }
  }

  due
}

fn Session.relay_reads_report(edit self) {
  edit game = @game else return
  (report, gold) = game.unsent.pop_front() else return
  @relay.handle_report(report)
  :stopped(stop) = report else {
    _ = @deliver()
    return
  }

  var due = Map<ClientId, Int>()
  if stop.cause == :breakpoint and stop.at is some(at) { due = @count_hits(at.line, gold) }
  @holders.extend(due.keys() + @steppers.keys())
  @steppers = Set()
  @is_stop_shown = not @holders.is_empty()

  notices = @deliver()
  if not @is_stop_shown { expect notices.is_empty() }
  var shown = List<ClientId>()
  for (tool, notice) in notices {
    :stopped(stopped) = notice else continue
    expect stopped.hit?.hits == due.get(tool)
    shown.push(tool)
  }

  if @is_stop_shown { expect shown == @tools }
}

// The game leaves, or another replaces it.
fn Session.end_run(edit self, restarts: Bool) {
  old_client = @game?.client
  @game = none
  @holders = Set()
  @steppers = Set()
  @is_stop_shown = false
  @told = Map()
  if restarts {
    @last_client += 1
    @game = FakeGame { client: @last_client, missing_line: @rng.below(line_count + 3) }
    for edit mark in @marks { mark.hits = 0 }
    @relay.join(@last_client, :game(GameHello { name: "Lantern", replace: true }))
  } else if old_client is some(client) {
    @relay.leave(client)
  }

  refused = replies(@deliver())
  expect refused.size == @unanswered.size
  for asked in @unanswered {
    refusal = (asked.tool, Notice.error(Rejection { id: asked.id, reason: :no_game }))
    expect refused.count(reply => reply == refusal)
      == @unanswered.count(other => other.tool == asked.tool and other.id == asked.id)
  }

  @unanswered = []
  if @game is some(game) {
    expect game.unread.last() == :resume
    expect @marks.all(mark => game.unread.any(order => order == :set(At { at: place(mark.line) })))
  }
}

// Lets every message arrive, and checks that the game and the tools have ended up in agreement.
fn Session.settle(edit self) {
  while @game is some(game) and not game.is_idle() {
    if edit @game is some(running) {
      running.read_order()
      running.answer(0)
      if running.must_stop is not none { running.run_line(1, 0) }
    }

    @relay_reads_report()
  }

  game = @game else return
  expect game.is_stopped == not @holders.is_empty()
  expect game.installed
    == Set.of(@marks.map(mark => mark.line).filter(line => line != game.missing_line))
  expect @marks.all(mark => @told.get((mark.tool, mark.line)) == (mark.line != game.missing_line))
  expect @unanswered.is_empty()
}

test "random sessions keep to the rules" (seed: u64) {
  var session = Session { rng: random.new(seed) }
  for _ in 0..300 {
    line = 1 + session.rng.below(line_count)
    gold = session.rng.below(4)
    pick = session.rng.below(60)
    match session.rng.below(100) {
      0 => session.end_run(restarts: false)
      1..=3 => session.end_run(restarts: true)
      4..=7 => session.settle()
      8..=39 => session.tool_acts()
      40..=59 => session.relay_reads_report()
      60..=79 => if edit session.game is some(game) { game.read_order() }
      80..=82 => if edit session.game is some(game) { game.answer(pick) }
      else => if edit session.game is some(game) { game.run_line(line, gold) }
    }
  }

  session.settle()
}
