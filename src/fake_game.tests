// A game for the random sessions. It keeps to PROTOCOL.md, and its messages are delayed in both
// directions.
import json
import random
import ./messages { Cause, ClientId, Order, Parcel, Place, Report, Script, Stop, Unfit }

// There are few places, so that tools often share one. Some differ only in the case of a letter.
pub fn pick_place(edit rng: random.Rng) -> Place {
  Place { file: ["inn.ink", "Inn.ink", "cave.lua"][rng.below(3)], line: 1 + rng.below(3) }
}

// There are few texts too, so that they're often repeated or missing.
pub fn pick_text(edit rng: random.Rng) -> Text {
  ["Hello.", " Hello.\r", "Bye.", "\tBye."][rng.below(4)]
}

pub fn pick_script(edit rng: random.Rng) -> Script {
  var script = Script { file: pick_place(edit rng).file, lines: [] }
  for _ in 0..[0, 1, 2, 2, 3, 3][rng.below(6)] { script.lines.push(pick_text(edit rng)) }
  script
}

pub fn raw(text: Str) -> json.RawJson { json.RawJson.read_json(text) else panic("it isn't JSON") }

// The variables that come with a stop.
pub data Scene is json.Json { gold: Int, has_key: Bool, npc: Npc }
pub data Npc { name: Text }

pub const npc_names: List<Text> = ["Mira", "Otto"]

// Now and then, the game sends no variables.
pub fn pick_scene(edit rng: random.Rng) -> Scene? {
  if rng.below(12) == 0 { return none }
  Scene {
    gold: rng.below(4),
    has_key: rng.below(2) == 0,
    npc: Npc { name: npc_names[rng.below(2)] },
  }
}

pub data FakeGame {
  client: ClientId,
  missing: Place,
  can_jump: Bool,
  last_stop: Stop = Stop { cause: :pause },
  installed: Set<Place> = Set(),
  is_stopped: Bool = true,
  must_stop: Cause? = none,
  unread: Deque<Order> = Deque(),
  questions: List<Parcel> = [],
  unsent: Deque<Report> = Deque(),
}

pub fn FakeGame.read_order(edit self) {
  order = @unread.pop_front() else return
  match order {
    :set(wanted) if wanted.at == @missing => {
      @unsent.push_back(:unfit(Unfit { at: wanted.at, reason: "gone" }))
    }
    :set(wanted) => {
      @installed.add(wanted.at)
      @unsent.push_back(:installed(wanted))
    }
    :clear(unwanted) => _ = @installed.swap_remove(unwanted.at)
    :ask(question) => @questions.push(question)
    :pause => if not @is_stopped { @must_stop = :pause }
    :resume => @go(none)
    :step => @go(:step)
    :jump(target) => @jump(target.at)
    :error(_) => {}
  }
}

// Answers any one of the questions that it has read, by putting its body in brackets.
pub fn FakeGame.answer(edit self, pick: Size) {
  if @questions.is_empty() { return }
  question = @questions.remove(pick % @questions.size)
  @unsent.push_back(:answer(Parcel { id: question.id, body: raw("[{question.body.text()}]") }))
}

pub fn FakeGame.is_idle(self) -> Bool {
  @unread.is_empty() and @questions.is_empty() and @unsent.is_empty() and @must_stop is none
}

fn FakeGame.go(edit self, must_stop: Cause?) {
  expect @is_stopped
  @is_stopped = false
  @must_stop = must_stop
}

fn FakeGame.jump(edit self, place: Place) {
  expect @can_jump and @is_stopped
  at = if place == @missing { @last_stop.at } else { place }
  @stop(Stop { cause: :jump, at, variables: @last_stop.variables })
}

fn FakeGame.stop(edit self, stop: Stop) {
  @is_stopped = true
  @must_stop = none
  @last_stop = stop
  @unsent.push_back(:stopped(stop))
}

pub fn FakeGame.run_line(edit self, place: Place, scene: Scene?) {
  if @is_stopped { return }
  cause: Cause = if @installed.has(place) { :breakpoint } else { @must_stop else return }
  variables = scene.map(known => raw(json.encode(known)))
  @stop(Stop { cause, at: place, variables })
}

pub fn FakeGame.run_to_breakpoint(edit self, pick: Size, scene: Scene?) {
  if @installed.is_empty() { return }
  @run_line(@installed.key_at(pick % @installed.size), scene)
}
