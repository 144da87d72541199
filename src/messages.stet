// Everything that crosses the wire, as PROTOCOL.md describes it. Each message is a line of JSON.
import format { Flat }
import json { Json, RawJson }

pub const max_line_size = 1 << 20
const max_depth = 10_000

// The relay's number for a connection. No number is used twice.
pub type ClientId = Int

pub type Name = Text where 1 <= it.size <= 100

// A line of the game's source. The game decides what its files are called.
pub data Place { file: FileName, line: LineNumber }
pub Place is Ordered

pub type LineNumber = Int where it >= 1
pub type FileName = Text where 1 <= it.size <= 512 and it.bytes.all(byte => byte >= ' ')

// The words that a breakpoint stays with, as the tool gave them.
pub type LineText = Text
  where it.size <= 1000 and not trim_line(it).is_empty(),
    "must have at most 1,000 bytes, and not be blank"

const padding = ascii_set(" \t\r")

// The part of a text or a line that's compared.
pub fn trim_line(line: Str) -> Str { line.trim_chars(padding) }

// What the running game has said of a place.
pub type Fit = pending | installed | unfit(reason: Text)
pub type FitState = pending | installed | unfit

pub fn Fit.state(self) -> FitState {
  match self {
    :pending => :pending
    :installed => :installed
    :unfit(_) => :unfit
  }
}

pub fn Fit.reason(self) -> Text? {
  if self is :unfit(reason) { reason } else { none }
}

pub data At { at: Place }
pub data Unfit { at: Place, reason: Text }

// The first line of every connection.
pub type Hello = tool(ToolHello) | game(GameHello)
pub Hello is Json { tag = :member("type") }

pub data ToolHello { name: Name, token: Text? = none }

pub data GameHello {
  name: Name,
  token: Text? = none,
  replace: Bool = false,
  sources: Bool = false,
  jumps: Bool = false,
}

pub fn Hello.token(self) -> Text? {
  match self {
    :tool(tool) => tool.token
    :game(game) => game.token
  }
}

// What a tool sends after its hello. Each gets one reply, which has the same id.
pub data Request is Json { id: Int, command: Flat<Command> }

pub type Command =
  | ask(Question)
  | set(Wanted)
  | clear(At)
  | list
  | pause
  | resume(LetGo)
  | step(LetGo)
  | jump(Jump)

pub Command is Json { tag = :member("type") }

pub data Question { body: RawJson }

pub data Wanted {
  at: Place,
  text: LineText? = none,
  when: ConditionText? = none,
  skip: Size = 0,
  interval: Interval = 1,
}

pub type ConditionText = Text where it.size <= 1000
pub type Interval = Int where it >= 1

// With a stop's number, this lets go of that stop only, and not of one that came in the meantime.
pub data LetGo { stop: Int? = none }
pub data Jump { at: Place, stop: Int? = none }

// A question or an answer. The relay doesn't look inside the body.
pub data Parcel { id: Int, body: RawJson }

// What a game sends while it's loading.
pub type LoadingReport = source(Script) | ready
pub LoadingReport is Json { tag = :member("type") }

// What the game sends once it has joined.
pub type Report = answer(Parcel) | installed(At) | unfit(Unfit) | stopped(Stop) | source(Script)
pub Report is Json { tag = :member("type") }

// A file's source. `size` is the bytes of the line that it came in.
pub data Script { file: FileName, lines: List<Text>, size: Size = 0 }
pub Script is Json { skip size }

pub type Cause = breakpoint | pause | step | jump

pub data Stop { cause: Cause, at: Place? = none, variables: RawJson? = none }
  where cause != :breakpoint or at is not none, "a stop at a breakpoint needs `at`"

// A line from the game that can't be read as a Report, with its head if that's readable.
pub data BadLine { flaw: Flaw, head: Head? }
pub type Flaw = too_long | bad_message(detail: Text)
pub type Head = answer(number: Int) | stopped(StopHead)
pub type StopHead = Stop where it.variables is none

// What the game is told if it stays.
pub fn Flaw.error(self) -> Order {
  match self {
    :too_long => :error(Rejection { id: none, reason: :too_long })
    :bad_message(detail) => :error(Rejection { id: none, reason: :bad_message, detail })
  }
}

pub fn Flaw.goodbye(self) -> Goodbye {
  match self {
    :too_long => Goodbye { reason: :too_long }
    :bad_message(detail) => Goodbye { reason: :bad_message, detail }
  }
}

pub fn Flaw.detail(self) -> Text {
  match self {
    :too_long => "the game's line was too long"
    :bad_message(detail) => detail
  }
}

// What the relay sends to a tool.
pub type Notice =
  | welcome(Tool)
  | game_joined(GameName)
  | game_left
  | answer(Parcel)
  | ok(Done)
  | error(Rejection)
  | breakpoints(Listing)
  | installed(Fitted)
  | unfit(Misfit)
  | holders(Holders)
  | stopped(Stopped)
  | running

pub Notice is Json { tag = :member("type") }

pub data Tool { tool: ClientId, name: Text }
pub data GameName { name: Text }
pub data Fitted { at: Place, now: LineNumber? }
pub data Misfit { at: Place, now: LineNumber?, reason: Text }
pub data Holders { tools: List<Tool> }
pub data Stopped { stop: Int, details: Flat<Stop>, hit: Hit? = none }
pub data Hit { hits: Size, problem: Text? = none, at: Place? = none }
pub data Done { id: Int }
pub data Listing { id: Int, breakpoints: List<Listed> }

pub data Listed {
  at: Place,
  now: LineNumber?,
  state: FitState,
  reason: Text?,
  text: Text?,
  when: Text?,
  skip: Size,
  interval: Interval,
  hits: Size,
}

pub data Rejection { id: Int?, reason: Refusal, detail: Text? = none }

pub type Refusal =
  | bad_message
  | bad_condition
  | no_game
  | no_breakpoint
  | not_stopped
  | stale_stop
  | too_many
  | too_long
  | game_busy
  | bad_answer
  | unsupported
  | moved

// What the relay sends to the game.
pub type Order =
  | pause
  | resume
  | step
  | jump(At)
  | ask(Parcel)
  | set(At)
  | clear(At)
  | error(Rejection)

pub Order is Json { tag = :member("type") }

// The last line of a connection that the relay ends.
pub type Ending = goodbye(Goodbye)
pub Ending is Json { tag = :member("type") }

pub data Goodbye { reason: Farewell, detail: Text? = none }

pub type Farewell =
  | bad_message
  | too_long
  | bad_token
  | try_later
  | too_slow
  | full
  | game_running
  | replaced
  | shutting_down

pub fn line_of<T: Json>(message: T) -> Text { "{json.encode(message)}\n" }

pub fn Goodbye.line(self) -> Text { line_of(Ending.goodbye(self)) }

pub fn bad_message(error: json.Error) -> Goodbye {
  Goodbye { reason: :bad_message, detail: error.public_message() }
}

// Fails with the reply that the tool should get, which has the request's id if that can be read.
pub fn parse_request(line: [u8]) -> Request fails Rejection {
  decode<Request>(line) catch e {
    id = parse_leniently(line).at("id").as_int() catch _ { none }
    fail Rejection { id, reason: :bad_message, detail: e.public_message() }
  }
}

pub fn parse_report(line: [u8]) -> Report fails json.Error {
  var report = decode<Report>(line)
  if edit report is :source(script) { script.size = line.size }
  report
}

pub fn parse_loading_report(line: [u8]) -> LoadingReport fails json.Error {
  var report = json.decode_strict<LoadingReport>(line)
  if edit report is :source(script) { script.size = line.size }
  report
}

// Like `json.parse`, except that an object may repeat a name.
pub fn parse_leniently(text: [u8]) -> json.Doc fails json.Error {
  json.parse_with(text, json.Options { allow_duplicates: true, keep_deeper_raw: true })
}

// Like `json.decode_strict`, except that a body or a stop's variables may repeat a name, as they do
// when one local shadows another.
fn decode<T: Json + Owned>(line: [u8]) -> T fails json.Error {
  json.decode_strict<T>(line) catch e {
    if e.cause is not :duplicate_name { fail e }
    _ = json.decode_strict<T>(without_payload(line))
    json.decode<T>(line)
  }
}

// Returns the message with null in place of its body or its variables.
fn without_payload(line: [u8]) -> Text fails json.Error {
  message = json.parse_with(line, json.Options { allow_duplicates: true, max_depth })
  members = message.root().entries().map(member => {
    value = if member.name is "body" | "variables" { "null" } else { member.value.json() }
    "{json.quote(member.name)}:{value}"
  })

  "\{{members.join(",")}}"
}
