// Writes the lines that the scenes send and expect, without using the relay's own types.
import json

// Here and below, `more` is JSON for any further members.
pub fn tool_hello(name: Str, more: Str = "") -> Text {
  "\{\"type\":\"tool\",\"name\":\"{name}\"{more}}"
}

pub fn game_hello(more: Str = "") -> Text { `{"type":"game","name":"Lantern"` + more + "}" }

pub const replacing = `,"replace":true`
pub const loading = `,"sources":true`
pub const jumping = `,"jumps":true`

// What the game sends.
pub const ready = `{"type":"ready"}`
pub const paused = `{"type":"stopped","cause":"pause"}`

// What a tool sends.
pub const hold = `{"id":1,"type":"pause"}`
pub const let_go = `{"id":1,"type":"resume"}`
pub const take_step = `{"id":1,"type":"step"}`
pub const list = `{"id":1,"type":"list"}`

// What the game is sent.
pub const pause = `{"type":"pause"}`
pub const resume = `{"type":"resume"}`
pub const step = `{"type":"step"}`

// What a tool is sent.
pub const ok = `{"type":"ok","id":1}`
pub const running = `{"type":"running"}`
pub const game_joined = `{"type":"game_joined","name":"Lantern"}`
pub const game_left = `{"type":"game_left"}`

// These build messages about a line of inn.ink.
pub fn place(line: Int) -> Text { `"at":{"file":"inn.ink","line":` + "{line}}" }

pub fn about(kind: Str, line: Int, more: Str = "") -> Text {
  "\{\"type\":\"{kind}\",{place(line)}{more}}"
}

pub fn request(kind: Str, line: Int, more: Str = "") -> Text { about(kind, line, `,"id":1` + more) }

// The game's report that it has reached a breakpoint.
pub fn reached(line: Int, more: Str = "") -> Text {
  about("stopped", line, `,"cause":"breakpoint"` + more)
}

// The game's report that a jump has ended on this line.
pub fn jumped(line: Int, more: Str = "") -> Text {
  about("stopped", line, `,"cause":"jump"` + more)
}

pub fn stopped(number: Int, cause: Str, line: Int, more: Str = "") -> Text {
  "\{\"type\":\"stopped\",\"stop\":{number},\"cause\":\"{cause}\",{place(line)}{more}}"
}

// `at` is the line that a breakpoint with a text was set at.
pub fn hit(hits: Int, problem: Str? = none, at: Int? = none) -> Text {
  var members = "\"hits\":{hits}"
  if problem is some(words) { members.add(",\"problem\":{json.quote(words)}") }
  if at is some(line) { members.add(",{place(line)}") }
  ",\"hit\":\{{members}}"
}

pub fn gold(coins: Int) -> Text { `,"variables":{"gold":` + "{coins}}" }

pub fn text(words: Str) -> Text { `,"text":` + json.quote(words) }

pub fn now(line: Int) -> Text { ",\"now\":{line}" }

pub fn reason(words: Str) -> Text { ",\"reason\":\"{words}\"" }

// These have the numbers that with_team's tools get.
pub const ann = `{"tool":2,"name":"ann"}`
pub const bo = `{"tool":3,"name":"bo"}`

pub fn holders(tools: [Str]) -> Text { `{"type":"holders","tools":[` + tools.join(",") + "]}" }

pub fn listing(entries: [Text], id: Int = 1) -> Text {
  "\{\"type\":\"breakpoints\",\"id\":{id},\"breakpoints\":[{entries.join(",")}]}"
}

// A listed breakpoint with no condition, `skip` or `interval`.
pub fn entry(line: Int, state: Str, more: Str = "", hits: Int = 0, now: Str = "") -> Text {
  "\{{place(line)}{now},\"state\":\"{state}\"{more},\"skip\":0,\"interval\":1,\"hits\":{hits}}"
}

pub fn answer_line(id: Int, body: [u8]) -> List<u8> {
  concat(["\{\"type\":\"answer\",\"id\":{id},\"body\":", body, "}"])
}

pub fn huge_string() -> Text { `"` + "x".repeat(2 << 20) + `"` }

// Three versions of inn.ink, and two of their lines.
pub const welcome = "Mira: Welcome."
pub const a_room = "Mira: A room?"
pub const v1: List<Text> = ["== inn ==", welcome, a_room, "-> END"]
pub const v2: List<Text> = ["== inn ==", "Rain falls.", "  Mira: Welcome.\r", a_room, "-> END"]
pub const v3: List<Text> = ["-> END", "Mira: Hello.", "-> END"]

pub fn source(lines: List<Text>, file: Str = "inn.ink") -> Text {
  "\{\"type\":\"source\",\"file\":\"{file}\",\"lines\":{json.encode(lines)}}"
}

pub fn error(why: Str, id: Int? = none, detail: Str? = none) -> Text {
  request_id: Text = if id is some(number) { ",\"id\":{number}" } else { "" }
  "\{\"type\":\"error\"{request_id}{reason(why)}{detail_member(detail)}}"
}

pub fn goodbye(why: Str, detail: Str? = none) -> Text {
  "\{\"type\":\"goodbye\"{reason(why)}{detail_member(detail)}}"
}

fn detail_member(detail: Str?) -> Text {
  if detail is some(words) { `,"detail":` + json.quote(words) } else { "" }
}

// Puts … in place of each `detail`, since its words are only for people.
pub fn brief(lines: [Text]) -> List<Text> {
  lines.map(line => {
    (start, detail) = line.cut_text(`,"detail":"`)
    if detail is none { line } else { start + detail_member("…") + "}" }
  })
}
