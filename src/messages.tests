// Any JSON value. It has few names, so that they're often repeated.
type Payload = null | number(Int) | text(Text) | list(List<Payload>) | object(List<Member>)
data Member { name: MemberName, value: Payload }
type MemberName = id | body | gold

fn Payload.json(self) -> Text {
  match self {
    :null => "null"
    :number(number) => "{number}"
    :text(text) => json.quote(text)
    :list(items) => "[{items.map(item => item.json()).join(",")}]"
    :object(members) => {
      "\{{members.map(member => "\"{member.name.name}\":{member.value.json()}").join(",")}}"
    }
  }
}

test "any JSON gets through as a question, an answer or a stop's variables" (payload: Payload) {
  question = `{"type":"ask","id":1,"body":` + payload.json() + "}"
  expect json.encode(parse_request(question)) == question

  start = each(`{"type":"answer","id":1,"body":`, `{"type":"stopped","cause":"step","variables":`)
  report = start + payload.json() + "}"
  expect json.encode(parse_report(report)) == report
}

test "whatever a body holds, the message around it is read strictly" (payload: Payload) {
  members = each(`"id":1,"bodie":1`, `"id":1,"id":1`, `"id":1,"body":1`, `"id":1.0`)
    + `,"body":`
    + payload.json()
  expect parse_request(`{"type":"ask",` + members + "}") fails Rejection {
    reason: :bad_message,
    ..,
  }

  expect parse_report(`{"type":"answer",` + members + "}") fails json.Error { .. }

  place = each(`{"file":"a","line":1,"column":1}`, `{"file":"a","line":1,"line":1}`)
  stop = `{"type":"stopped","cause":"step","at":` + place + `,"variables":` + payload.json() + "}"
  expect parse_report(stop) fails json.Error { .. }
}

test "whatever a body holds, a refusal has the request's id" (payload: Payload) {
  expect parse_request(`{"id":7,"type":"aks","body":` + payload.json() + "}") fails Rejection {
    id: 7,
    ..,
  }
}

test "a body has to be UTF-8, and within the limit on nesting" {
  start = `{"type":"answer","id":1,"body":{"a":1,` + each(`"a":`, `"b":`)
  expect parse_report(concat([start, "\"", [u8(0xff)], "\"}}"])) fails json.Error { .. }
  expect parse_report(start + "[".repeat(10_100) + "]".repeat(10_100) + "}}") fails json.Error {
    ..,
  }

  _ = parse_report(start + "[".repeat(9_900) + "]".repeat(9_900) + "}}")
}
