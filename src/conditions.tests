import ./messages { parse_leniently }

const inn =
  `{"gold":12,"luck":0.5,"met":true,"sword":null,"npc":{"name":"Mira \"M\"","año":3},"bag":[]}`

fn evaluate(source: Str, variables: Str = inn) -> Bool {
  document = parse_leniently(variables) catch _ { panic("the test's JSON is wrong") }
  parse(source).is_met(document)
}

expect evaluate("gold>=12") and not evaluate("gold > 12")
expect evaluate("gold == 12.0") and evaluate("luck < 1e0") and evaluate("-1 < luck")
expect evaluate(`npc.name == "Mira \"M\""`) and evaluate(`npc.name < "Z and or"`)
expect evaluate(`npc.name > "M"`) and not evaluate(`npc.name <= "M"`)
expect evaluate("npc.año < gold")
expect evaluate("met") and not evaluate("not met") and evaluate("met != false")
expect evaluate("sword == null") and evaluate("bag != null") and not evaluate("gold == null")
expect evaluate("not sword") and not evaluate("sword")
expect not parse("false").is_met(none)
expect not evaluate("id == 9007199254740993", `{"id":9007199254740992}`)

test "every operator agrees with the language's own" (a: Int, b: Int, is_tie: Bool) {
  right = if is_tie { a } else { b }
  answers =
    ["==", "!=", "<", "<=", ">", ">="].map(symbol => evaluate("a {symbol} {right}", "\{\"a\":{a}}"))
  expect answers == [a == right, a != right, a < right, a <= right, a > right, a >= right]
}

test "`and` binds tighter than `or`" {
  a = each(true, false)
  b = each(true, false)
  c = each(true, false)
  expect evaluate("{a} or {b} and not {c}") == (a or (b and not c))
  expect evaluate("{a} and {b} or {c}") == ((a and b) or c)
}

// Returns none if it can't be evaluated.
fn outcome(source: Str, variables: json.Doc?) -> Bool? {
  condition = parse(source)
  condition.is_met(variables) catch _ { none }
}

test "a check and its opposite never agree, whatever the values are" {
  values = ["null", "true", "false", "0", "1", `""`, `"a"`, "[]", `{}`]
  variables = json.parse("\{\"a\":{each(values)},\"b\":{each(values)}}")
  (check, opposite) =
    each(("a", "not a"), ("a == b", "a != b"), ("a < b", "a >= b"), ("a > b", "a <= b"))
  expect outcome(opposite, variables) == outcome(check, variables).map(is_met => not is_met)
}

test "a stop with no variables is judged like one whose variables are empty" {
  checks = ["true", "false", "not null", "1 > 2", `"a" < "b"`, "met", "gold > 1"]
  source = each(checks) + each(" and ", " or ") + each(checks)
  expect outcome(source, none) == outcome(source, json.parse(`{}`))
}

test "a check that isn't needed isn't evaluated" {
  expect not evaluate("sword != null and sword.edge > 2")
  expect evaluate("met or nonsense")
}

test "a condition that can't be evaluated says why" {
  expect evaluate("glod > 1") fails Problem { message: "there's no variable glod" }
  expect evaluate("gold.coins > 1") fails Problem { message: "there's no variable gold.coins" }
  expect evaluate(`gold == "12"`) fails Problem { message: "can't use == on a number and a string" }
  expect evaluate("gold < 1e99999999999999999999") fails Problem {
    message: "a number is too large",
  }

  expect evaluate("n > 0", `{"n":` + "1".repeat(1000) + "}")
  expect evaluate("n > 0", `{"n":` + "1".repeat(1001) + "}") fails Problem {
    message: "n has too many digits",
  }

  expect evaluate(each("gold", "met < true", "sword >= 1", "bag == bag")) fails Problem { .. }
  expect evaluate("met", each("[]", `{"met":true,"met":false}`)) fails Problem { .. }
  expect parse("met").is_met(none) fails NoVariables {}
}

type Variable = gold | luck | i

test "a repeated name is a problem only for a condition that reads it" (
  members: List<(Variable, Int)>,
  is_nested: Bool,
) {
  object = "\{{members.map(((variable, value)) => "\"{variable.name}\":{value}").join(",")}}"
  variables = if is_nested { `{"npc":` + object + "}" } else { object }
  source = if is_nested { "npc.gold > 0" } else { "gold > 0" }
  match members.filter(((variable, _)) => variable == :gold) {
    [(_, gold)] => expect evaluate(source, variables) == (gold > 0)
    else => expect evaluate(source, variables) fails Problem { .. }
  }
}

// Each is a member of the variables. Those that hold `a.b.c` in some way give it a value of its
// own.
table Member   | json: Str {
  whole        | `"a.b.c":1`
  nested       | `"a":{"b":{"c":2}}`
  nested_null  | `"a":{"b":{"c":null}}`
  twice_inside | `"a":{"b":{"c":3,"c":3}}`
  dotted_start | `"a.b":{"c":4}`
  dotted_end   | `"a":{"b.c":5}`
  whole_inside | `"a":{"a.b.c":6}`
  dead_end     | `"a":{"b":7}`
}

test "a dotted name is a path, or if that leads nowhere a whole name, and never anything else" {
  var members = List<Member>()
  for _ in 0..each(0..=3) { members.push(each(Member.all)) }
  variables = "\{{members.map(member => member.json).join(",")}}"
  starts = members.filter(member => member.json.starts_with(`"a":`))
  value: Str? = match starts {
    [:nested] => "2"
    [:nested_null] => "null"
    [:twice_inside] | [_, _, ..] => none
    else => if members.count(member => member == :whole) == 1 { "1" } else { none }
  }

  if value is some(known) {
    expect evaluate("a.b.c == {known}", variables)
  } else {
    expect evaluate("a.b.c != null", variables) fails Problem { .. }
  }
}

test "a malformed condition is refused" {
  source = each(
    "",
    " ",
    "gold = 1",
    "gold >",
    "a b",
    "a and",
    "or a",
    "a or or b",
    "not a == 1",
    "(a)",
    "a..b",
    "a-1 > 0",
    "1x > 0",
    "a < b < c",
    `a == "open`,
    `a == "\`,
    `a == "\q"`,
    `a == "\é"`,
  )
  expect parse(source) fails Problem { .. }
}

test "no text makes the parser or the evaluator panic" (noise: Text, picks: List<u8>) {
  pieces = [
    "gold",
    "npc",
    ".",
    " and ",
    " or ",
    "not ",
    "<",
    "==",
    "\"",
    "\\",
    "é",
    "1",
    "e",
    noise,
  ]
  _ = evaluate(picks.map(pick => pieces[Int(pick) % pieces.size]).join("")) catch _ { false }
}
