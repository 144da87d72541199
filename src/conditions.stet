// A breakpoint's condition, such as `gold >= 10 and npc.name == "Mira"`. The relay evaluates it on
// the variables that come with a stop, so one tool's condition can't have an effect on the game.
import json

// It's parsed again for each stop, since its checks can take 25 times the memory of its text.
pub type Condition { pub readonly source: Frozen<Text> }

// Why a condition can't be parsed or evaluated, in words for whoever wrote it.
pub data Problem { message: Text }

// A condition has to read a variable, and the stop has none.
pub data NoVariables {}

data Check { left: Operand, operator: Operator, right: Operand }
type Operand = variable(path: Text) | literal(Value)

// `compound` is a list or an object, which can only be compared with null.
type Value = null | bool(Bool) | number(json.Number) | text(Text) | compound

// An operator that begins with another has to come before it.
table Operator | symbol: Str | if_less: Bool | if_equal: Bool | if_greater: Bool {
  equal        | "=="        | false         | true           | false
  unequal      | "!="        | true          | false          | true
  at_most      | "<="        | true          | true           | false
  at_least     | ">="        | false         | true           | true
  less         | "<"         | true          | false          | false
  greater      | ">"         | false         | false          | true
}

type Token = operand(Operand) | operator(Operator) | and_word | or_word | not_word

// Every check reads its numbers anew, and nobody else is served meanwhile. No condition has room
// for a longer one than this.
const max_number_size = 1000

const word_bytes =
  ascii_set_where(c => c is 'a'..='z' | 'A'..='Z' | '0'..='9' | '_' | '$' | '.' | '-' | '+')

pub fn parse(source: Str) -> Condition fails Problem {
  _ = parse_alternatives(source)
  Condition { source: Frozen.of(source) }
}

// A condition is met if all the checks of any of these pass.
fn parse_alternatives(source: Str) -> List<List<Check>> fails Problem {
  var alternatives = List<List<Check>>()
  tokens = tokenize(source)
  for alternative in tokens.split_where(token => token is :or_word) {
    var checks = List<Check>()
    for check in alternative.split_where(token => token is :and_word) {
      checks.push(parse_check(check))
    }

    alternatives.push(checks)
  }

  alternatives
}

fn parse_check(tokens: [Token]) -> Check fails Problem {
  match tokens {
    [:operand(left), :operator(operator), :operand(right)] => Check { left, operator, right }
    [:operand(flag)] => Check { left: flag, operator: :equal, right: :literal(:bool(true)) }
    [:not_word, :operand(flag)] => Check {
      left: flag,
      operator: :unequal,
      right: :literal(:bool(true)),
    }
    else => fail Problem {
      message: "expected `a == b`, `flag` or `not flag`, joined by `and` or `or`",
    }
  }
}

fn tokenize(source: Str) -> List<Token> fails Problem {
  var tokens = List<Token>(), rest = source.trim_start()
  while not rest.is_empty() {
    (token, size) = first_token(rest)
    tokens.push(token)
    rest = rest[size..].trim_start()
  }

  tokens
}

// Returns the token that `text` begins with, and its size.
fn first_token(text: Str) -> (Token, Int) fails Problem {
  if Operator.all.first_where(operator => text.starts_with(operator.symbol)) is some(operator) {
    return (:operator(operator), operator.symbol.size)
  }

  if text.starts_with("\"") {
    size = string_size(text) else fail Problem { message: "a string isn't closed" }
    string = json.unquote(text[..size]) else fail Problem { message: "a string isn't valid JSON" }
    return (:operand(:literal(:text(string))), size)
  }

  size = text.bytes.find_where(byte => byte < 128 and not word_bytes.has(byte)) else text.size
  if size == 0 { fail Problem { message: "didn't expect `{text[..1]}`" } }
  (word_token(text[..size]), size)
}

fn string_size(text: Str) -> Int? {
  var at = 1
  while text.get(at) is some(byte) {
    if byte == '"' { return at + 1 }
    at += if byte == '\\' { 2 } else { 1 }
  }

  none
}

fn word_token(word: Str) -> Token fails Problem {
  match word {
    "and" => :and_word
    "or" => :or_word
    "not" => :not_word
    "null" => :operand(:literal(:null))
    "true" => :operand(:literal(:bool(true)))
    "false" => :operand(:literal(:bool(false)))
    else => {
      if json.Number.of(word) is some(number) { return :operand(:literal(:number(number))) }
      if word.split('.').all(name => is_name(name)) { return :operand(:variable(word)) }
      fail Problem { message: "`{word}` is neither a number nor a variable" }
    }
  }
}

fn is_name(name: Str) -> Bool {
  name.get(0) is some(first) and not first.is_digit() and not name.has('-') and not name.has('+')
}

// Goes from left to right, and only as far as it has to.
pub fn Condition.is_met(self, variables: read json.Doc?) -> Bool fails Problem | NoVariables {
  alternatives = parse_alternatives(@source.value) catch _ { panic("it parsed when it was set") }
  alternatives.any(checks => checks.all(check => check.passes(variables)))
}

fn Check.passes(self, variables: read json.Doc?) -> Bool fails Problem | NoVariables {
  left = @left.value(variables)
  right = @right.value(variables)
  order = match (left, right) {
    (:number(a), :number(b)) => a.compare(b) else fail Problem { message: "a number is too large" }
    (:text(a), :text(b)) => if a < b { -1 } else if a == b { 0 } else { 1 }
    (:bool(_), :bool(_)) | (:null, _) | (_, :null) if @operator is :equal | :unequal => {
      if left == right { 0 } else { 1 }
    }
    else => fail Problem {
      message: "can't use {@operator.symbol} on {left.kind()} and {right.kind()}",
    }
  }

  if order < 0 {
    @operator.if_less
  } else if order == 0 {
    @operator.if_equal
  } else {
    @operator.if_greater
  }
}

fn Operand.value(self, variables: read json.Doc?) -> Value fails Problem | NoVariables {
  match self {
    :literal(value) => value
    :variable(path) => look_up(path, variables)
  }
}

fn look_up(path: Str, variables: read json.Doc?) -> Value fails Problem | NoVariables {
  document = variables else fail NoVariables {}
  var node = document.root()
  for name in path.split('.') { node = only_member(node, name) }
  if node.value() is :missing { node = only_member(document.root(), path) }
  match node.value() {
    :missing => fail Problem { message: "there's no variable {path}" }
    :null => :null
    :bool(flag) => :bool(flag)
    :number(digits) if digits.size > max_number_size => fail Problem {
      message: "{path} has too many digits",
    }
    :number(digits) => :number(json.Number.of(digits) else panic("the parser checked this number"))
    :text(text) => :text(text)
    :list(_) | :object(_) | :raw => :compound
  }
}

// Unlike `Node.at`, this doesn't guess which of two members was meant.
fn only_member(parent: json.Node, name: Str) -> json.Node fails Problem {
  members = parent.as_object() else return parent.at(name)
  var found: json.Node? = none
  for member in members {
    if member.name != name { continue }
    if found is not none { fail Problem { message: "there's more than one {name}" } }
    found = member.value
  }

  found else parent.at(name)
}

table Value.kind(self) -> Str {
  :null      => "null"
  :bool(_)   => "true or false"
  :number(_) => "a number"
  :text(_)   => "a string"
  :compound  => "a list or an object"
}
