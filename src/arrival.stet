// A stop as the relay judges it, whether it came in a good line or in the head of a bad one.
import json { RawJson }
import ./conditions { Condition, NoVariables, Problem }
import ./messages { Cause, Flaw, Place, Stop, StopHead }

pub data Arrival { cause: Cause, at: read Place?, variables: Variables }

// A stop's variables, or why it has none.
pub type Variables = sent(read RawJson) | missing(Absence)
pub type Absence = not_sent | not_carried(read Flaw)

// The same, parsed for conditions to read.
pub type Scope = parsed(json.Doc) | missing(Absence)

pub fn Arrival.new(stop: Stop) -> Arrival {
  variables: Variables = if stop.variables is some(raw) { :sent(raw) } else { :missing(:not_sent) }
  Arrival { cause: stop.cause, at: stop.at, variables }
}

pub fn Arrival.of_bad_line(head: StopHead, flaw: Flaw) -> Arrival {
  Arrival { cause: head.cause, at: head.at, variables: :missing(:not_carried(flaw)) }
}

// What the tools are shown.
pub fn Arrival.stop(self) -> Stop {
  Stop { cause: @cause, at: @at, variables: if @variables is :sent(raw) { raw } else { none } }
}

pub fn Variables.parse(self) -> Scope {
  match self {
    :sent(raw) =>
      :parsed(messages.parse_leniently(raw.text()) catch _ { panic("a RawJson is valid JSON") })
    :missing(absence) => :missing(absence)
  }
}

pub fn Scope.document(self) -> read json.Doc? {
  :parsed(document) = self else return none
  document
}

// The condition isn't given the reason why variables are missing, so that can't change its outcome.
// The proof that a bad stop is judged like one with no variables relies on this.
pub fn Scope.meets(self, condition: Condition) -> Bool fails Problem {
  condition.is_met(@document()) catch NoVariables(_) {
    :missing(absence) = self else panic("the condition had no document")
    fail Problem { message: absence.explain() }
  }
}

fn Absence.explain(self) -> Text {
  match self {
    :not_sent => "the game sent no variables"
    :not_carried(:too_long) => "the variables couldn't be carried: the line was too long"
    :not_carried(:bad_message(detail)) => "the variables couldn't be carried: {detail}"
  }
}
