// When one tool's breakpoint stops the game: its text, its condition, and its count of hits.
import ./arrival { Scope }
import ./conditions { Condition }
import ./messages { Hit, Interval, LineText, Wanted }

// One event may edit thousands of these, and a change copies each. So the long parts are Frozen.
pub type Trigger {
  given_text: Frozen<LineText>?,
  pub readonly condition: Condition?,
  pub readonly skip: Size,
  pub readonly interval: Interval,
  pub readonly hits: Size = 0,  // How often this run of the game got here and met the condition.
}

// Whether the two differ in nothing but their counts.
pub spec fn same_options(a: Trigger, b: Trigger) -> Bool {
  a.text() == b.text()
    and identical(a.condition, b.condition)
    and a.skip == b.skip
    and a.interval == b.interval
}

// Whether reaching the breakpoint with these variables is a hit.
pub spec fn Trigger.is_hit(self, scope: Scope) -> Bool {
  if @condition is some(condition) { condition.is_met(scope.document()) returns true } else { true }
}

// Whether reaching it stops the game, as PROTOCOL.md has it: the condition can't be evaluated, or
// this hit is past those to skip, by a whole number of intervals.
pub spec fn Trigger.stops(self, scope: Scope) -> Bool {
  is_broken = @condition is some(condition) and condition.is_met(scope.document()) fails _
  past_skip = @hits + 1 - @skip
  is_broken or (@is_hit(scope) and past_skip >= 1 and past_skip % @interval == 0)
}

pub fn Trigger.new(wanted: Wanted) -> Trigger fails conditions.Problem {
  claim if succeeds {
    result.text() == wanted.text
      and result.skip == wanted.skip
      and result.interval == wanted.interval
      and result.hits == 0
  }

  claim if wanted.when is some(source) {
    if conditions.parse(source) returns parsed {
      succeeds and identical(result.condition, some(parsed))
    }
  } else {
    succeeds and result.condition is none
  }

  condition: Condition? = if wanted.when is some(source) { conditions.parse(source) } else { none }
  given_text = wanted.text.map(text => Frozen.of(text))
  Trigger { given_text, condition, skip: wanted.skip, interval: wanted.interval }
}

pub fn Trigger.text(self) -> read LineText? { (try @given_text).value }

// The game has reached the breakpoint. Returns none if it may go on.
pub fn Trigger.reach(edit self, scope: Scope) -> Hit? {
  claim (result is not none) == (old self).stops(scope)
  claim @hits == old @hits + Int((old self).is_hit(scope))
  claim same_options(self, old self)

  if @condition is some(condition) {
    // Going on would hide the mistake, and its author would wait for a stop that never comes.
    is_met = scope.meets(condition) catch problem {
      return Hit { hits: @hits, problem: problem.message }
    }

    if not is_met { return none }
  }

  @hits += 1
  if is_due(@hits, @skip, @interval) { Hit { hits: @hits } } else { none }
}

pub fn Trigger.reset(edit self) { @hits = 0 }

fn is_due(hits: Size, skip: Size, interval: Interval) -> Bool {
  hits > skip and (hits - skip) % interval == 0
}
