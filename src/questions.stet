// The questions that the game has yet to answer. Tools choose their ids freely, so the game gets
// each question under a number of the relay's.
import ./messages { ClientId }

pub const max_per_tool = 32

// Who asked a question, and the id that they gave it.
pub data Asker { tool: ClientId, request_id: Int }

pub type Questions {
  pub readonly waiting: Map<Int, Asker> = Map(),
  pub readonly last_number: Int = 0,
}
  claim every number, _ in @waiting { number <= @last_number }
  claim every method { @last_number >= old @last_number }

pub fn Questions.new() -> Questions { Questions {} }

pub fn Questions.has_room(self, tool: ClientId) -> Bool {
  @waiting.count((_, asker) => asker.tool == tool) < max_per_tool
}

// Returns the question's number, or none if the tool has too many waiting.
pub fn Questions.ask(edit self, asker: Asker) -> Int? {
  claim (result is not none) == (old self).has_room(asker.tool)

  // No number is used twice, so a late answer can't be taken for the answer to a newer question.
  claim if result is some(number) { old @last_number < number and @waiting.get(number) == asker }
  claim every number, other in old @waiting { @waiting.get(number) == other }

  if not @has_room(asker.tool) { return none }
  @last_number += 1
  @waiting[@last_number] = asker
  @last_number
}

// Returns who is waiting for this answer, if anyone still is.
pub fn Questions.answer(edit self, number: Int) -> Asker? {
  claim result == (old @waiting).get(number) and not @waiting.has(number)
  claim every other: Int {
    other == number or @waiting.get(other) == (old @waiting).get(other)
  }

  @waiting.swap_remove(number)
}

pub fn Questions.forget_tool(edit self, tool: ClientId) {
  claim every number, asker in old @waiting { asker.tool == tool or @waiting.get(number) == asker }
  claim every number, asker in @waiting {
    asker.tool != tool and (old @waiting).get(number) == asker
  }

  @waiting.retain((_, asker) => asker.tool != tool)
}

// Gives up on every question, and returns who was waiting.
pub fn Questions.abandon(edit self) -> List<Asker> { replace(edit @waiting, Map()).values() }
