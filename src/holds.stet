// Who is holding the game, and so whether it may run.
import ./messages { ClientId }

// `pausing` means that the game has been asked to stop, and hasn't yet said that it has.
pub type Phase = running | pausing | stopped

// What the game has to be told.
pub type Move = pause | resume | step

pub type Holds {
  pub readonly phase: Phase = :running,
  pub readonly holders: Set<ClientId> = Set(),
  pub readonly steppers: Set<ClientId> = Set(),  // They've let go, and will hold the next stop.
}

pub fn Holds.new() -> Holds { Holds {} }

pub fn Holds.hold(edit self, tool: ClientId) -> Move? {
  @holders.add(tool)
  @steppers.swap_remove(tool)
  if @phase != :running { return none }
  @phase = :pausing
  :pause
}

// With `wants_step`, the game will only go as far as its next line.
pub fn Holds.let_go(edit self, tool: ClientId, wants_step: Bool) -> Move? {
  @holders.swap_remove(tool)
  if wants_step { @steppers.add(tool) } else { @steppers.swap_remove(tool) }
  if @phase != :stopped or not @holders.is_empty() { return none }
  @phase = :running
  if @steppers.is_empty() { :resume } else { :step }
}

// The game has stopped, and `interested` are the tools whose breakpoints it met.
pub fn Holds.stop(edit self, interested: [ClientId]) -> Move? {
  @holders.extend(interested)
  @holders.add_all(@steppers)
  @steppers = Set()
  if @holders.is_empty() {
    @phase = :running
    return :resume
  }

  @phase = :stopped
  none
}
