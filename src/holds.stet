// Who is holding the game, and so whether it may run.
import ./messages { ClientId }

// `pausing` means that the game has been asked to stop, and hasn't yet said that it has.
pub type Phase = running | pausing | stopped

// What the game has to be told.
pub type Move = pause | resume

pub type Holds { pub readonly phase: Phase = :running, pub readonly holders: Set<ClientId> = Set() }

pub fn Holds.new() -> Holds { Holds {} }

pub fn Holds.hold(edit self, tool: ClientId) -> Move? {
  @holders.add(tool)
  if @phase != :running { return none }
  @phase = :pausing
  :pause
}

pub fn Holds.let_go(edit self, tool: ClientId) -> Move? {
  @holders.swap_remove(tool)
  if @phase != :stopped or not @holders.is_empty() { return none }
  @phase = :running
  :resume
}

// The game has stopped, and `interested` are the tools whose breakpoints it met.
pub fn Holds.stop(edit self, interested: [ClientId]) -> Move? {
  @holders.extend(interested)
  if @holders.is_empty() {
    @phase = :running
    return :resume
  }

  @phase = :stopped
  none
}
