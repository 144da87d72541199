// Who is holding the game, and so whether it may run.
import ./messages { ClientId, Place }

// `pausing` means that the game has been asked to stop, and hasn't yet said that it has.
pub type Phase = running | pausing | stopped

// What the game has to be told, to stop it or to have it proceed.
pub type Control = pause | resume | step | jump(Place)

// What a tool that lets go wants the game to do, once nobody is holding it.
pub type Wish = resume | step | jump(Place)

pub data WaitingJump { tool: ClientId, to: Place }

pub type Holds {
  pub readonly phase: Phase = :running,
  pub readonly holders: Set<ClientId> = Set(),
  pub readonly next_holders: Set<ClientId> = Set(),  // They let go with a step or a jump.
  pub readonly jumps: List<WaitingJump> = [],        // Those that are waiting, oldest first.
}
  // The game is never left stopped with nobody holding it.
  claim if @phase == :stopped { not @holders.is_empty() }
  // Nor is it left running while somebody is.
  claim if @phase == :running { @holders.is_empty() }
  // Whoever is waiting to jump will hold the stop that follows.
  claim every jump in @jumps { @next_holders.has(jump.tool) }

// The jumps that stand once this tool's wish has replaced its last.
pub spec fn Holds.jumps_with(self, tool: ClientId, wish: Wish) -> [WaitingJump] {
  others = @jumps.filter(jump => jump.tool != tool)
  if wish is :jump(to) { others + [WaitingJump { tool, to }] } else { others }
}

pub fn Holds.new() -> Holds { Holds {} }

pub fn Holds.hold(edit self, tool: ClientId) -> Control? {
  claim every other: ClientId {
    @holders.has(other) == (other == tool or (old @holders).has(other))
  }

  claim every other: ClientId {
    @next_holders.has(other) == (other != tool and (old @next_holders).has(other))
  }

  claim @jumps == (old self).jumps_with(tool, :resume)
  claim if old @phase == :running {
    result == :pause and @phase == :pausing
  } else {
    result is none and @phase == old @phase
  }

  @holders.add(tool)
  @next_holders.swap_remove(tool)
  @jumps.retain(jump => jump.tool != tool)
  if @phase != :running { return none }
  @phase = :pausing
  :pause
}

// The latest jump comes before any step, and a step before resuming.
pub fn Holds.let_go(edit self, tool: ClientId, wish: Wish) -> Control? {
  claim every other: ClientId {
    @holders.has(other) == (other != tool and (old @holders).has(other))
  }

  claim (result is some(:resume | :step | :jump(_)))
    == (old @phase == :stopped and @holders.is_empty())
  claim result != :pause
  claim if result is none {
    @phase == old @phase and @jumps == (old self).jumps_with(tool, wish)
  } else {
    @phase == :running and @jumps.is_empty() and (result == :resume) == @next_holders.is_empty()
  }

  claim if result is not none {
    if (old self).jumps_with(tool, wish).last() is some(latest) {
      result == :jump(latest.to)
    } else {
      result is some(:resume | :step)
    }
  }

  claim every other: ClientId {
    @next_holders.has(other)
      == if other == tool { wish != :resume } else { (old @next_holders).has(other) }
  }

  @holders.swap_remove(tool)
  @next_holders.swap_remove(tool)
  @jumps.retain(jump => jump.tool != tool)
  if wish != :resume { @next_holders.add(tool) }
  if wish is :jump(to) { @jumps.push(WaitingJump { tool, to }) }
  if @phase != :stopped or not @holders.is_empty() { return none }
  @phase = :running
  if replace(edit @jumps, []).last() is some(latest) { return :jump(latest.to) }
  if @next_holders.is_empty() { :resume } else { :step }
}

// The game has stopped, and `interested` are the tools whose breakpoints it met.
pub fn Holds.stop(edit self, interested: [ClientId]) -> Control? {
  claim every tool: ClientId {
    @holders.has(tool)
      == (interested.has(tool) or (old @holders).has(tool) or (old @next_holders).has(tool))
  }

  claim @next_holders.is_empty() and @jumps.is_empty()
  claim if @holders.is_empty() { result == :resume } else { result is none and @phase == :stopped }

  @holders.extend(interested)
  @holders.add_all(@next_holders)
  @next_holders = Set()
  @jumps = []
  if @holders.is_empty() {
    @phase = :running
    return :resume
  }

  @phase = :stopped
  none
}
