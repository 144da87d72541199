// Every tool's breakpoints, merged by place. The game has one breakpoint for each site here.
import json { RawJson }
import shared_state { Table, Visitor }
import ./messages { ClientId, Fit, Hit, LineNumber, Listed, Place }
import ./trigger { Trigger, same_options }

pub const max_per_tool = 1000

// A breakpoint is known by its tool and the place that it was set with.
pub data Id { tool: ClientId, at: Place }
pub Id is Ordered

data Breakpoint { trigger: Trigger }

// A place that the game is told of, and the breakpoints there. Their ids leave out the file, which
// is the site's, since each change copies the whole row.
data Site { fit: Fit = :pending, users: Set<(ClientId, LineNumber)> = Set() }

pub type Breakpoints { all: Table<Id, Breakpoint> = Table(), sites: Table<Place, Site> = Table() }
  claim every method except [record_fit] { learns_no_fit(old self, self) }

pub fn Breakpoints.new() -> Breakpoints { Breakpoints {} }

pub fn Breakpoints.visit_tables(edit self, edit visitor: Visitor) {
  @all.visit(edit visitor)
  @sites.visit(edit visitor)
}

// A tool's breakpoint at a place, with its condition and its count.
pub spec fn Breakpoints.trigger(self, tool: ClientId, place: Place) -> Trigger? {
  @all.get(Id { tool, at: place })?.trigger
}

// Whether the two are the same for every tool but this one.
pub spec fn same_for_others(a: Breakpoints, b: Breakpoints, tool: ClientId) -> Bool {
  every other: ClientId, place: Place {
    other == tool or identical(a.trigger(other, place), b.trigger(other, place))
  }
}

// Whether every tool has the same breakpoints in both, with the same counts.
pub spec fn same_triggers(a: Breakpoints, b: Breakpoints) -> Bool {
  every tool: ClientId, place: Place { identical(a.trigger(tool, place), b.trigger(tool, place)) }
}

// The same, except that the counts may differ.
pub spec fn same_but_for_hits(a: Breakpoints, b: Breakpoints) -> Bool {
  every tool: ClientId, place: Place {
    match (a.trigger(tool, place), b.trigger(tool, place)) {
      (some(one), some(other)) => same_options(one, other)
      (none, none) => true
      else => false
    }
  }
}

// Whether no place is newly down as installed or unfit.
pub spec fn learns_no_fit(before: Breakpoints, after: Breakpoints) -> Bool {
  every place: Place {
    after.fit(place) is none | some(:pending) or after.fit(place) == before.fit(place)
  }
}

pub spec fn Breakpoints.is_all_pending(self) -> Bool {
  every place: Place { @fit(place) is none | some(:pending) }
}

pub spec fn Breakpoints.has_no_hits(self) -> Bool {
  every tool: ClientId, place: Place {
    if @trigger(tool, place) is some(trigger) { trigger.hits == 0 }
  }
}

// Whether the tool has a breakpoint here that stops the game. It reads no other tool's.
pub spec fn Breakpoints.stops(self, tool: ClientId, place: Place, variables: RawJson?) -> Bool {
  @trigger(tool, place) is some(trigger) and trigger.stops(variables)
}

// Whether each breakpoint at `reached` whose own condition is met has one more hit, and no other
// count has changed.
pub spec fn counts_hits(
  before: Breakpoints,
  after: Breakpoints,
  reached: Place,
  variables: RawJson?,
) -> Bool {
  every tool: ClientId, place: Place {
    if before.trigger(tool, place) is some(was) {
      after.trigger(tool, place) is some(now)
        and now.hits == was.hits + Int(place == reached and was.is_hit(variables))
    }
  }
}

pub fn Breakpoints.has(self, tool: ClientId, place: Place) -> Bool {
  @all.has(Id { tool, at: place })
}

// Whether any tool has a breakpoint at this place.
pub fn Breakpoints.is_wanted(self, place: Place) -> Bool { @sites.has(place) }

pub fn Breakpoints.fit(self, place: Place) -> Fit? { @sites.get(place)?.fit }

pub fn Breakpoints.places(self) -> List<Place> {
  claim every place: Place { result.has(place) == @is_wanted(place) }

  @sites.keys().sorted()
}

pub fn Breakpoints.places_of(self, tool: ClientId) -> List<Place> {
  claim every place: Place {
    if @has(tool, place) { result.has(place) }
  }

  @all.keys_where((id, _) => id.tool == tool).map(id => id.at).sorted()
}

// The breakpoints at a place, in order.
fn Breakpoints.ids_at(self, place: Place) -> List<Id> {
  site = @sites.get(place) else return []
  site.users.keys().sorted().map(((tool, line)) => Id { tool, at: Place { ..place, line } })
}

pub fn Breakpoints.list(self, tool: ClientId) -> List<Listed> {
  @places_of(tool).map(place => {
    site = @sites.at(place)
    trigger = @all.at(Id { tool, at: place }).trigger
    Listed {
      at: place,
      state: site.fit.state(),
      reason: site.fit.reason(),
      text: trigger.text,
      when: trigger.condition?.source,
      skip: trigger.skip,
      interval: trigger.interval,
      hits: trigger.hits,
    }
  })
}

pub fn Breakpoints.has_room(self, tool: ClientId, place: Place) -> Bool {
  @has(tool, place) or @all.count((id, _) => id.tool == tool) < max_per_tool
}

// Replaces any breakpoint that the tool has there.
pub fn Breakpoints.set(edit self, tool: ClientId, place: Place, take trigger: Trigger) {
  claim identical(@trigger(tool, place), some(trigger))
  claim every other: Place {
    other == place or identical(@trigger(tool, other), (old self).trigger(tool, other))
  }

  claim same_for_others(self, old self, tool)

  @all.put(Id { tool, at: place }, Breakpoint { trigger })
  @sites.get_or_insert(place, Site {}).users.add((tool, place.line))
}

pub fn Breakpoints.clear(edit self, tool: ClientId, place: Place) {
  claim not @has(tool, place)
  claim every other: Place {
    other == place or identical(@trigger(tool, other), (old self).trigger(tool, other))
  }

  claim same_for_others(self, old self, tool)

  @all.remove(Id { tool, at: place })
  edit site = @sites.get_to_edit(place) else return
  site.users.swap_remove((tool, place.line))
  if site.users.is_empty() { @sites.remove(place) }
}

// The game has reached a place. Returns the tools that want it to stay there.
pub fn Breakpoints.reach(edit self, place: Place, variables: RawJson?) -> Map<ClientId, Hit> {
  claim every tool: ClientId { result.has(tool) == (old self).stops(tool, place, variables) }
  claim counts_hits(old self, self, place, variables)
  claim same_but_for_hits(self, old self)

  var hits = Map<ClientId, Hit>()
  for id in @ids_at(place) {
    edit trigger = @all.at_to_edit(id).trigger
    var hit = trigger.reach(variables) else continue
    if trigger.text is not none { hit.at = id.at }
    hits[id.tool] = hit
  }

  hits
}

// Records what the game said of a place, and returns the tools for which that's news.
pub fn Breakpoints.record_fit(edit self, place: Place, fit: Fit) -> List<ClientId> {
  claim same_triggers(self, old self)
  claim if @is_wanted(place) { @fit(place) == fit }
  claim every other: Place { other == place or @fit(other) == (old self).fit(other) }
  claim every tool: ClientId {
    result.has(tool) == (@has(tool, place) and (old self).fit(place) != fit)
  }

  // The last breakpoint there may have been cleared while the game's report was on its way.
  edit site = @sites.get_to_edit(place) else return []
  if site.fit == fit { return [] }
  site.fit = fit
  @ids_at(place).map(id => id.tool)
}

// The next game may have other source files, so nothing is known of what fits it.
pub fn Breakpoints.forget_fits(edit self) {
  claim same_triggers(self, old self)
  claim @is_all_pending()

  places = @sites.keys()
  for index, place in places {
    invariant every other: Place {
      @fit(other) is none | some(:pending) or places[index..].has(other)
    }

    @sites.at_to_edit(place).fit = :pending
  }
}

pub fn Breakpoints.reset_hits(edit self) {
  claim same_but_for_hits(self, old self)
  claim @has_no_hits()

  for id in @all.keys() { @all.at_to_edit(id).trigger.reset() }
}
