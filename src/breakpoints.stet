// Every tool's breakpoints, merged by where they land. The game has one breakpoint for each site
// here.
import shared_state { Table, Visitor }
import ./arrival { Scope, Variables }
import ./messages { ClientId, FileName, Fit, Hit, LineNumber, LineText, Listed, Place, trim_line }
import ./source { Landing, words }
import ./sources { Sources }
import ./trigger { Trigger, same_options }

pub const max_per_tool = 1000

// A breakpoint is known by its tool and the place that it was set with. Here and in the relay, `id`
// is always one of these, and a request's number is `request_id`.
pub data Id { tool: ClientId, at: Place }
pub Id is Ordered

data Breakpoint { trigger: Trigger, landing: Landing }

// What a tool is told of its breakpoint.
pub data Status { fit: Fit, now: LineNumber? }

// What came of following the sources. Each list is in order.
pub data Moves {
  gained: List<Place> = [],  // The game has yet to be told of these.
  left: List<Place> = [],    // A breakpoint has left each of these, though others may be there.
  changed: List<Id> = [],    // These have a new status.
}

// A place that the game is told of, and the breakpoints that land there. Their ids leave out the
// file, which is the site's, since each change copies the whole row. A site outlasts its users
// until it's uninstalled, so that it keeps its fit when one breakpoint moves out and another moves
// in.
data Site { fit: Fit = :pending, users: Set<(ClientId, LineNumber)> = Set() }

pub type Breakpoints {
  all: Table<Id, Breakpoint> = Table(),
  sites: Table<Place, Site> = Table(),
  name_bytes: Size = 0,      // The size of each breakpoint's file name, added up.
  longest_reason: Size = 0,  // Of those that this game has given.
}
  claim every id: Id, place: Place { (lands(@all, id) == place) == is_user(@sites, id, place) }
  claim every id: Id {
    if @all.get(id) is some(breakpoint) {
      breakpoint.trigger.text() is not none or breakpoint.landing == :as_set
    }
  }
  claim every method except [record_fit] { learns_no_fit(old self, self) }

spec fn lands(all: Table<Id, Breakpoint>, id: Id) -> Place? {
  (try all.get(id)).landing.place(id.at)
}

spec fn is_user(sites: Table<Place, Site>, id: Id, place: Place) -> Bool {
  id.at.file == place.file
    and sites.get(place) is some(site)
    and site.users.has((id.tool, id.at.line))
}

pub fn Breakpoints.new() -> Breakpoints { Breakpoints {} }

pub fn Breakpoints.visit_tables(edit self, edit visitor: Visitor) {
  @all.visit(edit visitor)
  @sites.visit(edit visitor)
}

// A breakpoint's condition and its count.
pub spec fn Breakpoints.trigger(self, id: Id) -> Trigger? { @all.get(id)?.trigger }

pub spec fn Breakpoints.landing(self, id: Id) -> Landing? { @all.get(id)?.landing }

// Whether each breakpoint in this file, or else in every file, lands where the sources say.
pub spec fn Breakpoints.follows(self, sources: Sources, file: FileName?) -> Bool {
  every id: Id {
    if file is none or file == id.at.file { @is_in_place(sources, id) }
  }
}

pub spec fn Breakpoints.is_in_place(self, sources: Sources, id: Id) -> Bool {
  if @all.get(id) is some(breakpoint) {
    sources.agrees(id.at, breakpoint.trigger.text(), breakpoint.landing)
  }
}

// Whether this breakpoint is the same in both, in its options, its count and where it lands.
pub spec fn same_at(a: Breakpoints, b: Breakpoints, id: Id) -> Bool {
  identical(a.all.get(id), b.all.get(id))
}

// Whether the two are the same for every tool but this one.
pub spec fn same_for_others(a: Breakpoints, b: Breakpoints, tool: ClientId) -> Bool {
  every id: Id { id.tool == tool or same_at(a, b, id) }
}

pub spec fn same_landings(a: Breakpoints, b: Breakpoints) -> Bool {
  every id: Id { a.landing(id) == b.landing(id) }
}

// Whether each breakpoint that landed on a line other than its own still lands there.
pub spec fn keeps_moved(before: Breakpoints, after: Breakpoints) -> Bool {
  every id: Id {
    if before.place_of(id) is some(place) and place != id.at { after.place_of(id) == place }
  }
}

// Whether PROTOCOL.md has a `set` with this text refused as `moved`.
pub spec fn Breakpoints.is_refused_as_moved(self, id: Id, text: LineText?) -> Bool {
  @place_of(id) is some(place)
    and place != id.at
    and not (@trigger(id)?.text() is some(kept)
      and text is some(given)
      and words(kept) == words(given))
}

pub spec fn same_fits(a: Breakpoints, b: Breakpoints) -> Bool {
  every place: Place { a.fit(place) == b.fit(place) }
}

// Whether every tool has the same breakpoints in both, with the same counts.
pub spec fn same_triggers(a: Breakpoints, b: Breakpoints) -> Bool {
  every id: Id { identical(a.trigger(id), b.trigger(id)) }
}

// The same, except that the counts may differ.
pub spec fn same_but_for_hits(a: Breakpoints, b: Breakpoints) -> Bool {
  every id: Id {
    match (a.trigger(id), b.trigger(id)) {
      (some(one), some(other)) => same_options(one, other)
      (none, none) => true
      else => false
    }
  }
}

// Whether no place is newly down as installed or unfit.
pub spec fn learns_no_fit(before: Breakpoints, after: Breakpoints) -> Bool {
  every place: Place {
    after.fit(place) is none | some(:pending) or after.fit(place) == before.fit(place)
  }
}

pub spec fn Breakpoints.is_all_pending(self) -> Bool {
  every place: Place { @fit(place) is none | some(:pending) }
}

pub spec fn Breakpoints.has_no_hits(self) -> Bool {
  every id: Id {
    if @trigger(id) is some(trigger) { trigger.hits == 0 }
  }
}

// Whether the tool has a breakpoint that lands here and stops the game. It reads no other tool's.
pub spec fn Breakpoints.stops(self, tool: ClientId, place: Place, variables: Variables) -> Bool {
  any id: Id {
    id.tool == tool
      and @place_of(id) == place
      and @trigger(id) is some(trigger)
      and trigger.stops(variables.parse())
  }
}

// Whether each breakpoint that lands at `reached`, and whose own condition is met, has one more
// hit, and no other count has changed.
pub spec fn counts_hits(
  before: Breakpoints,
  after: Breakpoints,
  reached: Place,
  variables: Variables,
) -> Bool {
  every id: Id {
    if before.trigger(id) is some(was) {
      is_reached = before.place_of(id) == reached
      after.trigger(id) is some(now)
        and now.hits == was.hits + Int(is_reached and was.is_hit(variables.parse()))
    }
  }
}

pub fn Breakpoints.has(self, id: Id) -> Bool { @all.has(id) }

// Where a breakpoint lands, if there is one and it lands anywhere.
pub fn Breakpoints.place_of(self, id: Id) -> Place? {
  claim if result is some(place) { @is_wanted(place) }

  (try @all.get(id)).landing.place(id.at)
}

pub fn Breakpoints.status(self, id: Id) -> Status? {
  match (try @all.get(id)).landing {
    :as_set => Status { fit: @sites.at(id.at).fit, now: none }
    :found(line) => Status { fit: @sites.at(Place { ..id.at, line }).fit, now: line }
    :text_gone => Status { fit: :unfit("text_gone"), now: none }
    :text_ambiguous => Status { fit: :unfit("text_ambiguous"), now: none }
  }
}

// Whether the game should have a breakpoint at this place.
pub fn Breakpoints.is_wanted(self, place: Place) -> Bool { @sites.has(place) }

pub fn Breakpoints.fit(self, place: Place) -> Fit? { @sites.get(place)?.fit }

pub fn Breakpoints.places(self) -> List<Place> {
  claim every place: Place { result.has(place) == @is_wanted(place) }

  @sites.keys().sorted()
}

pub fn Breakpoints.ids_of(self, tool: ClientId) -> List<Id> {
  claim every id: Id { result.has(id) == (id.tool == tool and @has(id)) }

  ids = @all.keys_where((id, _) => id.tool == tool)
  prove every id: Id { ids.has(id) == (id.tool == tool and @has(id)) }
  ids.sorted()
}

// The breakpoints that land at a place, in order.
fn Breakpoints.ids_at(self, place: Place) -> List<Id> {
  claim every id: Id { result.has(id) == (@place_of(id) == place) }
  claim every later in 0..result.size {
    every index in 0..later { result[index] != result[later] }
  }

  site = @sites.get(place) else return []
  site.users.keys().sorted().map(((tool, line)) => Id { tool, at: Place { ..place, line } })
}

pub fn Breakpoints.list(self, tool: ClientId) -> List<Listed> {
  @ids_of(tool).map(id => {
    status = @status(id) else panic("it has just been found")
    trigger = @all.at(id).trigger
    Listed {
      at: id.at,
      now: status.now,
      state: status.fit.state(),
      reason: status.fit.reason(),
      text: trigger.text(),
      when: trigger.condition?.source.value,
      skip: trigger.skip,
      interval: trigger.interval,
      hits: trigger.hits,
    }
  })
}

// What one change needs in order to move them all, as a reload or the game's leaving may. These
// numbers were measured. Each place and id that it handles has its own copy of the file's name, and
// each site and notice has one of the reason.
pub fn Breakpoints.memory_to_move(self) -> Int {
  (1500 + 2 * @longest_reason) * @all.size() + 15 * @name_bytes
}

pub fn Breakpoints.has_room(self, id: Id) -> Bool {
  @has(id) or @all.count((other, _) => other.tool == id.tool) < max_per_tool
}

// A breakpoint that has moved is still known by its old line, where its tool may now see other
// words. Returns whether setting this text there would replace it with a different one.
pub fn Breakpoints.would_replace_moved(self, id: Id, text: LineText?) -> Bool {
  claim result == @is_refused_as_moved(id, text)

  breakpoint = @all.get(id) else return false
  :found(line) = breakpoint.landing else return false
  kept = breakpoint.trigger.text() else panic("only a text can be found")
  line != id.at.line and not (text is some(given) and trim_line(given) == trim_line(kept))
}

// Replaces any breakpoint with this id. Returns where it lands, if that's a new site.
pub fn Breakpoints.set(edit self, id: Id, take trigger: Trigger, landing: Landing) -> Place? {
  proved require trigger.text() is not none or landing == :as_set
  claim identical(@trigger(id), some(trigger)) and @landing(id) == landing
  claim every other: Id { other == id or same_at(self, old self, other) }
  claim every place: Place {
    (result == place) == (landing.place(id.at) == place and not (old self).is_wanted(place))
  }

  claim every place: Place {
    @fit(place) == if result == place { some(:pending) } else { (old self).fit(place) }
  }

  @clear(id)
  @name_bytes += id.at.file.size
  @all.put(id, Breakpoint { trigger, landing })
  place = try landing.place(id.at)
  is_new = not @sites.has(place)
  @sites.get_or_insert(place, Site {}).users.add((id.tool, id.at.line))
  if is_new { place } else { none }
}

pub fn Breakpoints.clear(edit self, id: Id) {
  claim not @has(id)
  claim every other: Id { other == id or same_at(self, old self, other) }
  claim same_fits(self, old self)

  if @place_of(id) is some(place) {
    @sites.at_to_edit(place).users.swap_remove((id.tool, id.at.line))
  }

  if @all.has(id) { @name_bytes -= id.at.file.size }
  @all.remove(id)
}

// Removes the site if no breakpoint lands there any more, and returns whether it did.
pub fn Breakpoints.uninstall_if_unused(edit self, place: Place) -> Bool {
  claim every id: Id { same_at(self, old self, id) }
  claim every other: Place {
    @fit(other) == if result and other == place { none } else { (old self).fit(other) }
  }

  claim if result {
    every id: Id { @place_of(id) != place }
  }

  is_unused = @sites.get(place) is some(site) and site.users.is_empty()
  if is_unused { @sites.remove(place) }
  is_unused
}

// Works out afresh where each breakpoint lands, in one file or else in all of them.
pub fn Breakpoints.follow(edit self, sources: Sources, file: FileName?) -> Moves {
  claim @follows(sources, file)
  claim same_triggers(self, old self)
  claim every id: Id {
    file is none or file == id.at.file or same_at(self, old self, id)
  }

  claim every place: Place {
    if (old self).is_wanted(place) {
      @fit(place) == (old self).fit(place)
    } else {
      if @is_wanted(place) { result.gained.has(place) }
    }
  }

  claim every id: Id {
    if @status(id) != (old self).status(id) { result.changed.has(id) }
  }

  strays = @all.keys_where((id, breakpoint) => {
    breakpoint.trigger.text() is not none
      and (file is none or file == id.at.file)
      and sources.land(id.at, breakpoint.trigger.text()) != breakpoint.landing
  })

  prove every id: Id {
    if file is none or file == id.at.file { strays.has(id) or @is_in_place(sources, id) }
  }

  prove every id in strays { file is none or file == id.at.file }

  ids = strays.sorted()
  var moves = Moves {}
  for index, id in ids {
    invariant same_triggers(self, old self)
    invariant every other: Id { ids[..index].has(other) or same_at(self, old self, other) }
    invariant every other in ids[..index] { @is_in_place(sources, other) }

    // No site is dropped here, so each keeps its fit, and each new one is in `gained`.
    invariant every place: Place {
      if (old self).is_wanted(place) {
        @fit(place) == (old self).fit(place)
      } else {
        if @is_wanted(place) { moves.gained.has(place) }
      }
    }

    // A new site is pending.
    invariant learns_no_fit(old self, self)
    invariant every other: Id {
      if @status(other) != (old self).status(other) { moves.changed.has(other) }
    }

    before = @status(id)
    if @place_of(id) is some(place) { moves.left.push(place) }
    trigger = @all.at(id).trigger
    landing = sources.land(id.at, trigger.text())
    if @set(id, trigger, landing) is some(place) { moves.gained.push(place) }
    if @status(id) != before { moves.changed.push(id) }
  }

  moves.gained.sort()
  moves.left.sort()
  moves
}

// The game has reached a place. Returns the tools that want it to stay there, each with the hit of
// its first breakpoint that does.
pub fn Breakpoints.reach(edit self, place: Place, variables: Variables) -> Map<ClientId, Hit> {
  claim every tool: ClientId { result.has(tool) == (old self).stops(tool, place, variables) }
  claim counts_hits(old self, self, place, variables)
  claim same_but_for_hits(self, old self) and same_landings(self, old self)
  claim same_fits(self, old self)

  // Thousands of breakpoints may land here, so the first with a condition parses the variables for
  // them all.
  var hits = Map<ClientId, Hit>(), scope: Scope = :missing(:not_sent)
  ids = @ids_at(place)
  for index, id in ids {
    invariant scope is :missing(_) or identical(scope, variables.parse())
    invariant identical(@sites, old @sites)
    invariant same_but_for_hits(self, old self) and same_landings(self, old self)
    invariant every other: Id { ids[..index].has(other) or same_at(self, old self, other) }
    invariant every other in ids[..index] {
      (old self).trigger(other) is some(was)
        and @trigger(other) is some(now)
        and now.hits == was.hits + Int(was.is_hit(variables.parse()))
    }

    invariant every tool: ClientId {
      hits.has(tool) == any other in ids[..index] {
        other.tool == tool
          and (old self).trigger(other) is some(was)
          and was.stops(variables.parse())
      }
    }

    edit trigger = @all.at_to_edit(id).trigger
    if trigger.condition is not none and scope is :missing(_) { scope = variables.parse() }
    var hit = trigger.reach(scope) else continue
    if trigger.text() is not none { hit.at = id.at }
    if not hits.has(id.tool) { hits[id.tool] = hit }
  }

  hits
}

// Records what the game said of a place, and returns the breakpoints for which that's news.
pub fn Breakpoints.record_fit(edit self, place: Place, fit: Fit) -> List<Id> {
  claim every id: Id { same_at(self, old self, id) }
  claim if @is_wanted(place) { @fit(place) == fit }
  claim every other: Place { other == place or @fit(other) == (old self).fit(other) }
  claim every id: Id {
    result.has(id) == (@place_of(id) == place and (old self).fit(place) != fit)
  }

  // The last breakpoint there may have been cleared while the game's report was on its way.
  edit site = @sites.get_to_edit(place) else return []
  if site.fit == fit { return [] }
  site.fit = fit
  if fit is :unfit(reason) { @longest_reason = max(@longest_reason, reason.size) }
  @ids_at(place)
}

// The next game may have other source files, so nothing is known of what fits it.
pub fn Breakpoints.forget_fits(edit self) {
  claim every id: Id { same_at(self, old self, id) }
  claim @is_all_pending()

  @longest_reason = 0
  places = @sites.keys()
  for index, place in places {
    invariant every other: Place {
      @fit(other) is none | some(:pending) or places[index..].has(other)
    }

    @sites.at_to_edit(place).fit = :pending
  }
}

pub fn Breakpoints.reset_hits(edit self) {
  claim same_but_for_hits(self, old self) and same_landings(self, old self)
  claim same_fits(self, old self)
  claim @has_no_hits()

  counted = @all.keys_where((_, breakpoint) => breakpoint.trigger.hits > 0)
  prove every id: Id {
    if @all.get(id) is some(breakpoint) { breakpoint.trigger.hits == 0 or counted.has(id) }
  }

  for index, id in counted {
    invariant identical(@sites, old @sites)
    invariant same_but_for_hits(self, old self) and same_landings(self, old self)
    invariant every other: Id {
      if @trigger(other) is some(trigger) { trigger.hits == 0 or counted[index..].has(other) }
    }

    @all.at_to_edit(id).trigger.reset()
  }
}
