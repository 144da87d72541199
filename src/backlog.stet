// The `set` and `clear` orders that are waiting for a slow game to catch up. A `set` that's undone
// is dropped, so there are never more than the places that the game has and those that it needs.
import shared_state { Table, Visitor }
import ./messages { At, Order, Place }

// With `clear_and_set`, the game keeps the place, but the relay needs its answer again.
type Change = set | clear | clear_and_set

pub type Backlog { changes: Table<Place, Change> = Table() }

pub fn Backlog.new() -> Backlog { Backlog {} }

pub fn Backlog.visit_tables(edit self, edit visitor: Visitor) { @changes.visit(edit visitor) }

pub fn Backlog.is_empty(self) -> Bool { @changes.is_empty() }

pub fn Backlog.set(edit self, place: Place) {
  @changes.put(place, if @changes.has(place) { :clear_and_set } else { :set })
}

pub fn Backlog.clear(edit self, place: Place) {
  if @changes.get(place) is some(:set) {
    @changes.remove(place)
  } else {
    @changes.put(place, :clear)
  }
}

pub fn Backlog.take_orders(edit self) -> List<Order> {
  var sets = List<Order>(), clears = List<Order>()
  for at in @changes.keys().sorted() {
    match @changes.at(at) {
      :set => sets.push(:set(At { at }))
      :clear => clears.push(:clear(At { at }))
      :clear_and_set => sets.append([:clear(At { at }), :set(At { at })])
    }

    @changes.remove(at)
  }

  sets + clears
}
