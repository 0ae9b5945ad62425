// Where a block's particles are in the program.

import ./program { Place }

// Some of a block's particles, by their lanes in it.
internal type Lanes = whole | listed(List<u32>)

internal data Party { place: Place, lanes: Lanes }

// The parties are at different places, and the last is furthest behind.
internal type Queue { width: Size, internal readonly parties: List<Party> = [] }

internal fn Queue.new(width: Size) -> Queue { Queue { width } }

// Its parties never become `whole`, so their lanes stay in the order that they arrived.
internal fn Queue.keeping_order() -> Queue { Queue { width: 0 } }

internal fn Queue.pop(edit self) -> Party? { @parties.pop() }

internal fn Queue.all_at(place: Place, width: Size) -> Queue {
  Queue { width, parties: [Party { place, lanes: :whole }] }
}

// Each lane's place, or 0 if it's in no party.
internal fn Queue.places(self) -> List<Place> {
  var places = List.filled(@width, Place(0))
  for party in @parties {
    for lane in party.lanes.list(@width) { places[lane] = party.place }
  }

  places
}

// The particles join any that are already at that place.
internal fn Queue.add(edit self, place: Place, take lanes: Lanes) {
  at = @parties.partition_point(party => party.place > place)
  if at == @parties.size or @parties[at].place != place {
    if lanes is :listed([]) { return }
    @parties.insert(at, Party { place, lanes })
  } else if edit @parties[at].lanes is :listed(present) and lanes is :listed(more) {
    present.extend(more)
  } else {
    panic("a particle is only in one party")
  }

  if @parties[at].lanes is :listed(all) and all.size == @width { @parties[at].lanes = :whole }
}

// Adds each lane at the place that goes with it.
internal fn Queue.add_each(edit self, lanes: [u32], place_of: fn(Int) -> Place) {
  var parties = Map<Place, List<u32>>(), at = 0
  for i, lane in lanes {
    place = place_of(i)
    if i == 0 or parties.key_at(at) != place { at = parties.position_or_insert(place, []) }
    parties.value_at(at).push(lane)
  }

  for (place, members) in parties.into_list() { @add(place, :listed(members)) }
}

internal fn Lanes.list(self, width: Size) -> List<u32> {
  match self {
    :whole => List.filled_by(width, lane => u32(lane))
    :listed(lanes) => lanes
  }
}
