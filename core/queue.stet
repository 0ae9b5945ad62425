// Where a block's particles are in the program.

import ./program { Place }

// Some of a block's particles, by their lanes in it.
internal type Lanes = whole | listed(List<u32>)

internal spec fn Lanes.has(self, lane: Int, width: Int) -> Bool {
  if self is :listed(lanes) {
    any each in lanes { each == lane }
  } else {
    0 <= lane < width
  }
}

// They're all in the block, and none is listed twice.
internal spec fn Lanes.fit(self, width: Int) -> Bool {
  if self is :listed(lanes) { are_lanes(lanes, width) }
}

internal spec fn are_lanes(lanes: [u32], width: Int) -> Bool {
  every j, lane in lanes {
    lane < width and every i in 0..j { lanes[i] != lane }
  }
}

internal proof fn lanes_are_few(lanes: [u32], width: Int) {
  require width >= 0, are_lanes(lanes, width)
  claim lanes.size <= width
  claim if lanes.size == width {
    every lane in 0..width {
      any each in lanes { each == lane }
    }
  }

  pigeonhole_in_range(lanes, lane => Int(lane), 0, width)
}

internal fn Lanes.list(self, width: Size) -> List<u32> {
  claim if @fit(width) { are_lanes(result, width) }
  claim every lane in 0..width {
    @has(lane, width) == any each in result { each == lane }
  }

  claim if self is :listed(lanes) {
    result == lanes
  } else {
    result.size == width and every i, lane in result { lane == i }
  }

  match self {
    :whole => List.filled_by(width, lane => u32(lane))
    :listed(lanes) => lanes
  }
}

// Those of the lanes that `is_kept` is true of.
internal inline fn Lanes.only(self, width: Size, is_kept: pure fn(u32) -> Bool) -> List<u32> {
  proved require @fit(width)
  claim are_lanes(result, width)
  claim every lane in result { @has(lane, width) and is_kept(lane) }
  claim every lane in 0..width {
    if @has(lane, width) {
      lane <= u32.max_value() and (result.has(u32(lane)) or not is_kept(u32(lane)))
    }
  }

  @list(width).into_filtered(lane => is_kept(lane))
}

internal data Party { place: Place, lanes: Lanes }

// The parties are at different places, and the last is furthest behind.
internal type Queue {
  internal readonly width: Size,
  internal readonly parties: List<Party> = [],
  keeps_order: Bool = false,
}
  // No particle is in a queue twice.
  claim every party in @parties { party.lanes.fit(@width) }
  claim every j, party in @parties {
    every i in 0..j {
      every lane in 0..@width {
        not (party.lanes.has(lane, @width) and @parties[i].lanes.has(lane, @width))
      }
    }
  }

internal spec fn Queue.has(self, lane: Int) -> Bool {
  any party in @parties { party.lanes.has(lane, @width) }
}

internal spec fn Queue.has_at(self, lane: Int, place: Place) -> Bool {
  any party in @parties { party.place == place and party.lanes.has(lane, @width) }
}

internal fn Queue.new(width: Size) -> Queue { Queue { width } }

// Its parties never become `whole`, so their lanes stay in the order that they arrived. That order
// decides which of a group's faults is met first, so the search in fault_search.stet needs it to be
// the same in a block of any size.
internal fn Queue.keeping_order(width: Size) -> Queue { Queue { width, keeps_order: true } }

internal fn Queue.pop(edit self) -> Party? {
  claim if result is some(party) {
    party.lanes.fit(@width) and every lane in 0..@width {
      if party.lanes.has(lane, @width) {
        (old self).has(lane) and not @has(lane)
      } else {
        @has(lane) == (old self).has(lane)
      }
    }
  } else {
    @parties.is_empty() and (old @parties).is_empty()
  }

  @parties.pop()
}

internal fn Queue.all_at(place: Place, width: Size) -> Queue {
  claim result.width == width and every lane in 0..width { result.has_at(lane, place) }

  Queue { width, parties: [Party { place, lanes: :whole }] }
}

// A queue with each lane at its own place.
internal fn Queue.of(places: [Place]) -> Queue {
  claim result.width == places.size and every lane, place in places { result.has_at(lane, place) }

  var queue = Queue.new(places.size)
  queue.add_each(Lanes.whole.list(places.size), places)
  queue
}

// Each lane's place, or 0 if it's in no party.
internal fn Queue.places(self) -> List<Place> {
  claim result.size == @width and every lane, place in result {
    if @has(lane) { @has_at(lane, place) }
  }

  var places = List.filled(@width, Place(0))
  for k, party in @parties {
    invariant every j in 0..k {
      every lane, place in places {
        if @parties[j].lanes.has(lane, @width) { @parties[j].place == place }
      }
    }

    lanes = party.lanes.list(@width)
    for i, lane in lanes {
      invariant every j in 0..i { places[lanes[j]] == party.place }

      places[lane] = party.place
    }
  }

  places
}

// The particles join any that are already at that place.
internal fn Queue.add(edit self, place: Place, take lanes: Lanes) {
  proved require lanes.fit(@width)
    and every lane in 0..@width { not (lanes.has(lane, @width) and @has(lane)) }
  claim every lane in 0..@width {
    @has(lane) == ((old self).has(lane) or lanes.has(lane, @width))
  }

  claim every lane in 0..@width {
    if lanes.has(lane, @width) { @has_at(lane, place) }
  }

  claim every lane in 0..@width {
    every other: Place {
      if (old self).has_at(lane, other) { @has_at(lane, other) }
    }
  }

  at = @parties.partition_point(party => party.place > place)
  if at == @parties.size or @parties[at].place != place {
    if lanes is :listed([]) { return }
    @parties.insert(at, Party { place, lanes })
  } else if edit @parties[at].lanes is :listed(present) and lanes is :listed(more) {
    prove every lane in more {
      lanes.has(lane, @width) and not (old @parties)[at].lanes.has(lane, @width)
    }

    present.extend(more)
  } else {
    panic("a particle is only in one party")
  }

  if @parties[at].lanes is :listed(all) and all.size == @width and not @keeps_order {
    proof lanes_are_few(all, @width)
    @parties[at].lanes = :whole
  }
}

// Adds each lane at the place that goes with it.
internal fn Queue.add_each(edit self, lanes: [u32], places: [Place]) {
  proved require places.size == lanes.size
    and are_lanes(lanes, @width)
    and every lane in lanes { not @has(lane) }
  claim every lane in 0..@width {
    @has(lane) == ((old self).has(lane) or any each in lanes { each == lane })
  }

  claim every i, lane in lanes { @has_at(lane, places[i]) }

  var parties = parties_of(lanes, places, @width)
  spec all = parties
  for k in 0..parties.size {
    invariant parties.size == all.size and every j in k..all.size { parties[j] == all[j] }
    invariant every lane in 0..@width {
      @has(lane)
        == ((old self).has(lane) or any j in 0..k {
          any each in all[j].1 { each == lane }
        })
    }

    invariant every j in 0..k {
      every lane in all[j].1 { @has_at(lane, all[j].0) }
    }

    @add(parties[k].0, :listed(parties[k].1.take()))
  }
}

fn parties_of(lanes: [u32], places: [Place], width: Size) -> List<(Place, List<u32>)> {
  proved require places.size == lanes.size and are_lanes(lanes, width)
  claim every k, (place, members) in result {
    are_members(members, place, lanes, places, lanes.size)
      and are_lanes(members, width)
      and every j in 0..k { result[j].0 != place }
  }

  claim every i, lane in lanes {
    any (place, members) in result { place == places[i] and members.has(lane) }
  }

  var parties = Map<Place, List<u32>>(), at = 0
  for i, lane in lanes {
    invariant every place, members in parties {
      are_members(members, place, lanes, places, i) and are_lanes(members, width)
    }

    invariant every j in 0..i {
      parties.get(places[j]) is some(members) and members.has(lanes[j])
    }

    place = places[i]
    if i == 0 or parties.key_at(at) != place { at = parties.position_or_insert(place, []) }
    parties.value_at(at).push(lane)
  }

  parties.into_list()
}

// Each member is one of the first `end` lanes, and goes with this place.
spec fn are_members(members: [u32], place: Place, lanes: [u32], places: [Place], end: Int) -> Bool {
  end <= lanes.size == places.size and every member in members {
    any i in 0..end { lanes[i] == member and places[i] == place }
  }
}
