// Turns a choice of parents into clones, each with its parent's words and place.

part of population

// Returns each particle's parent, for the claims to name.
fn Population.resample(edit self) -> ProofOnly<List<Int>> {
  proved require @weights.is_settled and @is_paused()
  claim @size() == (old self).size() and @is_paused()
  claim every log in @weights.logs { log == 0.0 }

  // A clone keeps its own stream, and doesn't get its parent's.
  claim every i in 0..@size() { @stream(i) == (old self).stream(i) }

  // No parent is ruled out or replaced, and each particle gets its share to within one.
  claim are_fair_parents(result, tickets_of((old @weights).relative()))
  claim every parent in result { (old @weights).logs[parent] > impossible }

  // They're the plain resampler's choice, from the machine's own stream.
  claim every i, parent in plain_parents((old @weights).relative(), old @resampling_stream) {
    parent == result[i]
  }

  // Each particle has all of its parent's words.
  claim every i, parent in result {
    every address: Size {
      identical(@word(i, address), (old self).word(parent, address))
    }
  }

  claim if old @crew.memory is some(was) {
    @crew.memory is some(now)
      and every i, parent in result { now.has_words_of(u32(i), was, u32(parent)) }
  }

  // Each particle is at its parent's place in the model.
  claim every i, parent in result {
    any place: Place { (old self).has_at(parent, place) and @has_at(i, place) }
  }

  var ranks = @spare_ranks.take()
  ranks.grow_to(@size(), 0)
  @selection.choose(@weights.relative(), edit @resampling_stream, edit ranks)
  spec parents = @selection.parents_by(ranks)
  if edit @crew.memory is some(memory) { memory.clone_all(@selection.parents(ranks)) }
  var queues = @parents_places(ranks)
  @hand_down(edit ranks)
  @spare_ranks = ranks
  @ancestry.prune_if_due()
  restart(edit @crew.blocks, queues)
  @weights.level()
  prove every i in 0..parents.size {
    every address: Size { identical(@word(i, address), @ancestry.value(address, i)) }
  } by {
    finding_a_particle(self, i)
  }

  proof_only(parents)
}

fn restart(edit blocks: [Block], take queues: List<Queue>) {
  proved require queues.size == blocks.size and every k, block in blocks {
    block.is_idle() and block.words.are_flushed() and queues[k].width == block.group.width
  }

  claim every k, block in blocks { block.has_inherited((old blocks)[k], queues[k]) }

  var left = queues
  parallel.each_index(blocks.size, k => {
    invariant every j, block in blocks {
      if j < k {
        block.has_inherited((old blocks)[j], queues[j])
      } else {
        identical(block, (old blocks)[j]) and left[j] == queues[j]
      }
    }

    blocks[k].inherit(replace(edit left[k], Queue.new(0)))
  })
}

// These four are what a resampling collects from the survivors.
data Links { links: [u32], block_size: Size }

Links is Source {
  Item = u32

  spec fn has(self, block: Int, lane: Int, item: u32) -> Bool {
    is_item(item, @links, block * @block_size + lane)
  }

  fn read(self, block: Size, lanes: [u32], edit out: [u32]) {
    gather(@links[block * @block_size..], lanes, edit out)
  }
}

data Places { blocks: [Block] }

Places is Source {
  Item = Place

  spec fn has(self, block: Int, lane: Int, item: Place) -> Bool {
    @blocks.get(block) is some(found)
      and (not found.paused.has(lane) or found.paused.has_at(lane, item))
  }

  fn read(self, block: Size, lanes: [u32], edit out: [Place]) {
    gather(@blocks[block].paused.places(), lanes, edit out)
  }
}

data Founders { block_size: Size }

Founders is Source {
  Item = F64
  spec fn has(self, _block: Int, _lane: Int, _item: F64) -> Bool { true }
  fn read(self, block: Size, lanes: [u32], edit out: [F64]) {
    for i, lane in lanes { out[i] = F64(block * @block_size + lane) }
  }
}

data WordsAt { address: Int, blocks: [Block], ancestry: read Ancestry }

WordsAt is Source {
  Item = F64

  spec fn has(self, block: Int, lane: Int, item: F64) -> Bool {
    @blocks.get(block) is some(found)
      and identical(item, found.words.value(@address, lane, found.group, @ancestry))
  }

  fn read(self, block: Size, lanes: [u32], edit out: [F64]) {
    @blocks[block].words.read_lanes(@address, lanes, @blocks[block].group, @ancestry, edit out)
  }
}

// Where each block's particles are once they've become clones.
fn Population.parents_places(self, ranks: [u32]) -> List<Queue> {
  spec survivors = @selection.survivors()
  proved require @is_paused()
    and ranks.size == @size()
    and every rank in ranks { rank < survivors.size }
  proved require every survivor in survivors {
    0 <= survivor < @size() and @weights.logs[survivor] > impossible
  }

  claim result.size == @crew.blocks.size
  claim every k, queue in result {
    queue.width == @crew.blocks[k].group.width and every lane in 0..queue.width { queue.has(lane) }
  }

  claim every i, rank in ranks {
    any place: Place {
      @has_at(survivors[rank], place)
        and result.get(i / @crew.block_size) is some(queue)
        and queue.has_at(i % @crew.block_size, place)
    }
  }

  if common_place(@crew.blocks) is some(place) {
    queues = @crew.blocks.map(block => Queue.all_at(place, block.group.width))
    prove every i, rank in ranks {
      @has_at(survivors[rank], place)
        and queues.get(i / @crew.block_size) is some(queue)
        and queue.has_at(i % @crew.block_size, place)
    } by {
      finding_a_particle(self, i)
      finding_a_particle(self, survivors[rank])
    }

    return queues
  }

  var places = List.filled(@selection.survivor_count(), Place(0))
  @selection.fill(edit places, Places { blocks: @crew.blocks })
  queues = parallel.map(
    @crew.blocks,
    block => Queue.of(picked(places, ranks[block.group.first..][..block.group.width])),
  )
  prove every i, rank in ranks {
    @has_at(survivors[rank], places[rank])
      and queues.get(i / @crew.block_size) is some(queue)
      and queue.has_at(i % @crew.block_size, places[rank])
  } by {
    finding_a_particle(self, i)
    finding_a_particle(self, survivors[rank])
  }

  queues
}

proof fn finding_a_particle(population: Population, particle: Int) {
  (k, lane) = (particle / population.crew.block_size, particle % population.crew.block_size)

  require 0 <= particle < population.size()

  claim 0 <= k < population.crew.blocks.size and 0 <= lane < population.crew.blocks[k].group.width
  claim population.crew.blocks[k].group.first + lane == particle
}

// The place that all the paused particles are at, if there's just one.
fn common_place(blocks: [Block]) -> Place? {
  claim if result is some(place) {
    every block in blocks {
      every party in block.paused.parties { party.place == place }
    }
  }

  first = try blocks.first_where(block => not block.paused.parties.is_empty())
  place = first.paused.parties[0].place
  if blocks.all(block => block.paused.parties.all(party => party.place == place)) {
    place
  } else {
    none
  }
}

// A word that no model can name, with the number of the first particle that each descends from.
const founder_address = -1

// Adds the survivors to the ancestry, with all that they've written.
fn Population.hand_down(edit self, edit ranks: List<u32>) {
  spec parents = (old @selection).parents_by(old ranks)
  proved require @has_survivors() and every rank in ranks { rank < @selection.survivors().size }
  claim every i, parent in parents {
    every address: Size {
      identical(@ancestry.value(address, i), (old self).word(parent, address))
    }
  }

  bequests = @bequests()
  rows = @selection.survivor_count()
  var kept = List<u32>()
  if @ancestry.links() is some(links) {
    kept = List.filled(rows, u32(0))
    @selection.fill(edit kept, Links { links, block_size: @crew.block_size })
  }

  @ancestry.descend(rows, edit ranks, kept, proof_only(parents))
  bequeath_all(edit @ancestry, bequests, proof_only(old self), proof_only(old ranks))
  if @ancestry.resamplings == 1 {
    var founders = @ancestry.blank_values(rows)
    @selection.fill(edit founders, Founders { block_size: @crew.block_size })
    @ancestry.bequeath(founder_address, :values(founders))
  }
}

spec fn Population.has_survivors(self) -> Bool {
  every survivor in @selection.survivors() { 0 <= survivor < @size() }
}

// A bequest for one address.
data Legacy { address: Int, bequest: Bequest }

spec fn is_listed(address: Int, legacies: [Legacy], end: Int) -> Bool {
  any k in 0..min(end, legacies.size) { legacies[k].address == address }
}

// A bequest has what the survivors have at its address.
spec fn Population.has_left(self, legacy: Legacy) -> Bool {
  every rank, survivor in @selection.survivors() {
    identical(@word(survivor, legacy.address), match legacy.bequest {
      :same(x) => x
      :values(values) => number_at(values, rank)
      :like(twin) => @word(survivor, twin)
    })
  }
}

spec fn Population.has_left_all(self, legacies: [Legacy]) -> Bool {
  every k, legacy in legacies {
    @has_left(legacy) and if legacy.bequest is :like(twin) { is_listed(twin, legacies, k) }
  }
}

fn bequeath_all(
  edit ancestry: Ancestry,
  take legacies: List<Legacy>,
  from: ProofOnly<Population>,
  ranks: ProofOnly<List<u32>>,
) {
  spec parents = from.selection.parents_by(ranks)
  proved require ancestry.links() is some(links) and links == ranks and from.has_left_all(legacies)
  proved require every rank in ranks { rank < from.selection.survivors().size }
  proved require every address: Int {
    is_listed(address, legacies, legacies.size) or has_inherited(ancestry, address, from, parents)
  }

  claim every address: Int { has_inherited(ancestry, address, from, parents) }

  for k, legacy in take legacies {
    invariant ancestry.links() is some(links) and links == ranks
    invariant every address: Int {
      if is_listed(address, old legacies, k)
          or not is_listed(address, old legacies, old legacies.size) {
        has_inherited(ancestry, address, from, parents)
      }
    }

    prove from.has_left(legacy)
    prove every i, parent in parents {
      identical(ancestry.bequeathed(legacy.bequest, i), from.word(parent, legacy.address))
    }

    Legacy { address, bequest } = take legacy
    ancestry.bequeath(address, bequest)
  }
}

spec fn has_inherited(ancestry: Ancestry, address: Int, from: Population, parents: [Int]) -> Bool {
  every i, parent in parents {
    identical(ancestry.value(address, i), from.word(parent, address))
  }
}

// The survivors' values for each word that any of their blocks has written.
fn Population.bequests(edit self) -> List<Legacy> {
  proved require @has_survivors()
  claim @ancestry.is_like(old @ancestry) and (old self).has_left_all(result)
  claim every survivor in @selection.survivors() {
    every address: Int {
      is_listed(address, result, result.size)
        or identical((old self).word(survivor, address), (old @ancestry).value(address, survivor))
    }
  }

  var legacies = List<Legacy>(), earlier = Map<List<Holding>, Int>()
  fertile = @selection.fertile_blocks()
  addresses = written_addresses(@crew.blocks, fertile)
  for k, address in addresses {
    // Each bequest so far has what the survivors have at its address.
    invariant @ancestry.is_like(old @ancestry) and (old self).has_left_all(legacies)
    invariant legacies.size == k and every j, legacy in legacies { legacy.address == addresses[j] }
    invariant every held, twin in earlier {
      is_listed(twin, legacies, k) and (old self).holds(twin, fertile, held)
    }

    holdings = @holdings(address, fertile)
    prove (old self).holds(address, fertile, holdings)
    bequest: Bequest = if holdings[0] is :same(bits)
        and holdings.all(holding => holding == :same(bits)) {
      :same(F64.from_bits(bits))
    } else if earlier.get(holdings) is some(twin) {
      :like(twin)
    } else {
      earlier.put(holdings, address)
      var values = @ancestry.blank_values(@selection.survivor_count())
      @selection.fill(edit values, WordsAt { address, blocks: @crew.blocks, ancestry: @ancestry })
      :values(values)
    }

    prove (old self).has_left(Legacy { address, bequest })
    legacies.push(Legacy { address, bequest })
  }

  prove every survivor in @selection.survivors() {
    every address: Int {
      addresses.has(address)
        or identical((old self).word(survivor, address), (old @ancestry).value(address, survivor))
    }
  } by {
    finding_a_particle(old self, survivor)
  }

  legacies
}

fn written_addresses(blocks: [Block], chosen: [Size]) -> List<Int> {
  claim every k in chosen {
    k < blocks.size and every address, _ in blocks[k].words.written { result.has(address) }
  }

  var addresses = Set<Int>()
  for i, k in chosen {
    invariant every j in 0..i {
      chosen[j] < blocks.size
        and every address, _ in blocks[chosen[j]].words.written { addresses.has(address) }
    }

    for address, _ in blocks[k].words.written { addresses.add(address) }
  }

  addresses.keys()
}

// How each of these blocks holds a word.
fn Population.holdings(self, address: Int, blocks: [Size]) -> List<Holding> {
  claim @holds(address, blocks, result)

  blocks.map(k => @crew.blocks[k].words.holding(address, @ancestry))
}

spec fn Population.holds(self, address: Int, blocks: [Size], holdings: [Holding]) -> Bool {
  holdings.size == blocks.size and every j, k in blocks {
    k < @crew.blocks.size and every survivor in @selection.survivors() {
      if survivor / @crew.block_size == k {
        identical(
          @word(survivor, address),
          holdings[j].value(survivor % @crew.block_size, @crew.blocks[k].group, @ancestry),
        )
      }
    }
  }
}
