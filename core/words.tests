test "a write after a read of a shared word reaches only the group's own particles" {
  var ancestry = Ancestry.new(), ranks: List<u32> = [0, 0, 0]
  ancestry.descend(1, edit ranks, [], proof_only([0, 0, 0]))
  ancestry.bequeath(5, :values([10.0]))
  var words = Words.new(), group = Group.new(0, 3)

  // Either the clones still share the word, or each has it on a page that another word shares.
  if each(false, true) {
    for address in [5, 6] {
      words.load(5, edit group, ancestry)
      words.store(address, edit group, ancestry, is_alone: true)
    }
  }

  before = words.read_one(6, 0, group, ancestry)
  _ = group.swap_lanes(:listed([0, 2]))
  for _ in 0..2 {
    words.load(5, edit group, ancestry)
    group.push(:same(1.0))
    group.apply_binary(:add)
    words.store(5, edit group, ancestry, is_alone: false)
  }

  words.flush(edit group, ancestry)
  _ = group.swap_lanes(:whole)
  expect List.filled_by(3, lane => words.read_one(5, lane, group, ancestry)) == [12.0, 10.0, 12.0]
  expect words.read_one(6, 0, group, ancestry) == before
  words.clear(edit group)
  expect group.pages.in_use() == 0
}

test "words that are changed alike only share a page if they were alike before" {
  ancestry = Ancestry.new()
  var words = Words.new(), group = Group.new(0, 2)
  group.push(:same(7.0))
  words.store(2, edit group, ancestry, is_alone: true)
  _ = group.swap_lanes(:listed([1]))
  for x in [3.0, 4.0] {
    var list = group.blank()
    list[0] = x
    group.replace_top(0, :own, list)
    words.store(0, edit group, ancestry, is_alone: false)
    for address in [1, 2] {
      words.load(0, edit group, ancestry)
      words.store(address, edit group, ancestry, is_alone: false)
    }

    words.flush(edit group, ancestry)
  }

  _ = group.swap_lanes(:whole)
  expect List.filled_by(3, address => words.read_one(address, 0, group, ancestry))
    == [0.0, 0.0, 7.0]
  expect List.filled_by(3, address => words.read_one(address, 1, group, ancestry))
    == [4.0, 4.0, 4.0]
  expect group.pages.in_use() == 2
}
