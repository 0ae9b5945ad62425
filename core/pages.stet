// The pages that one block of particles writes to. Each holds one number for each of the particles.

import ./columns { row }

internal type Page = Size

// A page is kept while a variable, an element or the stack owns it, so assigning copies nothing.
internal type Pages {
  width: Size,
  lists: List<List<F64>> = [],
  owners: List<Size> = [],
  vacant: List<Page> = [],
  spare: List<List<F64>> = [],
}
  claim @lists.size == @owners.size
  // A page is only used again once nothing owns it.
  claim every j, page in @vacant {
    page < @owners.size and @owners[page] == 0 and every i in 0..j { @vacant[i] != page }
  }

internal spec fn Pages.owner_count(self, page: Int) -> Int {
  if 0 <= page < @owners.size { @owners[page] } else { 0 }
}

// One page has gained or lost an owner. No page that was owned and still is has changed.
spec fn Pages.differ_by(self, before: Pages, changed: Page, owners: Int) -> Bool {
  every page: Page {
    @owner_count(page) == before.owner_count(page) + (if page == changed { owners } else { 0 })
      and if @owner_count(page) > 0 and before.owner_count(page) > 0 {
        identical(@numbers(page), before.numbers(page))
      }
  }
}

const most_spares = 32

internal fn Pages.new(particles: Size) -> Pages { Pages { width: particles.round_up(row) } }

internal inline fn Pages.at(self, page: Page) -> [F64] { @lists[page] }

internal spec fn Pages.numbers(self, page: Int) -> [F64] {
  if 0 <= page < @lists.size { @lists[page] } else { [] }
}

// Returns a list to fill and then `add`, with any numbers in it.
internal fn Pages.blank(edit self) -> List<F64> { @spare.pop() else List.filled(@width, 0.0) }

internal fn Pages.add(edit self, take list: List<F64>) -> Page {
  claim @differ_by(old self, result, 1) and identical(@numbers(result), list)

  if @vacant.pop() is some(page) {
    (@lists[page], @owners[page]) = (list, 1)
    return page
  }

  @lists.push(list)
  @owners.push(1)
  @lists.size - 1
}

internal fn Pages.add_owner(edit self, page: Page) {
  proved require @owner_count(page) > 0
  claim @differ_by(old self, page, 1)

  @owners[page] += 1
}

internal fn Pages.remove_owner(edit self, page: Page) {
  claim @differ_by(old self, page, -1)

  @owners[page] -= 1
  if @owners[page] > 0 { return }
  @vacant.push(page)
  list = @lists[page].take()
  if @spare.size < most_spares { @spare.push(list) }
}

// Trades one owner's share of a page for a list that it can change.
internal fn Pages.withdraw(edit self, page: Page) -> List<F64> {
  claim @differ_by(old self, page, -1) and identical(result, (old self).numbers(page))

  @owners[page] -= 1
  if @owners[page] == 0 {
    @vacant.push(page)
    return @lists[page].take()
  }

  var list = @blank()
  list.copy_from(@lists[page])
  list
}

internal fn Pages.in_use(self) -> Int { @lists.size - @vacant.size }
