// The pages that one block of particles writes to. Each holds one number for each of the particles.

import ./columns { row }

internal type Page = Size

// A page is kept while a variable, an element or the stack owns it, so assigning copies nothing.
internal type Pages {
  width: Size,
  lists: List<List<F64>> = [],
  owners: List<Size> = [],
  vacant: List<Page> = [],
  spare: List<List<F64>> = [],
}

const most_spares = 32

internal fn Pages.new(particles: Size) -> Pages { Pages { width: particles.round_up(row) } }

internal inline fn Pages.at(self, page: Page) -> [F64] { @lists[page] }

internal spec fn Pages.numbers(self, page: Int) -> [F64] {
  if 0 <= page < @lists.size { @lists[page] } else { [] }
}

// Returns a list to fill and then `add`, with any numbers in it.
internal fn Pages.blank(edit self) -> List<F64> { @spare.pop() else List.filled(@width, 0.0) }

internal fn Pages.add(edit self, take list: List<F64>) -> Page {
  if @vacant.pop() is some(page) {
    (@lists[page], @owners[page]) = (list, 1)
    return page
  }

  @lists.push(list)
  @owners.push(1)
  @lists.size - 1
}

internal fn Pages.add_owner(edit self, page: Page) { @owners[page] += 1 }

internal fn Pages.remove_owner(edit self, page: Page) {
  @owners[page] -= 1
  if @owners[page] > 0 { return }
  @vacant.push(page)
  list = @lists[page].take()
  if @spare.size < most_spares { @spare.push(list) }
}

// Trades one owner's share of a page for a list that it can change.
internal fn Pages.withdraw(edit self, page: Page) -> List<F64> {
  @owners[page] -= 1
  if @owners[page] == 0 {
    @vacant.push(page)
    return @lists[page].take()
  }

  var list = @blank()
  list.copy_from(@lists[page])
  list
}

internal fn Pages.in_use(self) -> Int { @lists.size - @vacant.size }
