// Finds which fault to report, for a step that's known to have one.
//
// Which of several faults a step meets first depends on how the particles are grouped, and no
// answer may depend on the size of a block. So the fault to report is the first one that they meet
// when they're run in batches of a fixed size, a batch at a time.

part of block

// A block's size is a multiple of this, and so makes no difference.
internal const fault_batch = 128

// Call this in place of the step, and take no other after it. It finds the first batch that has a
// fault by trying copies of the blocks, and then runs that batch alone.
internal fn first_fault(
  edit blocks: [Block],
  edit memory: Memory?,
  logs: [F64],
  context: Context,
) -> Fault {
  proved require every block in blocks { block.is_at_rest(context.ancestry) }

  var tables = copy memory
  for k in 0..blocks.size {
    own_logs = logs[blocks[k].group.first..][..blocks[k].group.width]
    var first: Size = 0, end = own_logs.size.ceil_div(fault_batch)
    if not blocks[k].has_fault(first, end, own_logs, context, memory, edit tables) { continue }

    // A slip in the records shows in every batch, so the first is tried before the rest are halved.
    var middle: Size = 1
    while end - first > 1 {
      if blocks[k].has_fault(first, middle, own_logs, context, memory, edit tables) {
        end = middle
      } else {
        first = middle
      }

      middle = (first + end) / 2
    }

    if blocks[k].fault_in(first, end, own_logs, context, edit memory) is some(fault) {
      return fault
    }
  }

  panic("the same seed gives the same fault")
}

// Tries some batches on a copy of the block, with `tables` as their page tables. After a fault
// they'll be tried again, so it then restores those from `memory`.
fn Block.has_fault(
  self,
  first: Size,
  end: Size,
  logs: [F64],
  context: Context,
  memory: Memory?,
  edit tables: Memory?,
) -> Bool {
  proved require @is_at_rest(context.ancestry)

  var trial = copy self
  if trial.fault_in(first, end, logs, context, edit tables) is none { return false }
  tables = none  // This frees them before the next copy is made.
  tables = copy memory
  true
}

// Runs just the particles in the batches from `first` to `end`, and returns any fault that they
// meet by their next observation. The block can't take a step after this.
//
// The others are dropped, and so is each one that observes. Otherwise they'd need a column for
// every word that the running ones write, even one that's the same for all.
fn Block.fault_in(
  edit self,
  first: Size,
  end: Size,
  logs: [F64],
  context: Context,
  edit memory: Memory?,
) -> Fault? {
  proved require @is_at_rest(context.ancestry)

  var unused = copy logs
  width = @group.width
  all = replace(edit @paused, Queue.new(width))
  @waiting = batches_of(all, first, end, logs)
  while @waiting.pop() is some(party) {
    start = party.place
    _ = @group.swap_lanes(take party.lanes)
    @run_group(start, context, edit memory, edit unused) catch fault { return fault }

    // Nobody waits at a meeting, since the others may not be here.
    if @paused.pop() is some(met) and context.program.is_meeting(met.place) {
      @waiting.add(met.place, take met.lanes)
    }
  }

  none
}

// Leaves out the particles that are ruled out.
//
// A group's fault is that of its first lane to have one, so the lanes' order mustn't depend on the
// block's size either. They start sorted, and the queue keeps their order. An ordinary one would
// sort them again when they met after a branch, but only if the batch were the whole block.
fn batches_of(all: Queue, first: Size, end: Size, logs: [F64]) -> Queue {
  claim result.width == all.width

  var queue = Queue.keeping_order(all.width)
  for k, party in all.parties {
    invariant every lane in 0..all.width {
      if queue.has(lane) {
        any j in 0..k { all.parties[j].lanes.has(lane, all.width) }
      }
    }

    lanes = party.lanes.only(all.width, lane => {
      first <= lane / fault_batch < end and logs[lane] != impossible
    })

    queue.add(party.place, :listed(lanes.sorted()))
  }

  queue
}
