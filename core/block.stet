// A block of particles, which goes from one observation to the next.
//
// A block writes only to its own pages and streams, so each can have a core.

part fault_search, interpreter, waking

import cpu/simd512
import ./ancestry { Ancestry }
import ./columns { Numbers, partition, picked, row, update }
import ./drawing
import ./families { Family, is_count }
import ./fault { Fault }
import ./formula { Operation, Span }
import ./group { Group, address_of }
import ./layout { Layout }
import ./losses { Losses }
import ./memory { Memory }
import ./program { Place, Program }
import ./queue { Lanes, Queue, are_lanes }
import ./streams { Bank, gather_streams, scatter_streams, spare_bank, stream_at, stream_start }
import ./tape { Tape }
import ./turns { Position, Turn }
import ./weighing { check_parameters, weigh }
import ./weights { Tally, impossible }
import ./words { Words, stack_leaves_words }

// What every block reads.
internal data Context { program: read Program, layout: read Layout, ancestry: read Ancestry }

internal type Block {
  internal readonly group: Group,
  internal readonly words: Words = Words.new(),
  // Those that have observed, reached a meeting or finished. One that's ruled out is dropped when
  // the next step begins, so that the model can rely on what it has insisted on.
  internal readonly paused: Queue,
  waiting: Queue,
  // A stream belongs to a particle's number and is never cloned, so clones draw separate numbers.
  // It also makes the draws independent of the order in which the particles are run.
  internal readonly streams: List<Bank>,
  group_streams: List<Bank> = [],
  internal readonly tapes: List<Tape> = [],  // One for each particle, or none if it isn't renewed.
  internal readonly has_observed: Bool = false,
  internal readonly tally: Tally = Tally {},
  losses: Losses = Losses {},              // Those of the latest step.
  internal readonly fault: Fault? = none,  // After one, the block can't take another step.
}
  claim @paused.width == @group.width and @waiting.width == @group.width
  // No particle is in both queues.
  claim every lane in 0..@group.width { not (@paused.has(lane) and @waiting.has(lane)) }
  // Each page's count of owners is right, so none is lost or used twice.
  claim @words.are_counted(@group)

// No register is waiting to be written back, and no view is out of date.
internal spec fn Block.is_at_rest(self, ancestry: Ancestry) -> Bool {
  @words.are_flushed() and @group.sees(ancestry)
}

spec fn Block.is_current(self, ancestry: Ancestry) -> Bool { @words.are_current(@group, ancestry) }

// The particles that were paused or waiting have all the words and the streams that they had.
spec fn Block.spares_others(self, before: Block, ancestry: Ancestry) -> Bool {
  @is_current(ancestry) and every lane in 0..@group.width {
    if before.is_queued(lane) and not before.group.has(lane) {
      stream_at(@streams, lane) == stream_at(before.streams, lane) and every address: Int {
        identical(
          @words.value(address, lane, @group, ancestry),
          before.words.value(address, lane, before.group, ancestry),
        )
      }
    }
  }
}

spec fn spares_tables(group: Group, memory: Memory?, before: Memory?) -> Bool {
  if before is some(was) { memory is some(now) and group.spares_others(now, was) }
}

internal spec fn Block.is_idle(self) -> Bool { @fault is none and @waiting.parties.is_empty() }

// Between steps, every particle that isn't ruled out is paused at some place.
internal spec fn Block.is_paused(self, logs: [F64]) -> Bool {
  @is_idle() and logs.size == @group.width and every lane, log in logs {
    if log > impossible { @paused.has(lane) }
  }
}

spec fn Block.is_queued(self, lane: Int) -> Bool { @paused.has(lane) or @waiting.has(lane) }

// The group's particles are in neither queue.
spec fn Block.is_running(self) -> Bool {
  every lane in 0..@group.width { not (@group.has(lane) and @is_queued(lane)) }
}

// Just the particles that were queued or running before are now queued.
spec fn Block.has_requeued(self, before: Block) -> Bool {
  every lane in 0..@group.width {
    @is_queued(lane) == (before.is_queued(lane) or before.group.has(lane))
  }
}

internal fn Block.new(first: Size, width: Size, seed: Int, is_taped: Bool) -> Block {
  claim result.group.first == first and result.group.width == width
  claim result.is_idle() and every lane in 0..width { result.paused.has(lane) }
  claim result.words.are_flushed() and result.group.has_no_views()
  claim every lane in 0..width {
    stream_at(result.streams, lane) == stream_start(seed, first + lane + 1)
  }

  Block {
    group: Group.new(first, width),
    paused: Queue.all_at(0, width),
    waiting: Queue.new(width),
    streams: List.filled_by(width.ceil_div(row), i => Bank.new(seed, first + i * row + 1)),
    tapes: if is_taped { List.filled(width, Tape.of([])) } else { [] },
  }
}

// Starts again after a resampling, with nothing written and the particles at these places.
internal fn Block.inherit(edit self, take places: Queue) {
  proved require places.width == @group.width and @is_idle() and @words.are_flushed()
  claim @has_inherited(old self, places)

  @words.clear(edit @group)
  @group.forget_views()
  (@paused, @tally) = (places, Tally {})
}

// Goes back to the start of the model, with nothing written.
internal fn Block.rewind(edit self, take tapes: List<Tape>) {
  proved require @is_idle() and @words.are_flushed()
  claim @has_rewound(old self)

  @inherit(Queue.all_at(0, @group.width))
  @tapes = tapes
}

internal spec fn Block.has_rewound(self, before: Block) -> Bool {
  @has_inherited(before, @paused) and every lane in 0..@group.width { @paused.has_at(lane, 0) }
}

internal spec fn Block.has_inherited(self, before: Block, places: Queue) -> Bool {
  @is_idle()
    and @paused == places
    and @streams == before.streams
    and @words.are_flushed()
    and @group.has_no_views()
    and @words.written.is_empty()
    and @group.first == before.group.first
    and @group.width == before.group.width
}

// Runs the particles that move in this turn. `logs` are the particles' weights, from which `best`
// is first subtracted. There's a `memory` if any array is in page tables.
internal fn Block.advance(
  edit self,
  turn: Turn,
  context: Context,
  edit memory: Memory?,
  edit logs: [F64],
  best: F64,
) {
  require logs.size == @group.width
  proved require @is_at_rest(context.ancestry)
  claim identical(@tally, Tally.of(logs))
  claim if (old self).is_paused(old logs) and @fault is none { @is_paused(logs) }
  claim if @fault is none { @is_at_rest(context.ancestry) }

  if best != 0.0 { add_logs(:one(-best), :whole, edit logs) }
  @wake_for(turn, context, logs, is_any_ruled_out: @tally.worst - best == impossible)
  if turn is :step { (@has_observed, @losses) = (false, Losses {}) }
  @run_waiting(context, edit memory, edit logs) catch fault { @fault = fault }
  @tally = Tally.of(logs)
}

// Subtracts `best` from the logs, which makes room to add what the latest step rounded off them.
internal fn Block.restore_losses(self, edit logs: [F64], best: F64) {
  claim stay_ruled_out(old logs, logs)

  add_logs(:one(-best), :whole, edit logs)
  add_logs(:many(@losses.amounts), :listed(@losses.lanes), edit logs)
}

// A particle that was ruled out still is.
internal spec fn stay_ruled_out(before: [F64], logs: [F64]) -> Bool {
  logs.size == before.size and every lane, log in logs {
    if log > impossible { before[lane] > impossible }
  }
}
