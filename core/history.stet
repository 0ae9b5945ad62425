// Tells what a model made from what it didn't, by a fingerprint of the calls that built it.
//
// Two models have the same fingerprint for as long as they're given the same calls. So a copy keeps
// what was made before it, and a model needs no name, clock or randomness.

import splitmix

// Where a thing came from: its number in its model, and the model's fingerprint when it was made.
internal type Origin { number: Size, fingerprint: u64 }

// A model notes each call, and then all its arguments. Two models that differed only in something
// that's left out couldn't be told apart.
internal type Note =
  | variable
  | set
  | array
  | put
  | records
  | draw
  | observe
  | insist
  | when
  | when_else
  | repeat
  | function
  | call
  // The rest are parts of arguments.
  | number
  | load
  | look_up
  | unary
  | binary
  | own_thing
  | other_thing

internal type History {
  fingerprint: u64 = 0,
  made: List<u64> = [],  // The fingerprint of each origin so far.
  open_bodies: List<Origin> = [],  // Those of the branches, loops and functions that it's inside.
  internal readonly is_mixed_up: Bool = false,  // Whether a statement used what isn't the model's.
}
  // Nothing stops belonging to a model, and a mix-up is never forgotten.
  claim every method {
    (every origin: Origin {
      if (old self).has(origin) { @has(origin) }
    }) and (@is_mixed_up or not old @is_mixed_up)
  }

internal fn History.new() -> History { History {} }

// Whether the model's program means nothing as it stands.
internal fn History.is_refused(self) -> Bool { @is_mixed_up or not @open_bodies.is_empty() }

internal fn History.has(self, origin: Origin) -> Bool {
  @made.get(origin.number) == origin.fingerprint
}

// Returns the origin of something that's made now.
internal fn History.make(edit self) -> Origin {
  claim @has(result) and not (old self).has(result)

  @made.push(@fingerprint)
  Origin { number: @made.size - 1, fingerprint: @fingerprint }
}

// Notes that a statement uses something, which may not be this model's.
internal fn History.use(edit self, origin: Origin) {
  claim @is_mixed_up == (old @is_mixed_up or not (old self).has(origin))

  if @has(origin) { return @note(:own_thing, u64(origin.number)) }
  @note(:other_thing)
  @is_mixed_up = true
}

internal fn History.open_body(edit self) -> Origin {
  claim @is_refused()

  opening = @make()
  @open_bodies.push(opening)
  opening
}

// The body's closure may have swapped the model for one that isn't directly inside that body.
internal fn History.close_body(edit self, opening: Origin) {
  @use(opening)
  if @open_bodies.pop() != opening { @is_mixed_up = true }
}

internal fn History.note(edit self, kind: Note, detail: u64 = 0) {
  @fingerprint = splitmix.mix((@fingerprint +% key(Int(kind))) ^ detail)
}

// Each value is mixed with its position, and not with those before it, which is much faster.
internal fn History.note_records(edit self, values: [F64]) {
  var sum: u64 = 0
  for i, value in values { sum = sum +% splitmix.mix(key(i) ^ value.bits()) }
  @note(:records, sum)
}

fn key(number: Size) -> u64 { u64(number + 1) *% splitmix.increment }
