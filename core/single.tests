// Reads and writes one word of one particle, as a group of one.

import ./memory { Memory }

pub fn load(memory: Memory, particle: u32, address: Size) -> F64 {
  var out = [0.0]
  memory.load([particle], [address], edit out)
  out[0]
}

pub fn store(edit memory: Memory, particle: u32, address: Size, value: F64) {
  memory.store([particle], [address], :one(value))
}
