// Reads and writes one word of one particle, as a group of one.

import ./memory { Memory, page_words }

pub fn load(memory: Memory, particle: u32, address: Size) -> F64 {
  var pages = [u32(0)]
  memory.find_pages([particle], edit pages, _ => address / page_words)
  memory.word(pages[0], address)
}

pub fn store(edit memory: Memory, particle: u32, address: Size, value: F64) {
  var pages = [u32(0)]
  memory.own_pages([particle], edit pages, _ => address / page_words)
  memory.word(pages[0], address) = value
}
