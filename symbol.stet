// The terms for claims about a stream. None of this is compiled.

// A byte and its doubt flag, which the code keeps in two slices.
pub spec data Symbol { byte: u8, is_doubted: Bool }

pub spec fn filler() -> Symbol { Symbol { byte: 0, is_doubted: false } }

pub spec fn fillers(count: Int) -> [Symbol] {
  require count >= 0

  claim result.size == count and every held in result { held == filler() }

  range_list(0, count).map(_ => filler())
}

pub spec fn symbols(bytes: [u8], flags: [Bool]) -> [Symbol] {
  require flags.size == bytes.size

  claim result.size == bytes.size

  range_list(0, bytes.size).map(at => Symbol { byte: bytes[at], is_doubted: flags[at] })
}

// A stream is taken to have filler before its start.
pub spec fn symbol_at(stream: [Symbol], at: Int) -> Symbol {
  if 0 <= at < stream.size { stream[at] } else { filler() }
}
