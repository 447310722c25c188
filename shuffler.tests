import ./model { Symbols }

fn through(layout: Layout, end: End, take symbols: Symbols, chunk: Int) -> Symbols {
  var shuffler = Shuffler(layout, [], end)
  for from in 0..symbols.size() by chunk {
    to = min(from + chunk, symbols.size())
    shuffler.run(edit symbols.bytes[from..to], edit symbols.flags[from..to])
  }

  symbols
}

// The wire has to be the plain interleaver's, and the message has to come back after the delay.
fn check_both_ends(layout: Layout, size: Int, chunk: Int) {
  message = model.noise(size)
  var input = copy message, output = model.filler(layout.delay)
  input.extend(model.filler(layout.delay))
  output.extend(message)

  wire = through(layout, :sending, input, chunk)
  expect wire == model.sent(layout, message)
  expect through(layout, :receiving, wire, chunk) == output
}

test "every small layout runs as its plain interleaver does" {
  chunk = each(1, 5, 2000)
  for layout in model.layouts(each(1..=12), 6) { check_both_ends(layout, 1500, chunk) }
}

// The stream is long enough for the delay lines to be moved back several times.
test "a long stream runs as it does in the plain interleaver" {
  layout = each(
    Layout(7, :helical(30)),
    Layout(51, :helical(8)),
    Layout(204, :staggered(12, 17)),
    Layout(207, :staggered(52, 4)),
    Layout(40, :rectangular(33)),
    Layout(3, :rectangular(500)),
    Layout(500, :rectangular(3)),
  )

  check_both_ends(layout, 40_000, chunk: each(1, 47, 500, 100_000))
}

test "a codeword that's too long to design for can be streamed" {
  check_both_ends(Layout(65_537, :staggered(5, 3)), 2 * 65_537, chunk: 5000)
}

type Length = Int where 1 <= it <= 70
type Chunk = Int where 1 <= it <= 2500

test "any layout runs as its plain interleaver does, in chunks of any size" (
  codeword: Length,
  pick: u16,
  chunk: Chunk,
) {
  choices = model.layouts(codeword, 20).filter(layout => layout.delay <= 5000)
  check_both_ends(choices[Int(pick) % choices.size], 5000, chunk)
}

// These are 48 columns wide, and a piece of just under 24 rows uses all of a queue's spare room.
test "the longest pieces fit, from every column" {
  layout = each(Layout(48, :helical(5)), Layout(48, :staggered(3, 2)))
  check_both_ends(layout, 50 * 24 * 48, chunk: each(24 * 48 - 1, 24 * 48, 24 * 48 + 1))
}

test "a used shuffler that's restarted partway runs as if it had only taken filler" {
  (end, elapsed) = (each(End.all), each(0, 1, 7, 47, 48, 59, 1001))
  for layout in model.layouts(each(1, 2, 5, 6), 4) {
    var shuffler = Shuffler(layout, [], end), stale = model.noise(100, seed: 2)
    shuffler.run(edit stale.bytes, edit stale.flags)
    shuffler.restart(layout, elapsed)

    var symbols = model.noise(600), whole = model.filler(elapsed)
    whole.extend(symbols)
    shuffler.run(edit symbols.bytes, edit symbols.flags)
    expect symbols == through(layout, end, whole, 100).part(elapsed, elapsed + 600)
  }
}

test "the size of the largest layouts' buffers can be asked for" {
  huge = 1 << 56
  for layout in [
    Layout(huge, :rectangular(1)),
    Layout(huge - 1, :helical(2)),
    Layout(2, :helical(huge - 1)),
    Layout(2, :rectangular(huge / 2)),
    Layout(huge, :staggered(2, huge / 2)),
  ] {
    expect buffer_size(layout) >= layout.delay
  }
}
