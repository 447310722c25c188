import ./model { Symbols }

fn through(
  layout: Layout,
  period: Count,
  end: End,
  take symbols: Symbols,
  chunk: Count,
) -> Symbols {
  var buffer = List.filled(buffer_size(layout, period), u8(0))
  var lines = DelayLines(layout, period, end, edit buffer)
  expect lines.queued == queued_cells(layout, lines.width)
  for from in 0..symbols.size() by chunk {
    to = min(from + chunk, symbols.size())
    lines.run(edit buffer, edit symbols.bytes[from..to], edit symbols.flags[from..to])
  }

  symbols
}

// The stream is long enough for the queues to be moved back several times.
test "a long stream is sent as the plain interleaver sends it, and comes back after the delay" {
  (layout, period) = each(
    (Layout(7, :helical(30)), 7),
    (Layout(51, :helical(8)), 51),
    (Layout(204, :staggered(12, 17)), 12),
  )

  chunk = each(1, 47, 500, 100_000)
  message = model.noise(40_000)
  var input = copy message, output = model.filler(layout.delay)
  input.extend(model.filler(layout.delay))
  output.extend(message)

  wire = through(layout, period, :sending, input, chunk)
  expect wire == model.sent(layout, message)
  expect through(layout, period, :receiving, wire, chunk) == output
}
