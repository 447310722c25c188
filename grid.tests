import ./model

test "bands and rows put each symbol in the cell that its row and column name" {
  width = each(1, 15, 16, 17, 32, 45)
  from = each(0, 1, width - 1, 3 * width + 7)
  count = each(0, 1, width + 1, 8 * width - 1, 8 * width, 8 * width + 1, 19 * width + 3)

  // The columns are laid out backward, and no longer than they have to be.
  rows = (from + count).ceil_div(width)
  var table = List.filled(table_size(width), u8(0))
  for column in 0..width { set_start(edit table, column, (width - 1 - column) * rows) }

  symbols = model.noise(count)
  var cells = List.filled(width * rows * 2, u8(0xee)), expected = copy cells
  for at in 0..count {
    cell = (width - 1 - (from + at) % width) * rows + (from + at) / width
    expected[2 * cell] = symbols.bytes[at]
    expected[2 * cell + 1] = u8(symbols.flags[at])
  }

  scatter(edit cells, table, from, symbols.bytes, symbols.flags)
  expect cells == expected

  var loaded = model.noise(count, seed: 2)
  gather(expected, table, from, edit loaded.bytes, edit loaded.flags)
  expect loaded == symbols
}
