import ./model

fn places(layout: Layout, count: Size) -> List<Int> { List.filled_by(count, i => layout.place(i)) }

test "each family, worked by hand" {
  expect places(Layout(3, :rectangular(2)), 9) == [2, 4, 6, 3, 5, 7, 8, 10, 12]
  expect places(Layout(3, :helical(2)), 9) == [0, 2, 4, 3, 5, 7, 6, 8, 10]
  expect places(Layout(6, :staggered(3, 1)), 9) == [0, 4, 8, 3, 7, 11, 6, 10, 14]
}

test "the interleavers of DVB and ATSC have their published delays" {
  expect Layout(204, :staggered(12, 17)).delay == 2244
  expect Layout(207, :staggered(52, 4)).delay == 10608
}

test "places and delays match the plain interleavers" {
  for codeword in 1..=12 {
    for layout in model.layouts(codeword, 7) {
      var waits = List<Int>()
      for place, sent in model.wire(codeword, layout.shape, 15 * codeword) {
        symbol = sent else continue
        expect layout.place(symbol) == place
        waits.push(place - symbol)
      }

      // A receiver can't be quicker than the symbol that waited longest.
      expect waits.size == 15 * codeword
      expect waits.min() == 0 and waits.max() == layout.delay
    }
  }
}

test "a shape that doesn't suit the codeword is refused" {
  expect Layout(6, :helical(4)) fails :shared_factor
  expect Layout(6, :staggered(7, 1)) fails :too_many_lines
  expect Layout(6, :staggered(12, 1)) fails :too_many_lines
}

test "a delay that's too large to count is refused" {
  huge = 1 << 56
  expect Layout(2, :helical(huge - 1)).delay == huge - 2
  expect Layout(2, :rectangular(huge)) fails :delay_overflows
  expect Layout(huge, :rectangular(huge)) fails :delay_overflows
  expect Layout(huge, :staggered(huge, huge)) fails :delay_overflows
  expect Layout(huge, :staggered(1, huge)).place(huge) == huge
}

test "DVB's interleaver lets a code that mends 8 symbols survive a burst of 96, and no more" {
  dvb = Layout(204, :staggered(12, 17))
  expect dvb.survives(burst: 96, strength: 8)
  expect not dvb.survives(burst: 97, strength: 8)
}

test "ATSC's interleaver lets a code that mends 10 symbols survive a burst of 522, and no more" {
  atsc = Layout(207, :staggered(52, 4))
  expect atsc.survives(burst: 522, strength: 10)
  expect not atsc.survives(burst: 523, strength: 10)
}

// The first codeword would survive a burst of 3, but the second has three symbols side by side.
test "a layout survives a burst only if every codeword does" {
  uneven = Layout(5, :staggered(3, 1))
  expect uneven.survives(burst: 2, strength: 2)
  expect not uneven.survives(burst: 3, strength: 2)
}

test "a layout survives exactly the bursts that its plain interleaver does" {
  codeword = each(1..=12)
  for layout in model.layouts(codeword, 5) {
    // With this many codewords, one starts on each line that any can.
    wire = model.wire(codeword, layout.shape, max(6, codeword) * codeword)
    for burst in 0..=30 {
      damage = model.worst_damage(wire, codeword, burst)
      for strength in 0..=codeword + 1 {
        expect layout.survives(burst, strength) == (damage <= strength)
      }
    }
  }
}

type Length = Int where 1 <= it <= 60
type Step = Int where 1 <= it <= 12

test "any delay lines survive exactly the bursts that plain ones do" (
  a: Length,
  b: Length,
  step: Step,
  pick: u16,
) {
  (lines, codeword) = (min(a, b), max(a, b))
  layout = Layout(codeword, :staggered(lines, step))
  burst = 1 + Int(pick) % (layout.delay + codeword)
  damage = model.worst_damage(model.wire(codeword, layout.shape, lines * codeword), codeword, burst)
  expect layout.survives(burst, damage) and not layout.survives(burst, damage - 1)
}

test "a codeword that's too long to list can be asked about" {
  huge = 1 << 56
  expect Layout(huge - 1, :helical(2)).survives(burst: huge, strength: huge / 2)
  expect not Layout(huge - 1, :helical(2)).survives(burst: huge, strength: huge / 2 - 1)
  expect not Layout(huge, :staggered(3, huge / 6)).survives(burst: huge, strength: 1)
}

test "the codewords that have begun are those with a symbol on the plain interleaver's wire" {
  for layout in model.layouts(each(1..=9), 5) {
    var seen = Set<Int>()
    for places, sent in model.wire(layout.codeword, layout.shape, 300)[..200] {
      begun = codewords_begun(layout, places)
      expect seen.size == begun and seen.all(number => number < begun)
      if sent is some(symbol) { seen.add(symbol / layout.codeword) }
    }
  }
}

test "the codewords that have begun can be counted for the largest layouts, at any age" {
  huge = 1 << 56
  expect codewords_begun(Layout(huge, :rectangular(1)), latest_join) == 64
  expect codewords_begun(Layout(1, :rectangular(huge)), latest_join) == latest_join
  expect codewords_begun(Layout(2, :rectangular(huge / 2)), latest_join) == latest_join / 2
  expect codewords_begun(Layout(huge - 1, :helical(2)), latest_join) == 65
  expect codewords_begun(Layout(huge, :staggered(2, huge / 2)), latest_join) == 64
}
