import ./model

const no_limit = 1 << 56

fn shape_for(codeword: Count, strength: Size, burst: Size) -> Shape {
  design(Needs { codeword, strength, burst, delay_limit: no_limit }).shape
}

fn compared(needs: Needs) -> List<(Shape, Int)> {
  compare(needs).map(found => (found.shape, found.delay))
}

test "the three families are compared for DVB's code" {
  needs = Needs { codeword: 204, strength: 8, burst: 96, delay_limit: 5000 }
  expect compared(needs)
    == [(:rectangular(12), 4466), (:helical(13), 2436), (:staggered(12, 17), 2244)]
  expect design(needs) == Layout(204, :staggered(12, 17))
  expect design(Needs { ..needs, delay_limit: 3000 }) == Layout(204, :staggered(12, 17))
}

test "a request is met at exactly its least delay, and refused below that" {
  needs = Needs { codeword: 255, strength: 16, burst: 256, delay_limit: 3810 }
  expect design(needs).delay == 3810
  expect design(Needs { ..needs, delay_limit: 3809 }) fails :over_delay_limit
}

test "lines that don't divide the codeword are chosen when they have the least delay" {
  needs = Needs { codeword: 255, strength: 16, burst: 93, delay_limit: 1290 }
  expect design(needs) == Layout(255, :staggered(6, 43))
  expect design(Needs { ..needs, delay_limit: 1289 }) fails :over_delay_limit
  expect compared(Needs { ..needs, delay_limit: 4000 })
    == [(:rectangular(6), 2540), (:helical(7), 1524), (:staggered(6, 43), 1290)]
}

test "a helix wins a tie with uneven lines" {
  needs = Needs { codeword: 7, strength: 3, burst: 7, delay_limit: 100 }
  expect compared(needs) == [(:rectangular(3), 24), (:helical(3), 12), (:staggered(3, 2), 12)]
  expect design(needs).shape == :helical(3)
}

test "no more lines are tried than the codeword has symbols" {
  chosen = design(Needs { codeword: 6, strength: 1, burst: 8, delay_limit: 100 })
  expect chosen.shape == :helical(11) and chosen.delay == 50
}

test "uneven lines are found for a long codeword" {
  chosen =
    design(Needs { codeword: 64_800, strength: 1000, burst: 100_000, delay_limit: 100_000_000 })
  expect chosen.shape == :staggered(65, 1536) and chosen.delay == 6_389_760
}

test "a burst that the code can mend unaided costs no delay" {
  expect shape_for(255, strength: 16, burst: 16) == :rectangular(1)
  expect shape_for(255, strength: 0, burst: 0) == :rectangular(1)
  expect shape_for(3, strength: 3, burst: no_limit) == :rectangular(1)
}

test "of staggered layouts that tie, the one with the fewest lines is chosen" {
  rival = Layout(6, :staggered(3, 1))
  best = compare(Needs { codeword: 6, strength: 2, burst: 4, delay_limit: no_limit })[2]
  expect rival.survives(burst: 4, strength: 2) and rival.delay == best.delay
  expect best.shape == :staggered(2, 3)
}

test "a code that mends nothing is refused" {
  expect shape_for(255, strength: 0, burst: 1) fails :no_strength
}

test "the longest bursts are met or refused without overflow" {
  expect shape_for(2, strength: 1, burst: no_limit - 1) == :helical(no_limit - 1)
  expect shape_for(2, strength: 1, burst: no_limit) == :staggered(2, no_limit / 2)
  expect shape_for(255, strength: 1, burst: no_limit) fails :over_delay_limit
}

test "a very long codeword is refused at once, whatever the other needs are" {
  needs = each(
    Needs { codeword: 1 << 40, strength: 1, burst: 2, delay_limit: 10 },
    Needs { codeword: 65_537, strength: 0, burst: 1, delay_limit: 10 },
    Needs { codeword: 65_537, strength: 5, burst: 5, delay_limit: 0 },
  )

  expect design(needs) fails :codeword_too_long
  expect compare(needs) fails :codeword_too_long
}

test "the longest codeword that's allowed is judged by its other needs" {
  needs = Needs { codeword: 65_536, strength: 1, burst: 2, delay_limit: 10 }
  expect design(needs) fails :over_delay_limit
  expect compare(needs) == []
  expect design(Needs { ..needs, strength: 5, burst: 5, delay_limit: 0 }).shape == :rectangular(1)
}

test "a layout that's over the memory limit is neither chosen nor listed" {
  needs = Needs { codeword: 255, strength: 16, burst: 32, delay_limit: 3000 }
  expect design(needs).shape == :helical(2) and design(needs).delay == 254

  tight = Needs { ..needs, memory_limit: 8192 }
  chosen = design(tight)
  expect chosen.shape == :staggered(2, 128) and chosen.delay == 256 and buffer_size(chosen) == 4906
  expect compared(tight) == [(:rectangular(2), 508), (:staggered(2, 128), 256)]
}

test "a layout that needs exactly the memory limit fits" {
  needs = Needs { codeword: 255, strength: 16, burst: 32, delay_limit: 3000 }
  expect design(Needs { ..needs, memory_limit: 24_464 }).shape == :helical(2)
  expect design(Needs { ..needs, memory_limit: 24_463 }).shape == :staggered(2, 128)
}

test "a rectangle wins when nothing else fits, if its delay is allowed" {
  needs = Needs { codeword: 31, strength: 3, burst: 12, delay_limit: 1000 }
  expect design(needs).shape == :helical(4)

  tight = Needs { ..needs, memory_limit: 1024 }
  chosen = design(tight)
  expect chosen.shape == :rectangular(4) and chosen.delay == 180 and buffer_size(chosen) == 992
  expect compare(tight) == [chosen]
  expect design(Needs { ..tight, delay_limit: 179 }) fails :over_memory_limit
}

test "a request is only refused for memory if it would be met without that limit" {
  needs = Needs { codeword: 204, strength: 8, burst: 96, delay_limit: 3000, memory_limit: 4096 }
  expect design(Needs { ..needs, memory_limit: 7390 }).shape == :staggered(12, 17)
  expect design(needs) fails :over_memory_limit
  expect compare(needs) == []
  expect design(Needs { ..needs, delay_limit: 2000 }) fails :over_delay_limit
}

test "a refusal for memory reads as a sentence" {
  expect "{Refusal.over_memory_limit}"
    == "every layout that meets the other needs is over the memory limit"
}

test "a memory limit of 0 allows only layouts with no delay" {
  needs = Needs { codeword: 255, strength: 16, burst: 16, delay_limit: 0, memory_limit: 0 }
  expect design(needs).shape == :rectangular(1)
  expect design(Needs { ..needs, burst: 17, delay_limit: 3000 }) fails :over_memory_limit
}

test "a code that mends nothing, or is too long, is refused as such whatever the memory" {
  needs = Needs { codeword: 255, strength: 0, burst: 1, delay_limit: 3000, memory_limit: 0 }
  expect design(needs) fails :no_strength

  too_long = Needs { codeword: 65_537, strength: 1, burst: 1, delay_limit: 0, memory_limit: 0 }
  expect design(too_long) fails :codeword_too_long
  expect compare(too_long) fails :codeword_too_long
}

test "if a family's quickest layout doesn't fit, one with more lines or fewer may" {
  needs = Needs { codeword: 24, strength: 4, burst: 20, delay_limit: 120 }
  expect compared(needs).last() == (:staggered(5, 5), 100)
  expect compared(Needs { ..needs, memory_limit: 4899 }).last() == (:staggered(6, 4), 120)

  other = Needs { codeword: 31, strength: 2, burst: 56, delay_limit: 1000 }
  expect compared(other).last() == (:staggered(31, 1), 930)
  expect compared(Needs { ..other, memory_limit: 7069 }).last() == (:staggered(16, 4), 960)
}

test "the largest buffers can be given as a memory limit" {
  needs = Needs { codeword: 2, strength: 1, burst: no_limit, delay_limit: no_limit }
  size = buffer_size(design(needs))
  expect size > no_limit
  expect design(Needs { ..needs, memory_limit: size }) == design(needs)
  expect design(Needs { ..needs, memory_limit: size - 1 }) fails :over_memory_limit
}

fn family(shape: Shape) -> Int {
  match shape {
    :rectangular(_) => 0
    :helical(_) => 1
    :staggered(_, _) => 2
  }
}

fn lines_of(shape: Shape) -> Int {
  if shape is :staggered(lines, _) { lines } else { 0 }
}

// Checks both answers to a request, given all the layouts that meet it but for its memory limit.
fn expect_best_of(otherwise_fine: [Layout], needs: Needs) {
  var qualifying = otherwise_fine.filter(tried => {
    if needs.memory_limit is some(limit) { buffer_size(tried) <= limit } else { true }
  })

  qualifying.sort_by(tried => (tried.delay, family(tried.shape), lines_of(tried.shape)))
  expect compare(needs) == [0, 1, 2].filter_map(wanted => {
    qualifying.filter(tried => family(tried.shape) == wanted).first()
  })

  if qualifying.first() is some(best) {
    expect design(needs) == best
  } else if not otherwise_fine.is_empty() {
    expect design(needs) fails :over_memory_limit
  } else if needs.strength == 0 {
    expect design(needs) fails :no_strength
  } else {
    expect design(needs) fails :over_delay_limit
  }
}

test "the choice is the one that trying every plain interleaver makes" {
  (codeword, limit) = (each(1..=12), each(48, 72))

  // A depth or a step of more than limit + 1 is over the limit, or else it moves nothing.
  layouts = model.layouts(codeword, limit + 1).filter(tried => tried.delay <= limit)

  // With this many codewords, one starts on each line that any can.
  wires = layouts.map(tried => model.wire(codeword, tried.shape, max(3, codeword) * codeword))
  for burst in 0..=20 {
    damages = wires.map(wire => model.worst_damage(wire, codeword, burst))
    for strength in 0..=codeword {
      var qualifying = List<Layout>()
      for at, tried in layouts {
        if damages[at] <= strength { qualifying.push(tried) }
      }

      needs = Needs { codeword, strength, burst, delay_limit: limit }
      expect_best_of(qualifying, needs)

      // Each memory limit just fits the largest layout that's listed, and then just rules it out.
      var memory_limit = 1 << 20
      while memory_limit >= 0 {
        tight = Needs { ..needs, memory_limit }
        expect_best_of(qualifying, tight)
        largest = compare(tight).map(found => buffer_size(found)).max() else break
        memory_limit = min(largest, memory_limit - 1)
      }

      expect_best_of(qualifying, Needs { ..needs, memory_limit: 0 })
    }
  }
}

test "a buffer is in proportion to the layout's delay and its codeword" {
  expect buffer_size(Layout(204, :staggered(12, 17))) == 7390
  for tried in model.layouts(each(1, 2, 47, 204, 1000), 300) {
    expect tried.delay <= buffer_size(tried) <= 12 * tried.delay + 100 * tried.codeword + 9000
  }
}
