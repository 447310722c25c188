// A staggered layout with a longer step survives every burst that one with a shorter step does.
//
// A burst's damage to one line's share of a codeword is greatest where they begin together, and
// never rises to either side. A shorter step draws all the shares toward the one that begins
// nearest to the burst, so the same burst damages each at least as much.

import ../layout { Count }
import ../meaning { Landing }
import ./shares { Burst }

pub proof fn longer_is_no_worse(
  n: Count,
  lines: Count,
  step: Count,
  longer: Count,
  burst: Size,
  strength: Size,
) {
  require step <= longer, meaning.survives(n, :staggered(lines, step), burst, strength)
  decreases longer

  claim meaning.survives(n, :staggered(lines, longer), burst, strength)

  if step < longer {
    longer_is_no_worse(n, lines, step, longer - 1, burst, strength)
    prove every hit: Landing {
      meaning.damage(n, :staggered(lines, longer), hit.number, hit.from, burst) <= strength
    } by {
      one_longer(n, lines, longer - 1, hit, burst, strength)
    }
  }
}

proof fn one_longer(n: Count, lines: Count, step: Count, hit: Landing, size: Size, strength: Size) {
  require step < 1 << 56, meaning.survives(n, :staggered(lines, step), size, strength)

  claim meaning.damage(n, :staggered(lines, step + 1), hit.number, hit.from, size) <= strength

  first = hit.number * n
  center = shares.rounded_up(hit.from - first - step * lines, (step + 1) * lines)
  moved = Landing { number: hit.number, from: hit.from - center * lines }
  wide = Burst { lines, step: step + 1, from: hit.from, size }
  narrow = Burst { lines, step, from: moved.from, size }
  drawn_together(lines, wide, narrow, center, first, first + n)
  shares.lines_add_up(wide, first, n)
  shares.lines_add_up(narrow, first, n)
  shares.damages_codeword(wide, n, hit.number, n)
  shares.damages_codeword(narrow, n, hit.number, n)

  // The moved burst does at least as much damage at the shorter step, which survives it.
  prove meaning.damage(n, :staggered(lines, step), moved.number, moved.from, size) <= strength
}

proof fn drawn_together(count: Int, wide: Burst, narrow: Burst, center: Int, first: Int, end: Int) {
  spec lines = narrow.lines
  spec step = narrow.step

  require wide.lines == lines, wide.size == narrow.size, wide.step == step + 1, first <= end
  require narrow.from == wide.from - center * lines
  require (center - 1) * step * lines <= narrow.from - first <= (center + 1) * step * lines
  decreases count

  claim wide.damage_by_lines(count, first, end) <= narrow.damage_by_lines(count, first, end)

  if count > 0 {
    line = count - 1
    drawn_together(line, wide, narrow, center, first, end)
    shares.turns_keep_order(lines, line, narrow.from, wide.from, center)
    shares.turns_keep_order(lines, line, narrow.from + wide.size, wide.from + wide.size, center)
    shares.turns_keep_order(lines, line, wide.from, wide.from + wide.size, 0)
    shares.turns_keep_order(lines, line, first, end, 0)
    shares.turns_keep_order(lines, line, first, narrow.from, line * step)
    prove if line > center { narrow.from - first <= line * step * lines }
    prove if line < center { narrow.from - first >= line * step * lines }
  }
}
