// A staggered layout with a longer step survives every burst that one with a shorter step does.
//
// A burst's damage is the sum of its damage to each line's share of the codeword. That's greatest
// where the burst is centered on the share, and falls away to both sides. A shorter step draws all
// the shares toward the one that's best centered, so the same burst damages each at least as much.

import ../layout { Count }
import ../meaning { Position }

pub proof fn longer_is_no_worse(
  n: Count,
  lines: Count,
  step: Count,
  longer: Count,
  burst: Size,
  strength: Size,
) {
  require n % lines == 0, step <= longer
  require meaning.survives(n, :staggered(lines, step), burst, strength)
  decreases longer

  claim meaning.survives(n, :staggered(lines, longer), burst, strength)

  if step < longer {
    longer_is_no_worse(n, lines, step, longer - 1, burst, strength)
    prove every from: Position {
      meaning.damage(n, :staggered(lines, longer), from.value, burst) <= strength
    } by {
      one_longer(n, lines, longer - 1, from.value, burst, strength)
    }
  }
}

proof fn one_longer(n: Count, lines: Count, step: Count, from: Int, burst: Size, strength: Size) {
  require n % lines == 0, step < 1 << 56
  require meaning.survives(n, :staggered(lines, step), burst, strength)

  claim meaning.damage(n, :staggered(lines, step + 1), from, burst) <= strength

  share = n / lines
  stride = step * lines + 1
  center = quotient(2 * from + burst - ((share - 2) * lines + 1 - 2 * stride), 2 * (stride + lines))
  moved = Position { value: from - center * lines }
  drawn_together(lines, share, lines, stride, from, burst, center)
  damage_by_lines(share, 0, lines, step, moved.value, burst)
  damage_by_lines(share, 0, lines, step + 1, from, burst)

  // The moved burst does at least as much damage at the shorter step, which survives it.
  prove meaning.damage(n, :staggered(lines, step), moved.value, burst) <= strength
}

spec fn quotient(a: Int, b: Int) -> Int {
  require b > 0

  claim result * b <= a < result * b + b

  if a >= 0 { a / b } else { -((b - 1 - a) / b) }
}

spec fn hit(at: Int, from: Int, burst: Int) -> Int { Int(from <= at < from + burst) }

// The damage to one line's share, whose symbols are `lines` apart and begin at 0.
spec fn to_share(share: Int, lines: Int, from: Int, burst: Int) -> Int {
  if share <= 0 { return 0 }
  to_share(share - 1, lines, from, burst) + hit((share - 1) * lines, from, burst)
}

// The damage to the shares of the first `count` lines, which begin `stride` apart.
spec fn to_lines(count: Int, share: Int, lines: Int, stride: Int, from: Int, burst: Int) -> Int {
  if count <= 0 { return 0 }
  to_lines(count - 1, share, lines, stride, from, burst)
    + to_share(share, lines, from - (count - 1) * stride, burst)
}

// After some whole rounds of the lines, the first `extra` lines have been dealt one more symbol.
proof fn damage_by_lines(
  rounds: Int,
  extra: Int,
  lines: Count,
  step: Count,
  from: Int,
  burst: Int,
) {
  require rounds >= 0, 0 <= extra <= lines
  decreases rounds * (lines + 1) + extra

  spec stride = step * lines + 1
  claim meaning.damage(rounds * lines + extra, :staggered(lines, step), from, burst)
    == to_lines(lines, rounds, lines, stride, from, burst)
      + to_lines(extra, rounds + 1, lines, stride, from, burst)
      - to_lines(extra, rounds, lines, stride, from, burst)

  if extra > 0 {
    symbol = rounds * lines + extra - 1
    damage_by_lines(rounds, extra - 1, lines, step, from, burst)
    prove symbol % lines == extra - 1
  } else if rounds > 0 {
    damage_by_lines(rounds - 1, lines, lines, step, from, burst)
  } else {
    none_dealt(lines, lines, stride, from, burst)
  }
}

proof fn none_dealt(count: Int, lines: Int, stride: Int, from: Int, burst: Int) {
  claim to_lines(count, 0, lines, stride, from, burst) == 0
}

proof fn drawn_together(
  count: Int,
  share: Int,
  lines: Count,
  stride: Int,
  from: Int,
  burst: Int,
  center: Int,
) {
  require share >= 1, stride >= 1
  require (share - 2) * lines + 1 - 2 * stride
    <= 2 * (from - center * (stride + lines)) + burst
    <= share * lines + 1 + 2 * stride
  decreases count

  claim to_lines(count, share, lines, stride + lines, from, burst)
    <= to_lines(count, share, lines, stride, from - center * lines, burst)

  if count > 0 {
    line = count - 1
    drawn_together(line, share, lines, stride, from, burst, center)
    after = from - center * lines - line * stride
    if line > center {
      rises_to_center(share, lines, after, burst, line - center)
    } else if line < center {
      falls_from_center(share, lines, after, burst, center - line)
    }
  }
}

proof fn rises_to_center(share: Int, lines: Count, from: Int, burst: Int, moves: Int) {
  require share >= 1, moves >= 0, 2 * from + burst <= share * lines + 1
  decreases moves

  claim to_share(share, lines, from - moves * lines, burst) <= to_share(share, lines, from, burst)

  if moves > 0 {
    rises_to_center(share, lines, from - lines, burst, moves - 1)
    moved_once(share, lines, from - lines, burst)
  }
}

proof fn falls_from_center(share: Int, lines: Count, from: Int, burst: Int, moves: Int) {
  require share >= 1, moves >= 0, 2 * from + burst >= (share - 2) * lines + 1
  decreases moves

  claim to_share(share, lines, from + moves * lines, burst) <= to_share(share, lines, from, burst)

  if moves > 0 {
    falls_from_center(share, lines, from + lines, burst, moves - 1)
    moved_once(share, lines, from, burst)
  }
}

// Moving the burst on by one round is like moving the share's last symbol to its front.
proof fn moved_once(share: Int, lines: Int, from: Int, burst: Int) {
  require share >= 0
  decreases share

  claim to_share(share, lines, from + lines, burst)
    == to_share(share, lines, from, burst)
      + hit(-lines, from, burst)
      - hit((share - 1) * lines, from, burst)

  if share > 0 { moved_once(share - 1, lines, from, burst) }
}
