import ./model

test "damage is what counting along a plain wire gives, for every codeword and burst" {
  (codeword, step) = (each(1, 5, 6), each(1, 2, 4))
  lines = each(1..=codeword)
  wire = model.wire(codeword, :staggered(lines, step), lines * codeword)
  for first in 0..lines * codeword by codeword {
    for from in 0..wire.size {
      var covered = 0
      for at, sent in wire[from..] {
        expect damage(codeword, lines, step, first, from, burst: at) == covered
        if sent is some(index) and first <= index < first + codeword { covered += 1 }
      }
    }
  }
}
