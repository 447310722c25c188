// Facts about whole numbers, which know nothing of layouts.

// A position that's written as rows and a column has those as its quotient and remainder.
pub proof fn digits(width: Int, position: Int, row: Int, column: Int) {
  require 0 <= column < width, row >= 0, position == row * width + column

  claim position / width == row and position % width == column
}
