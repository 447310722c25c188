// The message that the scripts with long streams send.

// Symbols are made from their numbers, so that nothing has to be kept to check them.
pub fn symbol(number: Int) -> (u8, Bool) {
  hash = u64(number) *% 0x9e37_79b9_7f4a_7c15
  (u8(hash >> 56), (hash >> 55) & 1 == 1)
}
