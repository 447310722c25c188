import ./layout { Layout }

// A count of places on the wire. It isn't a Size, which a fast link would use up within a year.
pub type WirePosition = Int where it >= 0

// Says where on the wire one layout ends and the next begins. The sender makes it, and the caller
// carries it to the receiver.
pub data Mark {
  // How many marks the sender made before this one.
  number: Size,
  // The position on the wire of the next layout's first place.
  at: WirePosition,
  next: Layout,
}

// These two are the only places where an end can panic, which is when a count runs out.
pub fn further(position: WirePosition, places: Size) -> WirePosition {
  position.checked_add(places) else panic("a stream has run for 2^63 places")
}

pub fn next_number(number: Size) -> Size {
  Size.of(number + 1) else panic("a stream has had 2^56 marks")
}
