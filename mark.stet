import ./layout { Layout }

// Says where on the wire one layout ends and the next begins. The sender makes it, and the caller
// carries it to the receiver.
pub data Mark {
  // How many marks the sender made before this one.
  number: Size,
  // The position on the wire of the next layout's first place.
  at: Size,
  next: Layout,
}
