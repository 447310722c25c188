import ./model

// No test can wait for a link to grow old, so this sets the counts that a change there would leave.
fn receiver_from(position: Int, layout: Layout) -> Receiver {
  Receiver { ..Receiver(layout), start: position, position }
}

test "a receiver carries on past 2^56 symbols" {
  layout = Layout(3, :helical(2))
  var receiver = receiver_from((1 << 56) - 3, layout), wire = model.sent(layout, model.noise(6))
  count = receiver.receive(edit wire.bytes, edit wire.flags)
  expect wire.part(0, count) == model.noise(6)
}
