import ./model

// No test can wait for a link to grow old, so this sets the counts that a change there would leave.
fn sender_from(position: Int, layout: Layout) -> Sender {
  Sender { ..Sender(layout), start: position, position }
}

test "a sender carries on past 2^56 symbols" {
  layout = Layout(3, :helical(2))
  var sender = sender_from((1 << 56) - 3, layout), wire = model.noise(6)
  sender.send(edit wire.bytes, edit wire.flags)
  expect wire == model.sent(layout, model.noise(6)).part(0, 6)
}
