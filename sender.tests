import ./model { Age }

// No test can wait for a link to grow old, so this sets the counts that a change there would leave.
fn sender_from(position: Int, layout: Layout) -> Sender {
  Sender { ..Sender(layout), start: position, position }
}

test "a sender carries on past 2^56 symbols" {
  layout = Layout(3, :helical(2))
  var sender = sender_from((1 << 56) - 3, layout), wire = model.noise(6)
  sender.send(edit wire.bytes, edit wire.flags)
  expect wire == model.sent(layout, model.noise(6)).part(0, 6)
}

test "a sender of any age sends, changes and finishes as a new one does" (age: Age, pick: u8) {
  choices = model.layouts(6, 5)
  layout = choices[Int(pick) % choices.size]
  var sender = sender_from(age, layout)
  for is_last in [false, true] {
    var wire = model.noise(12), rest = model.noise(layout.delay)
    sender.send(edit wire.bytes, edit wire.flags)
    if is_last {
      sender.finish()
    } else {
      expect sender.change(layout).at == age + 12 + layout.delay
    }

    expect sender.drain(edit rest.bytes, edit rest.flags) == layout.delay
    wire.extend(rest)
    expect wire == model.sent(layout, model.noise(12))
  }

  expect sender.position == age + 2 * (12 + layout.delay)
}
