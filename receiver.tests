import ./model { Age }

// No test can wait for a link to grow old, so this sets the counts that a change there would leave.
fn receiver_from(position: Int, layout: Layout) -> Receiver {
  Receiver { ..Receiver(layout), start: position, position }
}

test "a receiver carries on past 2^56 symbols" {
  layout = Layout(3, :helical(2))
  var receiver = receiver_from((1 << 56) - 3, layout), wire = model.sent(layout, model.noise(6))
  count = receiver.receive(edit wire.bytes, edit wire.flags)
  expect wire.part(0, count) == model.noise(6)
}

test "a receiver of any age receives and follows marks as a new one does" (age: Age, pick: u8) {
  choices = model.layouts(6, 5)
  layout = choices[Int(pick) % choices.size]
  var receiver = receiver_from(age, layout)
  for number in 0..2 {
    var wire = model.sent(layout, model.noise(12))
    receiver.follow(Mark { number, at: receiver.position + wire.size(), next: layout })
    count = receiver.receive(edit wire.bytes, edit wire.flags)
    expect wire.part(0, count) == model.noise(12)
  }

  expect receiver.position == age + 2 * (12 + layout.delay)
}
