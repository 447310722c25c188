// Makes calls in any order, allowed or not, and compares each answer with a plain account of the
// rules. The accounts count symbols one at a time, and keep every mark.

import interleave { BadMark, Beacon, Layout, Mark, Receiver, SendError, Sender }
import ../model

// There's room for all but the last.
type Choice = straight | helix | block | lines | huge

fn Choice.layout(self) -> Layout {
  match self {
    :straight => Layout(2, :rectangular(1))
    :helix => Layout(3, :helical(2))
    :block => Layout(2, :rectangular(3))
    :lines => Layout(4, :staggered(2, 1))
    :huge => Layout(3, :helical(1000))
  }
}

fn allowed_layouts() -> List<Layout> {
  Choice.all.filter(choice => choice != :huge).map(choice => choice.layout())
}

type Few = Int where 0 <= it <= 6
type SenderCall = send(Few) | change(Choice) | drain(Few) | drain_all | finish

data SenderAccount {
  layout: Layout,
  marks: List<Mark> = [],
  position: Int = 0,
  sent: Int = 0,
  // How many symbols had been sent at each mark.
  sent_by_mark: List<Int> = [],
  left_of_codeword: Int = 0,
  owed: Int = 0,
  is_finished: Bool = false,
}

fn SenderAccount.closure(self) -> SendError? {
  if @is_finished { return :finished }
  if @owed > 0 { :undrained } else { none }
}

fn SenderAccount.beacon(self) -> Beacon {
  passed = @marks.filter(mark => mark.at <= @position)
  Beacon {
    position: @position,
    layout: @layout,
    start: passed.last()?.at else 0,
    marks_before: passed.size,
    symbols_before: @sent_by_mark[..passed.size].last() else 0,
    ahead: @marks.get(passed.size),
  }
}

fn check_sender(calls: [SenderCall]) {
  first = Choice.helix.layout()
  var sender = Sender(first, allowed_layouts()), account = SenderAccount { layout: first }
  for call in calls {
    match call {
      :send(count) => check_send(edit sender, edit account, count)
      :change(choice) => check_change(edit sender, edit account, choice)
      :drain(count) => check_drain(edit sender, edit account, count)
      :drain_all => check_drain(edit sender, edit account, 99)
      :finish => check_finish(edit sender, edit account)
    }

    if account.owed == 0 and not account.is_finished {
      account.layout = account.marks.last()?.next else first
    }

    expect sender.position == account.position and sender.owed() == account.owed
    expect sender.layout() == account.layout and sender.beacon() == account.beacon()
  }
}

fn check_send(edit sender: Sender, edit account: SenderAccount, count: Int) {
  var symbols = model.noise(count)
  sender.send(edit symbols.bytes, edit symbols.flags) catch reason {
    expect reason == account.closure() and symbols == model.noise(count)
    return
  }

  expect account.closure() is none
  for _ in 0..count {
    if account.left_of_codeword == 0 { account.left_of_codeword = account.layout.codeword }
    account.left_of_codeword -= 1
    account.position += 1
    account.sent += 1
  }
}

fn check_change(edit sender: Sender, edit account: SenderAccount, choice: Choice) {
  var expected = account.closure()
  if expected is none and account.left_of_codeword > 0 { expected = :mid_codeword }
  if expected is none and choice == :huge { expected = :no_room }

  next = choice.layout()
  mark = sender.change(next) catch reason {
    expect reason == expected
    return
  }

  account.owed = account.layout.delay
  expect expected is none and mark.next == next
  expect mark.number == account.marks.size and mark.at == account.position + account.owed
  account.marks.push(mark)
  account.sent_by_mark.push(account.sent)
}

fn check_drain(edit sender: Sender, edit account: SenderAccount, room: Int) {
  var symbols = model.noise(room)
  count = sender.drain(edit symbols.bytes, edit symbols.flags)
  expect count == min(room, account.owed)
  expect symbols.part(count, room) == model.noise(room).part(count, room)
  account.owed -= count
  account.position += count
}

fn check_finish(edit sender: Sender, edit account: SenderAccount) {
  sender.finish() catch reason {
    expect reason == account.closure()
    return
  }

  expect account.closure() is none
  account.is_finished = true
  account.owed = account.layout.delay
}

test "a sender refuses just the calls that break a rule" (calls: List<SenderCall>) {
  check_sender(calls)
}

test "a sender's rules still hold after its first marks" {
  var calls = List<SenderCall>()
  for _ in 0..each(1, 2) {
    calls.extend([:change(each(Choice.all)), :drain_all, :send(each(0, 1, 4, 6))])
  }

  check_sender(calls + [:change(:helix), :send(1), :drain(1), :finish, :drain_all, :send(1)])
}

// Returns why a receiver has to refuse a mark, given the ones that it has accepted.
fn objection(first: Layout, accepted: [Mark], position: Int, mark: Mark) -> BadMark? {
  if mark.number != accepted.size { return :out_of_turn }
  if accepted.any(earlier => earlier.at > position) { return :too_soon }
  if mark.at < position { return :too_late }

  running = accepted.last()?.next else first
  var end = (accepted.last()?.at else 0) + running.delay
  while end < mark.at { end += running.codeword }
  if end != mark.at { return :misplaced }
  if mark.next == Choice.huge.layout() { :no_room } else { none }
}

test "a receiver refuses just the marks that break a rule, however many it has followed" {
  first = Choice.helix.layout()
  var receiver = Receiver(first, allowed_layouts()), accepted = List<Mark>()
  for _ in 0..each(0..=2) {
    running = accepted.last()?.next else first
    at = (accepted.last()?.at else 0) + running.delay + running.codeword
    receive_up_to(edit receiver, accepted.last()?.at else 0)
    mark = Mark { number: accepted.size, at, next: each(allowed_layouts()) }
    receiver.follow(mark)
    accepted.push(mark)
  }

  // It stops short of its last mark, on it or past it.
  receive_up_to(edit receiver, max(0, (accepted.last()?.at else 0) + each(-1, 0, 1, 5)))
  for number in 0..=3 {
    for at in 0..receiver.position + 10 {
      for next in [Choice.block, :huge] {
        mark = Mark { number, at, next: next.layout() }
        expect refusal_to_follow(receiver, mark)
          == objection(first, accepted, receiver.position, mark)
      }
    }
  }
}

fn receive_up_to(edit receiver: Receiver, position: Int) {
  var wire = model.noise(position - receiver.position)
  _ = receiver.receive(edit wire.bytes, edit wire.flags)
}

fn refusal_to_follow(take receiver: Receiver, mark: Mark) -> BadMark? {
  receiver.follow(mark) catch reason { return reason }
  none
}
