// A plain account of when each symbol of a stream is due, for the tests of joining to compare with.

import interleave { Layout, Receiver }
import ../model { Symbols }
import ./ends { Recording }

// What the plain interleavers do with one symbol. It's due on hearing the place `due`, and its
// codeword's earliest place is `opens`.
pub data Fate { due: Int, opens: Int }

// A whole message, and the fate of each of its symbols.
pub data Account { message: Symbols = Symbols {}, fates: List<Fate> = [] }

pub fn account_of(parts: [(Layout, Symbols)]) -> Account {
  var account = Account {}, start = 0
  for (layout, message) in parts {
    n = layout.codeword
    var opens = Map<Int, Int>()
    for place, sent in model.wire(n, layout.shape, message.size().round_up(n)) {
      if sent is some(symbol) and not opens.has(symbol / n) { opens[symbol / n] = start + place }
    }

    for symbol in 0..message.size() {
      account.fates.push(Fate { due: start + symbol + layout.delay, opens: opens[symbol / n] })
    }

    account.message.extend(message)
    start += message.size() + layout.delay
  }

  account
}

// Has a receiver hear the wire up to `to`. It has heard every place since `afresh_at`.
pub fn Account.check(self, stream: Recording, edit receiver: Receiver, to: Int, afresh_at: Int) {
  var due = Symbols {}
  for index, fate in @fates {
    if receiver.position <= fate.due < to and fate.opens >= afresh_at {
      due.extend(@message.part(index, index + 1))
    }
  }

  expect stream.play(edit receiver, to) == due
  expect receiver.progress() == @fates.count(fate => fate.due < to)
  expect due == @message.part(receiver.progress() - due.size(), receiver.progress())
}
