// Runs a transfer to its end, and spells its symbols. Each time that it listens, it hears the next
// digit of `heard`.
fn spell(edit transfer: Transfer, heard: Str) -> Text {
  var spelling = "", answers = heard.replace(" ", ""), at = 0
  while transfer.symbol() is some(symbol) {
    spelling.add(match symbol {
      :start => "S"
      :restart => "R"
      :stop => "P"
      :listen => "?"
      :send(level) => if level { "1" } else { "0" }
    })

    transfer.advance(if symbol == :listen { answers[at] == '1' } else { symbol == :send(true) })
    if symbol == :listen { at += 1 }
  }

  expect at == answers.size
  spelling
}

test "a write sends the address and each byte, highest bit first" {
  var transfer = Transfer([Message.writing(0x50, [0x12, 0xf0])])
  expect spell(edit transfer, "000") == "S10100000?00010010?11110000?P"
  expect transfer.outcome() == []
}

test "a read acknowledges every byte but the last" {
  var transfer = Transfer([Message.reading(0x7f, 2)])
  expect spell(edit transfer, "0 10000001 00000010") == "S11111111?????????0????????1P"
  expect transfer.outcome() == [0x81, 0x02]
}

test "messages are joined by a repeated start" {
  var transfer = Transfer([Message.writing(1, []), Message.reading(2, 1)])
  expect spell(edit transfer, "0 0 11110000") == "S00000010?R00000101?????????1P"
  expect transfer.outcome() == [0xf0]
}

test "an address that nobody acknowledges ends the transfer" {
  var transfer = Transfer([Message.reading(1, 1), Message.writing(1, [1])])
  expect spell(edit transfer, "1") == "S00000011?P"
  expect transfer.outcome() fails Failure { reason: :no_answer, message: 0, bytes: 0, received: [] }
}

test "a refused byte isn't counted, and what was read before it is kept" {
  var transfer = Transfer([Message.reading(1, 1), Message.writing(1, [0, 0, 0, 0])])
  expect spell(edit transfer, "0 00000111 0 001")
    .ends_with("R00000010?00000000?00000000?00000000?P")
  expect transfer.outcome() fails Failure { reason: :refused, message: 1, bytes: 2, received: [7] }
}

test "an empty list sends nothing" {
  var transfer = Transfer([])
  expect spell(edit transfer, "") == "" and transfer.outcome() == []
}

expect "{Failure { reason: :refused, message: 1, bytes: 2 }}"
  == "the device refused a byte (message 1, after 2 bytes)"
