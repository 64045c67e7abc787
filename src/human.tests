import ./helpers { card_named }

test "case, spaces and a drum's star don't matter" {
  expect parse_command(each("S2", " s2\t", "S2*")) == :play(card_named("S2"))
  expect parse_command(each("quit", "Q", " QUIT ")) == :quit
}

test "bytes that aren't text aren't a command" (start: List<u8>) {
  expect parse_command(start + [0xff]) is none
}
