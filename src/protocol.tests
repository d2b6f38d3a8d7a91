expect parse_command("SAY joint  Hello,\tall. ") == :change(:say("joint", " Hello,\tall. "))
expect parse_command("SAY joint {"a".repeat(4_000)}") is :change(:say(_, _))
expect parse_command("SAY joint {"a".repeat(4_001)}") fails Rejection.too_long
expect parse_command("say joint hello") fails Rejection.unknown
expect parse_command(each("SAY", "SAY joint", "SAY joint  ")) fails Rejection.bad
expect parse_command(concat(["SAY joint ", [0xff]])) fails Rejection.bad
expect parse_command(each("APPROVE", "REFUSE all", "WITHDRAW -1")) fails Rejection.bad
expect parse_command("REQUEST 2 bob") == :change(:request(2, "bob"))
expect parse_command(each("REQUEST", "REQUEST 2", "REQUEST 2 ", "REQUEST bob")) fails Rejection.bad

expect parse_command(
  "REQUEST {each("bob 2", "-1 bob", "2 Bob", "2 al,bob", "2 al bob", "2  bob")}"
) fails Rejection.bad

expect parse_command("FORWARD 1 joint") == :change(:forward(1, "joint"))
expect parse_command("FORWARD 1 {each("Joint", "joint,lawyers")}") fails Rejection.no_room

expect parse_command(
  "FORWARD{each("", " 1", " 1 ", " joint", " -1 joint", " x Joint", " 1  joint", " 1 joint now")}"
) fails Rejection.bad

expect parse_command("MARK 1  £450, 000") == :change(:mark(1, Term("450000")))

expect parse_command(
  "MARK{each("", " 1", " 1 ", " Eve", " -1 Eve", "  1 Eve")}"
) fails Rejection.bad

expect parse_command(
  "{each("LIFT", "IGNORE")}{each("", " ", " -1", " all", " 2 3")}"
) fails Rejection.bad

expect parse_command("ROOMS joint") fails Rejection.bad
expect parse_hello("HELLO secret {each("-1", "x", "9".repeat(30))}") fails Rejection.bad

test "a message can't forge a line or rewrite a terminal" {
  control = each("\r", "\u{1b}[1A", "\u{85}", "\u{2028}", "\u{202e}")
  expect parse_command("SAY joint hi{control}MESSAGE 9 joint bob I agree") fails Rejection.bad
}

test "no line makes a parser panic" (line: List<u8>) {
  _ = parse_hello(line) catch _ {}
  _ = parse_command(concat([
    each(
      "",
      "SAY ",
      "SAY joint ",
      "REQUEST ",
      "REQUEST 2 ",
      "MARK ",
      "MARK 1 ",
      "FORWARD ",
      "FORWARD 1 ",
    ),
    line,
  ])) catch _ {}
}
