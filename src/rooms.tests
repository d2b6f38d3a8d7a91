const people: List<Text> = ["ann", "al", "bob"]

test "only a member can look a room up" {
  rooms = parse("# The Smiths\n\nann-side: ann al  # her lawyer\r\njoint:bob ann", people)
  expect rooms.members_for("ann", "ann-side") is some(["al", "ann"])
  expect rooms.members_for("bob", "joint") is some(["ann", "bob"])
  expect rooms.members_for("bob", "ann-side") is none
  expect rooms.members_for("bob", "attic") is none
}

expect parse("joint ann", people) fails BadLine { number: 1, problem: :no_colon }
expect parse("\njoint: Ann", people) fails BadLine { number: 2, problem: :bad_name }
expect parse("a: ann\na: bob", people) fails BadLine { number: 2, problem: :repeated_room }
expect parse("a: ann ann", people) fails BadLine { number: 1, problem: :repeated_member }
expect parse("a:", people) fails BadLine { number: 1, problem: :wrong_size }
expect parse("a:{" ann".repeat(17)}", people) fails BadLine { number: 1, problem: :wrong_size }
expect parse("a: ann eve", people) fails BadLine { number: 1, problem: :unknown_member }
