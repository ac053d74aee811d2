const largest = 9_223_372_036_854_775_807

// The tests of sessions and of the whole server expect this too.
pub const out_of_memory = "error out-of-memory the group doesn't fit in the memory that's left"

test "each question has its arguments in the order that the README gives" {
  expect parse_request("7 group 3 (1,2) ()") == :ask(7, :group(3, ["(1,2)", "()"]))
  expect parse_request("7 orbit g 2") == :ask(7, :orbit("g", "2"))
  expect parse_request("7 orbits g") == :ask(7, :orbits("g"))
  expect parse_request("7 generators g") == :ask(7, :generators("g"))
  expect parse_request("7 status g") == :ask(7, :status("g"))
  expect parse_request("7 release g") == :ask(7, :release("g"))
  expect parse_request("7 size g") == :ask(7, :size("g"))
  expect parse_request("7 contains g (1,2)") == :ask(7, :contains("g", "(1,2)"))
  expect parse_request("7 within g h") == :ask(7, :within("g", "h"))
  expect parse_request("7 normal g h") == :ask(7, :normal("g", "h"))
  expect parse_request("7 subgroup g (1,2) ()") == :ask(7, :subgroup("g", ["(1,2)", "()"]))
  expect parse_request("7 closure g (1,2) ()") == :ask(7, :closure("g", ["(1,2)", "()"]))
  expect parse_request("7 derived g") == :ask(7, :derived("g"))
  expect parse_request("7 stabilizer g 2") == :ask(7, :stabilizer("g", "2"))
  expect parse_request("7 elements g 5") == :ask(7, :elements("g", 5))
  expect parse_request("credit 7 5") == :credit(7, 5)
  expect parse_request("cancel 7") == :cancel(7)
}

test "a question with a word too many or too few is refused, and isn't taken for another" {
  line = each(
    "orbit g 1",
    "contains g ()",
    "within g h",
    "normal g h",
    "elements g 1",
    "derived g",
    "size g",
    "orbits g",
    "generators g",
    "status g",
    "release g",
  )
  expect parse_request("7 {line} 1") is some(:malformed_question(7, _))
  expect parse_request("7 {line.cut_last(' ').0}") is some(:malformed_question(7, _))
}

test "a stabilizer takes the rest of its line as points, and needs at least one" {
  expect parse_request(" 7\tstabilizer  7 7 1\t2\r") == :ask(7, :stabilizer("7", "7 1\t2"))
  expect parse_request("7 stabilizer g ") is some(:malformed_question(7, _))
}

expect parse_request(each("cancel", "cancel 7 1", "credit 7", "credit 7 1 1"))
  is some(:malformed_message(_))

test "numbers and credit go from 0 to 2^63 - 1" {
  number = each(0, largest)
  expect parse_request("{number} elements g {number}") == :ask(number, :elements("g", number))
  expect parse_request("credit {number} {number}") == :credit(number, number)
  expect parse_request("cancel {number}") == :cancel(number)
}

test "a number that's out of range is never wrapped or clamped" {
  number = each("-1", "9223372036854775808", "18446744073709551617", "1.5", "1e3")
  expect parse_request("{number} size g") is none
  expect parse_request("7 elements g {number}") is some(:malformed_question(7, _))
  expect parse_request(each("credit 7 {number}", "credit {number} 1", "cancel {number}"))
    is some(:malformed_message(_))
}

test "a group may have 10,000 points and 1,000 starting permutations, and no more" {
  expect parse_request("7 group 10000") == :ask(7, :group(10_000, []))
  expect parse_request("7 group 10001") is some(:malformed_question(7, _))

  start = each("7 group 1", "7 subgroup g", "7 closure g")
  expect parse_request("{start}{" ()".repeat(1000)}")
      is some(:ask(7, :group(_, perms) | :subgroup(_, perms) | :closure(_, perms)))
    and perms.size == 1000
  expect parse_request("{start}{" ()".repeat(1001)}") is some(:malformed_question(7, _))
}
