expect parse("ride east-1 500 0 12 2")
  == :ride("east-1", Request { time: 500, from: 0, to: 12, people: 2 })

expect parse("ride  a\t0 -2 3 4 1\r\n")
  == :ride("a", Request { time: 0, from: -2, to: 3, people: 4, wheelchairs: 1 })

test "a ride needs four or five whole numbers" {
  numbers = each("", "0 0 5", "0 0 5 1 0 0", "0.5 0 5 1", "0 0 x 1", "99999999999999999999 0 5 1")
  expect parse("ride a {numbers}") == :malformed("a")
}

test "an id that isn't allowed isn't sent back" {
  expect parse("ride {each("é", "a/b", "?", "x".repeat(65))} 0 0 5 1") == :malformed("?")
  expect parse("ride") == :malformed("?")
  expect parse("ride {"x".repeat(64)} 0 0 5 1") is some(:ride(_, _))
}

test "any request reads back" (request: Request) {
  Request { time, from, to, people, wheelchairs, .. } = request
  line = "ride a {time} {from} {to} {people} {wheelchairs}"
  expect parse(line) == :ride("a", Request { ..request, keypad: none })

  name = each("East", "7", "-_.:", "x".repeat(64))
  expect parse("{line} @{name}") == :ride("a", Request { ..request, keypad: name })
}

test "a keypad has to come last, with a name like an id" {
  ending = each("@", "@ east", "@@east", "@a/b", "@é", "@{"x".repeat(65)}", "@east 0", "@a @b")
  expect parse("ride a 0 0 5 1 {ending}") == :malformed("a")
  expect parse("ride a {each("@east", "0 0 5 @east", "0 0 5 1@east")}") == :malformed("a")
}

test "any bytes after the command get a reply" (bytes: List<u8>) {
  expect parse(concat(["ride ", bytes])) is not none
}

expect answer_text("a", :decided(:assigned(25, 1500))) == "assigned a Z 1500\n"
expect answer_text("a", :decided(:busy)) == "refused a busy\n"
expect answer_text("a", :full) == "refused a full\n"
expect parse(answer_text("a", :decided(:assigned(0, 0)))) is none
expect parse(answer_text("a", :full)) is none
