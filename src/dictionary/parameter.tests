fn duration() -> Parameter {
  Parameter { name: "duration", low: 1, high: 300, notation: :number(1, "s") }
}

fn nozzle() -> Parameter {
  Parameter { name: "nozzle", low: 0, high: 1, notation: :choice(["fore", "aft"]) }
}

expect duration().read(each("1.5", " 1.50 ", "15e-1")) == 15
expect duration().read("-2") == -20
expect duration().read(each("", "abc", "1,5", "1.5 s", "nan", "0x10")) is none

test "a number is never rounded or wrapped to fit" {
  expect duration().read(each("1.55", "429496731.1", "1e400", "99999999999999999999999")) is none
}

expect nozzle().read(each("aft", "AFT ")) == 1
expect nozzle().read(each("", "a", "1")) is none

expect duration().show(15) == "1.5 s" and nozzle().show(1) == "aft"
expect duration().range_text() == "0.1 to 30.0 s" and nozzle().range_text() == "fore/aft"

test "a burn is rounded up to a whole millisecond, so that none is free" {
  fine = Parameter { name: "t", low: 0, high: 100, notation: :number(4, "s") }
  (value, milliseconds) = each((0, 0), (1, 1), (10, 1), (11, 2))
  expect fine.milliseconds(i32(value)) == milliseconds
}

test "a number reads back as it was written" (value: i32, places: decimal.Places) {
  parameter = Parameter { name: "n", low: 0, high: 0, notation: :number(places, "") }
  expect parameter.read(parameter.write(value)) == value
}

test "unreadable text is told what it has to be, however large or small the number" {
  (typed, condition) = each(
    (" 1.55 ", "be in steps of 0.1 s"),
    ("99999999999999999999999.55", "be in steps of 0.1 s"),
    ("1e-99999999999999999999999", "be in steps of 0.1 s"),
    ("-1e99999999999999999999999", "be 0.1 to 30.0 s"),
    ("1e1000", "be 0.1 to 30.0 s"),
    ("0e1000", "be 0.1 to 30.0 s"),
    ("429496731.10", "be 0.1 to 30.0 s"),
    ("  ", "be 0.1 to 30.0 s"),
    ("1e0001", "have an exponent of at most 3 digits"),
  )

  expect duration().broken_condition(typed) == condition
}

expect duration().broken_condition(each("abc", "1.55 s", "inf", "nan", "0x10", "-", ".", "1e"))
  == "be a number, with no unit"

expect nozzle().broken_condition(each("", "a", "1.5")) == "be fore/aft"
