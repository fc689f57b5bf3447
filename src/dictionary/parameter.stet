// A command's typed parameters, and how their values are typed and shown.
pub module

import decimal { Unbounded }
import ./numeral

// Every value is a whole number, as it is in a frame. A decimal counts its last place, so 1.5 with
// two places is 150, and a choice is its position among the choices.
pub data Parameter { name: Text, low: i32, high: i32, notation: Notation }

pub type Notation = number(places: decimal.Places, unit: Text) | choice(names: List<Text>)

pub fn Parameter.allows(self, value: i32) -> Bool { @low <= value <= @high }

// Apart from any spaces around it, the text is exactly this number, or is this choice's name.
pub spec fn Parameter.stands_for(self, typed: Str, value: i32) -> Bool {
  match @notation {
    :number(places, _) => numeral.means(typed.trim(), places, value)
    :choice(names) => names.get(value) is some(name) and name.equals_no_case_ascii(typed.trim())
  }
}

// Returns the value that the operator typed, which may be out of range. A number with too many
// places is none, because rounding it would send something that the operator didn't ask for.
pub fn Parameter.read(self, typed: Str) -> i32? {
  claim if result is some(value) { @stands_for(typed, value) }
  claim every value: i32 {
    if @notation is :number(_, _)
        and @stands_for(typed, value)
        and not numeral.has_long_exponent(typed.trim()) {
      result == value
    }
  }

  match @notation {
    :number(places, _) => numeral.read(typed.trim(), places)
    :choice(names) => i32.of(try names.find_where(name => name.equals_no_case_ascii(typed.trim())))
  }
}

// Returns the condition that unreadable text breaks, worded to follow "must".
pub fn Parameter.broken_condition(self, typed: Str) -> Text {
  require @read(typed) is none

  in_range = "be {@range_text()}"
  :number(places, _) = @notation else return in_range
  if typed.is_blank() { return in_range }

  number = Unbounded.read(typed.trim()) else return "be a number, with no unit"
  (_, typed_places) = number.size()
  if typed_places > places { return "be in steps of {@show(1)}" }
  if number.compare(@exact(@low)) < 0 or number.compare(@exact(@high)) > 0 { return in_range }

  // The number is allowed, but `numeral.read` doesn't take a spelling such as 1e0001.
  "have an exponent of at most 3 digits"
}

fn Parameter.exact(self, value: i32) -> Unbounded {
  Unbounded.read(@write(value)) else panic("only a number has an exact value")
}

// Returns the value in milliseconds, rounded up, or none if this isn't a length of time in seconds.
pub fn Parameter.milliseconds(self, value: i32) -> Int? {
  :number(places, unit) = @notation else return none
  if unit != "s" or value < 0 { return none }
  (Int(value) * 1000).ceil_div(10.pow(places))
}

// Returns the value as the operator would type it.
pub fn Parameter.write(self, value: i32) -> Text {
  match @notation {
    :number(places, _) => decimal.text(value, places)
    :choice(names) => if names.get(value) is some(name) { name } else { "#{value}" }
  }
}

// Returns the value with its unit, as in "1.5 s".
pub fn Parameter.show(self, value: i32) -> Text {
  if @notation is :number(_, unit) and not unit.is_empty() { return "{@write(value)} {unit}" }
  @write(value)
}

// Says what's allowed, as in "0.1 to 30.0 s" or "off/on".
pub fn Parameter.range_text(self) -> Text {
  match @notation {
    :number(_, _) => "{@write(@low)} to {@show(@high)}"
    :choice(names) => names.join("/")
  }
}
