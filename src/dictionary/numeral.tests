// std's reader is the reference.
fn reference(text: Str, places: Places) -> i32? { i32.of(try decimal.read(text, places)) }

test read {
  "1.5", 1         => 15
  "-.50", 1        => -5
  "+15E-1", 2      => 150
  "1.55", 1        => none
  "0.04", 1        => none
  "-2147483648", 0 => -2147483648
  "2147483648", 0  => none
  "0e999", 18      => 0
  "1e0001", 0      => none
}

test "every text of up to five characters is read as std reads it" {
  var texts: List<Text> = [""]
  for _ in 0..=5 {
    for text in texts {
      for places in 0..=2 { expect read(text, places) == reference(text, places) }
    }

    if texts[0].size < 5 {
      texts = texts.flat_map(text => "07.eE+-".char_list().map(c => "{text}{c}"))
    }
  }
}

test "any text is read as std reads it" (text: Text, places: Places) {
  expect read(text, places) == reference(text, places)
}

test "long numbers, and those at the ends of the range, are read as std reads them" (
  places: Places,
  exponent: i8,
) {
  zeros = "0".repeat(30)
  for digits in ["0", "1", "2147483647", "2147483648", "2147483649", "9223372036854775808"] {
    for plain in ["{digits}", "{zeros}{digits}.{zeros}", ".{zeros}{digits}", "{digits}{zeros}"] {
      for text in ["{plain}", "-{plain}", "{plain}e{exponent}", "-{plain}e{exponent}"] {
        expect read(text, places) == reference(text, places)
      }
    }
  }
}
