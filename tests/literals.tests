import timelines { Ratio, leaf }

test "a leaf's length can be a literal that's past 64 bits" {
  length = leaf(0, "0.0020833333333333333").resolve().length()
  expect "{length}" == "20833333333333333/10000000000000000000"
}

fn is_read_from(literal: Ratio, text: Str) -> Bool { Ratio.parse(text) == literal }

test "a long literal is the number that reading its text gives" {
  expect is_read_from("3.14159265358979323846", "3.14159265358979323846")
  expect is_read_from("9223372036854775808", "9223372036854775808")
  expect is_read_from("-9223372036854775808", "-9223372036854775808")
  expect is_read_from("1/18446744073709551616", "1/18446744073709551616")
}
