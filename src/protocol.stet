// The lines that a terminal sends and receives. README.md describes them.
import ./weights { Reading }

pub type Request = reading(Reading) | out_of_range

// Returns none for a line that isn't part of the protocol.
pub fn parse(line: [u8]) -> Request? {
  match (try line.utf8()).words().list() {
    [number] if is_integer(number) => parse_reading(number)
    else => none
  }
}

fn is_integer(word: Str) -> Bool {
  digits = word.strip_prefix("-") else word.trim_prefix("+")
  not digits.is_empty() and digits.bytes.all(byte => byte.is_digit())
}

// Scales report an overload as a huge number, which may not even fit in an Int.
fn parse_reading(number: Str) -> Request {
  grams = number.to_int() else return :out_of_range
  :reading(Reading.of(grams) else return :out_of_range)
}
