// Numbers as bytes that sort in the numbers' order, so that rows with nearby ids share a page.
// Each number is its size in one byte, and then that many bytes, highest first.
import ./damage { damaged }

// This range is what the format can hold. Ids, levels, counts and hashes are all far smaller.
pub type Number = Int where 0 <= it < 1 << 56

const max_digits = 7

pub fn put(edit out: List<u8>, number: Number) {
  var digits = 0
  while digits < max_digits and number >> (8 * digits) > 0 { digits += 1 }

  out.push(u8(digits))
  out.extend(u64(number).be_bytes()[8 - digits..])
}

// Returns the first number and the bytes after it.
pub fn split_first(bytes: [u8]) -> (Number, [u8]) {
  digits = bytes.first() else fail damaged("a number is missing")
  if digits > max_digits or digits >= bytes.size { fail damaged("a number has the wrong size") }

  var number = 0
  for digit in bytes[1..1 + digits] { number = number * 256 + digit }
  (number, bytes[1 + digits..])
}

pub fn encode(numbers: [Number]) -> List<u8> {
  var out = List<u8>()
  for number in numbers { put(edit out, number) }
  out
}

pub fn decode(bytes: [u8]) -> List<Number> {
  var numbers = List<Number>(), rest = bytes
  while not rest.is_empty() {
    (number, after) = split_first(rest)
    numbers.push(number)
    rest = after
  }

  numbers
}

expect encode([0, 1, 256]) == [0, 1, 1, 2, 1, 0]
expect decode([2, 1]) fails damage.Damaged { .. }
expect decode([8, 1, 1, 1, 1, 1, 1, 1, 1]) fails damage.Damaged { .. }

test "numbers read back, and their bytes sort as they do" (a: List<Number>, b: List<Number>) {
  expect decode(encode(a)) == a
  expect encode(a).less(encode(b)) == (a < b)
}
