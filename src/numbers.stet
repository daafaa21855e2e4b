// Numbers as bytes that sort in the numbers' order, so that rows with nearby ids share a page.
// Each number is its size in one byte, and then that many bytes, highest first.
part proofs/numbers

import ./damage { damaged }

// This range is what the format can hold. Ids, levels, counts and hashes are all far smaller.
pub type Number = Int where 0 <= it < 1 << 56

const max_digits = 7

spec fn digit_count(number: Number) -> Int {
  claim 0 <= result <= max_digits and number < 1 << (8 * result)

  if number == 0 { return 0 }
  if number < 1 << 8 { return 1 }
  if number < 1 << 16 { return 2 }
  if number < 1 << 24 { return 3 }
  if number < 1 << 32 { return 4 }
  if number < 1 << 40 { return 5 }
  if number < 1 << 48 { 6 } else { 7 }
}

// The bytes that stand for a number.
pub spec fn spelled(number: Number) -> [u8] {
  claim result.size == 1 + result[0]
    and result[0] <= max_digits
    and big_endian(result[1..]) == number

  [u8(digit_count(number))] + big_endian_bytes(number, digit_count(number))
}

pub spec fn all_spelled(numbers: [Number]) -> [u8] { numbers.flat_map(number => spelled(number)) }

pub fn put(edit out: List<u8>, number: Number) {
  claim out == old out + spelled(number)

  var digits = 0
  while digits < max_digits and number >> (8 * digits) > 0 { digits += 1 }

  out.push(u8(digits))
  out.extend(u64(number).be_bytes()[8 - digits..])
}

// Returns the first number and the bytes after it.
pub fn split_first(bytes: [u8]) -> (Number, [u8]) {
  claim every number: Number {
    if spelled(number).is_prefix_of(bytes) {
      succeeds and result.0 == number and result.1 == bytes[spelled(number).size..]
    }
  }

  digits = bytes.first() else fail damaged("a number is missing")
  if digits > max_digits or digits >= bytes.size { fail damaged("a number has the wrong size") }

  var number = 0
  for at, digit in bytes[1..1 + digits] {
    invariant number == big_endian(bytes[1..1 + at])

    number = number * 256 + digit
  }

  (number, bytes[1 + digits..])
}

pub fn encode(numbers: [Number]) -> List<u8> {
  claim result == all_spelled(numbers)

  var out = List<u8>()
  for number in numbers { put(edit out, number) }
  out
}

pub fn decode(bytes: [u8]) -> List<Number> {
  claim every written: List<Number> {
    if bytes == all_spelled(written) { succeeds and result == written }
  }

  var numbers = List<Number>(), rest = bytes
  while not rest.is_empty() {
    invariant every written: List<Number> {
      if bytes == all_spelled(written) {
        numbers.is_prefix_of(written) and rest == all_spelled(written[numbers.size..])
      }
    }

    prove every written: List<Number> {
      if numbers.size < written.size {
        all_spelled(written[numbers.size..])
          == spelled(written[numbers.size]) + all_spelled(written[numbers.size + 1..])
      }
    }

    (number, after) = split_first(rest)
    numbers.push(number)
    rest = after
  }

  numbers
}

expect encode([0, 1, 256]) == [0, 1, 1, 2, 1, 0]
expect decode([2, 1]) fails damage.Damaged { .. }
expect decode([8, 1, 1, 1, 1, 1, 1, 1, 1]) fails damage.Damaged { .. }

test "numbers read back, and their bytes sort as they do" (a: List<Number>, b: List<Number>) {
  expect decode(encode(a)) == a
  expect encode(a).less(encode(b)) == (a < b)
}
