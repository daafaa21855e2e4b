// Proofs that the bytes of numbers can be read in only one way.
part of numbers

// The bytes show where a number ends, whatever follows it.
pub proof fn first_is_clear(a: Number, after_a: [u8], b: Number, after_b: [u8]) {
  require spelled(a) + after_a == spelled(b) + after_b
  claim a == b and after_a == after_b
}

// Bytes begin with those of some numbers only if they stand for a list that begins with them.
pub proof fn start_is_clear(start: [Number], rest: [u8], numbers: [Number]) {
  require all_spelled(start) + rest == all_spelled(numbers)
  claim start.is_prefix_of(numbers) and rest == all_spelled(numbers[start.size..])
  decreases start.size

  if start.size > 0 {
    prove start == [start[0]] + start[1..]
    prove numbers == [numbers[0]] + numbers[1..]

    // The first numbers are the same, and so are the bytes after them.
    first_is_clear(start[0], all_spelled(start[1..]) + rest, numbers[0], all_spelled(numbers[1..]))
    start_is_clear(start[1..], rest, numbers[1..])
  }
}
