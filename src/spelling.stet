// What names and types may be, whether they come from an edit line or the command line.
import system

// These include the tab, line endings, and marks that change the direction of text.
pub fn has_control_character(text: Str) -> Bool {
  text.chars.any(char => char.is_unsafe_to_print())
}

pub table TypeProblem | message: Str {
  empty               | "a type can't be empty"
  not_utf8            | "a type has to be UTF-8"
  control_character   | "a type can't have control characters"
  outer_space         | "a type can't begin or end with a space"
}

// Refuses a type from the command line, unless a `put` line could give it.
pub fn check_type(kind: Str) {
  if kind.is_empty() { fail TypeProblem.empty }
  if system.raw_name_bytes(kind).utf8() is none { fail TypeProblem.not_utf8 }
  if has_control_character(kind) { fail TypeProblem.control_character }
  if kind.trim() != kind { fail TypeProblem.outer_space }
}

expect check_type("") fails TypeProblem.empty
expect check_type(system.decode_file_name([0xff])) fails TypeProblem.not_utf8
expect check_type(each("a\tb", "a\n", "\u{202e}a")) fails TypeProblem.control_character
expect check_type(each(" ", " form", "web form ")) fails TypeProblem.outer_space
