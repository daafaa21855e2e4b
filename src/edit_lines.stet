// The text form of edits, one to a line.
import ./spelling
import ./store { Edit }

pub table Problem   | message: LogLine {
  not_utf8          | "the line isn't UTF-8"
  lone_cr           | "a line has to end in LF or CR LF"
  control_character | "names and types can't have control characters"
  not_an_edit       | "expected put NAME TYPE, remove NAME, link PARENT CHILD or unlink PARENT CHILD"
}

// Returns none for a blank line or a comment.
pub fn parse(line: [u8]) -> Edit? {
  text = line.utf8() else fail Problem.not_utf8

  // This may be several lines, and a comment would hide the rest.
  if text.trim().has('\r') { fail Problem.lone_cr }
  if text.is_blank() or text.trim_start().starts_with("#") { return none }

  // A type is the rest of its line, so it may have spaces.
  words = text.trim().words_n(3)
  if words.any(word => spelling.has_control_character(word)) { fail Problem.control_character }

  match words {
    ["put", name, kind] => :put(name, kind)
    ["remove", name] => :remove(name)
    ["link", parent, child] if not child.has(' ') => :link(parent, child)
    ["unlink", parent, child] if not child.has(' ') => :unlink(parent, child)
    else => fail Problem.not_an_edit
  }
}

test parse {
  "put b1 unlabeled button" => :put("b1", "unlabeled button")
  " put\t#menü  form \t"    => :put("#menü", "form")
  "remove b1"               => :remove("b1")
  "link f1 b1"              => :link("f1", "b1")
  "unlink f1 b1 "           => :unlink("f1", "b1")
  "  "                      => none
  " # link f1 b1"           => none
}

test "a line that isn't an edit is refused" {
  line = each(
    "put a",
    "put a ",
    "remove",
    "remove a b",
    "link a",
    "link a b c",
    "unlink a b c",
    "PUT a b",
  )
  expect parse(line) fails Problem.not_an_edit
}

expect parse([0xff]) fails Problem.not_utf8
expect parse("put a\u{1b}[2J form") fails Problem.control_character
expect parse(each("link a b\tc", "put a b\tc")) fails Problem.control_character

test "a type is accepted exactly when a put line could give it" (middle: Text) {
  ends = ["", "a", " ", "#", "\t", "\r", "\n", "\u{b}", "\u{85}", "\u{a0}", "\u{2028}", "\u{feff}"]
  for first in ends {
    for last in ends {
      kind = "{first}{middle}{last}"
      is_accepted = {
        spelling.check_type(kind)
        true
      } catch _ {
        false
      }

      parsed = parse("put a {kind}") catch _ { none }
      expect is_accepted == (parsed == Edit.put("a", kind))
    }
  }
}
