// The patterns that `find` looks for, and their text form.

// Types are given by their names, or once those have been looked up, by their groups.
pub type Step<T: Key> =
  | one_of(Set<T>)  // takes one element of any of these types
  | any_type        // takes one element
  | gap             // takes any number of elements, or none

pub fn Step.takes<T: Key>(self, kind: T) -> Bool {
  if self is :one_of(types) { types.has(kind) } else { true }
}

// Returns the type that the step takes, if there's just one.
pub fn Step.only_type<T: Key + Copy>(self) -> T? {
  if self is :one_of(types) and types.size == 1 { some(types.keys()[0]) } else { none }
}

pub type Pattern { pub readonly steps: List<Step<Text>> }
  claim @steps.size > 0 and @steps[0] is not :gap and @steps[@steps.size - 1] is not :gap
  claim every i in 1..@steps.size { @steps[i - 1] is not :gap or @steps[i] is not :gap }

pub table Problem | message: Str {
  no_steps        | "a pattern needs at least one step"
  empty_type      | "a step has an empty type"
  lone_backslash  | "a step ends in a lone backslash"
  gap_first       | "a pattern can't begin with ..."
  gap_last        | "a pattern can't end with ..."
  gap_twice       | "a pattern can't have ... twice in a row"
}

// What to look for, and which end of each matching route to list.
pub data Search { pattern: Pattern, avoided: List<Text>, listed: End }

pub type End = first | last

pub fn parse(words: [Text]) -> Pattern {
  steps = words.map(word => parse_step(word))
  if steps.is_empty() { fail Problem.no_steps }
  if steps[0] is :gap { fail Problem.gap_first }
  if steps[steps.size - 1] is :gap { fail Problem.gap_last }
  for i in 1..steps.size {
    if steps[i - 1] is :gap and steps[i] is :gap { fail Problem.gap_twice }
  }

  Pattern { steps }
}

fn parse_step(word: Str) -> Step<Text> {
  if word == "*" { return :any_type }
  if word == "..." { return :gap }

  var types = Set<Text>(), name = "", is_escaped = false
  for char in word.chars {
    if is_escaped or char is not '\\' | '|' {
      name.push_char(char)
    } else if char == '|' {
      types.add(replace(edit name, ""))
    }

    is_escaped = char == '\\' and not is_escaped
  }

  if is_escaped { fail Problem.lone_backslash }
  types.add(name)
  if types.has("") { fail Problem.empty_type }
  :one_of(types)
}
