fn one_of(types: [Text]) -> Step<Text> { :one_of(Set.of(types)) }

test parse_step {
  "*"                 => :any_type
  "..."               => :gap
  " unlabeled button" => one_of([" unlabeled button"])
  "form|menü|form"    => one_of(["form", "menü"])
  "*|..."             => one_of(["*", "..."])
  "**"                => one_of(["**"])
  "...."              => one_of(["...."])
  `\*`                => one_of(["*"])
  `\...`              => one_of(["..."])
  `a\|b`              => one_of(["a|b"])
  `a\\b`              => one_of([`a\b`])
  `a\\|\ü\\`          => one_of([`a\`, `ü\`])
}

expect parse([]) fails Problem.no_steps
expect parse(["a", each("", "|", "a|", "|a", "a||b", `a\\|`)]) fails Problem.empty_type
expect parse([each(`\`, `a\`, `a\\\`, `a|\`), "a"]) fails Problem.lone_backslash
expect parse(["..."]) fails Problem.gap_first
expect parse(["...", "a"]) fails Problem.gap_first
expect parse(["a", "..."]) fails Problem.gap_last
expect parse(["a", "...", "...", "b"]) fails Problem.gap_twice

expect parse(["a", "...", "*", "...", "a"]).steps
  == [one_of(["a"]), :gap, :any_type, :gap, one_of(["a"])]

test "any types can be named, with a backslash before each character" (types: List<Text>) {
  word = types.map(name => name.char_list().map(char => "\\{char}").join("")).join("|")
  if types.is_empty() or types.has("") {
    expect parse([word]) fails Problem.empty_type
  } else {
    expect parse([word]).steps == [one_of(types)]
  }
}
