// The proof that equal signatures mean matching surroundings, a level at a time.
part of rules

proof fn all_grouped_when_alike(rows: Rows, depth: Level, level: Level) {
  require is_exact(rows, depth), level <= depth
  claim is_by_likeness(rows, level)
  decreases level

  if level > 0 { all_grouped_when_alike(rows, depth, level - 1) }
  prove every a: Element {
    every b: Element {
      if rows.has_element(a) and rows.has_element(b) {
        (rows.summary.group_of(level, a) == rows.summary.group_of(level, b))
          == are_alike(rows, level, a, b)
      }
    }
  } by {
    pair_grouped_when_alike(rows, depth, level, a, b)
  }
}

spec fn is_by_likeness(rows: Rows, level: Level) -> Bool {
  every a: Element {
    every b: Element {
      if rows.has_element(a) and rows.has_element(b) {
        (rows.summary.group_of(level, a) == rows.summary.group_of(level, b))
          == are_alike(rows, level, a, b)
      }
    }
  }
}

proof fn pair_grouped_when_alike(rows: Rows, depth: Level, level: Level, a: Element, b: Element) {
  require is_exact(rows, depth), level <= depth, rows.has_element(a), rows.has_element(b)
  require level == 0 or is_by_likeness(rows, level - 1)
  claim (rows.summary.group_of(level, a) == rows.summary.group_of(level, b))
    == are_alike(rows, level, a, b)

  summary = rows.summary
  prove is_settled(rows, level, a) and is_settled(rows, level, b)
  prove (summary.group_of(0, a) == summary.group_of(0, b)) == (type_of(rows, a) == type_of(rows, b))
  prove every p: Element {
    if rows.has_link(p, a) or rows.has_link(p, b) { rows.has_element(p) }
  }

  if summary.signature_at(level, a) is some(:surrounded(x))
      and summary.signature_at(level, b) is some(:surrounded(y)) {
    if are_alike(rows, level, a, b) {
      prove every group in x.parents { y.parents.has(group) }
      prove every group in y.parents { x.parents.has(group) }
      same_members_sorted(x.parents, y.parents, (g, h) => g < h)
    } else {
      prove x != y
    }
  }
}
