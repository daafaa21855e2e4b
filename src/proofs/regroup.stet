// What each stage of regrouping has achieved, and the proofs that one level leads to the next.
part of regroup

// This is the signature that an element has to be given.
spec fn is_wanted(
  rows: Rows,
  changes: Changes,
  level: Level,
  element: Element,
  its: Signature,
) -> Bool {
  opaque

  claim if result {
    its.level() == level and describes(rows, level, element, its)
  }

  describes(rows, level, element, its)
    and if its is :of_type(name) { changes.types.get(element) == name }
}

// Each of the elements is in one cohort, which is the right one for it.
spec fn are_cohorts(
  rows: Rows,
  changes: Changes,
  level: Level,
  elements: [Element],
  cohorts: Map<Cohort, List<Element>>,
) -> Bool {
  (every cohort, members in cohorts {
    members.size > 0 and members.all_distinct(element => element) and every member in members {
      elements.has(member)
        and rows.summary.group_of(level, member) == cohort.current
        and is_wanted(rows, changes, level, member, cohort.wanted)
    }
  })
    and (every element in elements {
      any _, members in cohorts { members.has(element) }
    })
    and every a, of_a in cohorts {
      every b, of_b in cohorts {
        every member in of_a {
          if of_b.has(member) { a == b }
        }
      }
    }
}

// The members have the signature that they wanted, and nothing else was touched.
spec fn has_moved(
  summary: Summary,
  before: Summary,
  level: Level,
  wanted: Signature,
  members: [Element],
  is_elsewhere: Bool,
) -> Bool {
  every any_level: Level {
    every element: Element {
      if any_level == level and members.has(element) {
        summary.signature_at(level, element) == wanted
          and (is_elsewhere or summary.group_of(level, element) == before.group_of(level, element))
      } else {
        summary.is_untouched(before, any_level, element)
      }
    }
  }
}

// The same for all the elements that were looked at. Those that changed groups are in `moved`.
spec fn has_settled(
  rows: Rows,
  before: Rows,
  changes: Changes,
  level: Level,
  elements: [Element],
  moved: [Element],
) -> Bool {
  groups.is_sound(rows) and rows.only_summary_changed(before) and every any_level: Level {
    every element: Element {
      if any_level == level and elements.has(element) {
        rows.summary.signature_at(level, element) is some(its)
          and is_wanted(before, changes, level, element, its)
          and (moved.has(element)
            or rows.summary.group_of(level, element) == before.summary.group_of(level, element))
      } else {
        rows.summary.is_untouched(before.summary, any_level, element)
      }
    }
  }
}

// The levels up to `done` are right. Above it, only the edited elements may be wrong, and at the
// next level, the children of those that have just moved.
spec fn is_done_up_to(
  rows: Rows,
  depth: Level,
  changes: Changes,
  done: Level,
  moved: [Element],
) -> Bool {
  is_orderly(rows, depth)
    and (every element: Element {
      if changes.has(element) { rows.has_element(element) }
    })
    and every level: Level {
      every element: Element {
        if level <= depth and rows.has_element(element) {
          is_settled(rows, level, element)
            or (level > done and changes.has(element))
            or (level == done + 1 and rows.has_parent_in(moved, element))
        }
      }
    }
}

// A signature depends only on an element's type, its parents, and their groups one level lower.
proof fn still_describes(rows: Rows, before: Rows, level: Level, element: Element, its: Signature) {
  require describes(before, level, element, its)
  require level == 0 or rows.summary.group_of(0, element) == before.summary.group_of(0, element)
  require every parent: Element {
    rows.has_link(parent, element) == before.has_link(parent, element)
      and if level > 0 and rows.has_link(parent, element) {
        rows.summary.group_of(level - 1, parent) == before.summary.group_of(level - 1, parent)
      }
  }

  claim describes(rows, level, element, its)
}

proof fn types_are_done(
  rows: Rows,
  before: Rows,
  depth: Level,
  changes: Changes,
  typed: [Element],
  moved: [Element],
) {
  require changes.are_all(before, depth), has_settled(rows, before, changes, 0, typed, moved)
  require every element: Element { typed.has(element) == changes.types.has(element) }
  claim is_done_up_to(rows, depth, changes, 0, moved) and has_new_types(rows, before, changes)

  graph.is_unaffected(rows, before)
  prove every level: Level {
    every element: Element {
      if level <= depth
          and rows.has_element(element)
          and not (level > 0 and changes.has(element))
          and not (level == 1 and rows.has_parent_in(moved, element)) {
        is_settled(rows, level, element)
      }
    }
  } by {
    if rows.summary.signature_at(level, element) is some(its) {
      prove describes(before, level, element, its)
      still_describes(rows, before, level, element, its)
    }
  }
}

proof fn level_is_done(
  rows: Rows,
  before: Rows,
  depth: Level,
  changes: Changes,
  done: Level,
  moved_before: [Element],
  suspects: [Element],
  moved: [Element],
) {
  require done < depth, is_done_up_to(before, depth, changes, done, moved_before)
  require every element: Element {
    suspects.has(element) == (changes.has(element) or before.has_parent_in(moved_before, element))
  }

  require has_settled(rows, before, changes, done + 1, suspects, moved)
  claim is_done_up_to(rows, depth, changes, done + 1, moved)
  claim every element: Element { type_of(rows, element) == type_of(before, element) }

  graph.is_unaffected(rows, before)
  prove every level: Level {
    every element: Element {
      if level <= depth
          and rows.has_element(element)
          and not (level > done + 1 and changes.has(element))
          and not (level == done + 2 and rows.has_parent_in(moved, element)) {
        is_settled(rows, level, element)
      }
    }
  } by {
    if rows.summary.signature_at(level, element) is some(its) {
      still_describes(rows, before, level, element, its)
    }
  }
}

// One group of level 0 is gone, and its members are in another. The changes name just them and
// their children.
spec fn has_merged(
  rows: Rows,
  before: Rows,
  dropped: Group,
  kept: Group,
  changes: Changes,
) -> Bool {
  groups.is_sound(rows)
    and rows.only_summary_changed(before)
    and (every group: Group {
      rows.summary.signatures.get(group)
        == if group == dropped { none } else { before.summary.signatures.get(group) }
    })
    and (every level: Level {
      every element: Element {
        was_in = before.summary.group_of(level, element)
        rows.summary.group_of(level, element) == if was_in == dropped { some(kept) } else { was_in }
      }
    })
    and changes.types.is_empty()
    and every element: Element {
      changes.unsettled.has(element)
        == (before.summary.group_of(0, element) == dropped or any parent: Element {
          before.has_link(parent, element) and before.summary.group_of(0, parent) == dropped
        })
    }
}

// Changes at level 0 leave all settled but the elements that moved there, and their children.
proof fn retype_is_noted(rows: Rows, before: Rows, depth: Level, changes: Changes) {
  require is_exact(before, depth), groups.is_sound(rows), rows.only_summary_changed(before)
  require every level: Level {
    every element: Element {
      level == 0 or rows.summary.is_untouched(before.summary, level, element)
    }
  }

  require every element: Element {
    (rows.summary.group_of(0, element) is not none) == before.has_element(element)
      and if changes.has(element) { before.has_element(element) }
  }

  require every element: Element {
    if rows.summary.group_of(0, element) != before.summary.group_of(0, element) {
      changes.unsettled.has(element) and every child: Element {
        if before.has_link(element, child) { changes.unsettled.has(child) }
      }
    }
  }

  claim changes.are_all(rows, depth)

  graph.is_unaffected(rows, before)
  prove every level: Level {
    every element: Element {
      if level <= depth
          and rows.has_element(element)
          and not (level > 0 and changes.unsettled.has(element)) {
        is_settled(rows, level, element)
      }
    }
  } by {
    if level > 0 and rows.summary.signature_at(level, element) is some(its) {
      prove describes(before, level, element, its)
      still_describes(rows, before, level, element, its)
    }
  }
}

// Adding an element or changing a link leaves the others settled.
pub proof fn edits_are_noted(
  rows: Rows,
  before: Rows,
  depth: Level,
  changes: Changes,
  earlier: Changes,
) {
  require earlier.are_all(before, depth), graph.is_sound(rows), rows.only_graph_changed(before)
  require every element: Element {
    (if before.has_element(element) or changes.has(element) { rows.has_element(element) })
      and (if earlier.types.has(element)
          or (rows.has_element(element) and not before.has_element(element)) {
            changes.types.has(element)
          })
      and (if earlier.unsettled.has(element) { changes.unsettled.has(element) })
  }

  require every parent: Element {
    every child: Element {
      rows.has_link(parent, child) == before.has_link(parent, child) or changes.unsettled.has(child)
    }
  }

  claim changes.are_all(rows, depth)

  groups.is_unaffected(rows, before)
}

// Removing an element leaves all but its children settled.
pub proof fn removal_is_noted(
  rows: Rows,
  before: Rows,
  depth: Level,
  changes: Changes,
  earlier: Changes,
  removed: Element,
) {
  require earlier.are_all(before, depth), graph.is_sound(rows), groups.is_sound(rows)
  require every element: Element {
    rows.has_element(element) == (before.has_element(element) and element != removed)
      and changes.types.has(element) == (earlier.types.has(element) and element != removed)
      and changes.unsettled.has(element)
        == ((earlier.unsettled.has(element) or before.has_link(removed, element))
          and element != removed)
  }

  require every parent: Element {
    every child: Element {
      rows.has_link(parent, child)
        == (before.has_link(parent, child) and parent != removed and child != removed)
    }
  }

  require every level: Level {
    every element: Element {
      if element == removed {
        rows.summary.group_of(level, element) is none
      } else {
        rows.summary.is_untouched(before.summary, level, element)
      }
    }
  }

  claim changes.are_all(rows, depth)
}
