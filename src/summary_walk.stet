// Follows a few steps through the summary, a level for each link, for both `query` and `find`.
//
// The members of a group at level n are reached by the same paths of n links. So as long as the
// steps are within the depth, the groups alone say where they lead, and no link is read.
part proofs/summary_walk

import ./graph { Element }
import ./groups
import ./pattern { Step }
import ./rows { Rows }
import ./rules { is_exact, is_ready, is_settled }
import ./signature { Group, Level }
import ./tables { Tables }

// A route through the full graph, in which each step takes one element, can end at this element.
pub spec fn leads_to(rows: Rows, steps: [Step<Group>], element: Element) -> Bool {
  decreases steps.size

  last = steps.last() else return false
  rows.summary.group_of(0, element) is some(kind)
    and last.takes(kind)
    and (steps.size == 1 or any parent: Element {
      rows.has_link(parent, element) and leads_to(rows, steps[..steps.size - 1], parent)
    })
}

// The members of these groups are the elements that the steps lead to, at the last step's level.
pub spec fn are_ends(rows: Rows, steps: [Step<Group>], ends: [Group]) -> Bool {
  every level: Level {
    every element: Element {
      (rows.summary.group_of(level, element) is some(group) and ends.has(group))
        == (level == steps.size - 1 and leads_to(rows, steps, element))
    }
  }
}

// Any groups that the step names are types, which are the groups of level 0.
pub spec fn names_types(rows: Rows, step: Step<Group>) -> Bool {
  if step is :one_of(types) {
    every group: Group {
      if types.has(group) { rows.summary.level_of(group) == 0 }
    }
  }
}

// Returns the elements that the steps lead to. Each step takes one element, so none may be a gap.
pub fn end_elements(edit tables: Tables, depth: Level, steps: [Step<Group>]) -> List<Element> {
  require 0 < steps.size <= Int(depth) + 1
  claim if succeeds and tables.reads_agree { old tables.reads_agree }
  claim if succeeds and is_ready(tables, depth) and names_types(tables.rows, steps[0]) {
    every element: Element { result.has(element) == leads_to(tables.rows, steps, element) }
  }

  ends = end_groups(edit tables, depth, steps)
  spec did_agree = tables.reads_agree
  var found = List<Element>()
  for at, group in ends {
    invariant if tables.reads_agree { did_agree }
    invariant if is_ready(tables, depth) {
      every element: Element {
        found.has(element) == any end in ends[..at] { tables.rows.summary.is_member(end, element) }
      }
    }

    found.append(groups.members(edit tables, group))
  }

  prove if is_ready(tables, depth) and names_types(tables.rows, steps[0]) {
    every element: Element {
      if leads_to(tables.rows, steps, element) {
        tables.rows.summary.group_of(u16(steps.size - 1), element) is some(end)
          and ends.has(end)
          and tables.rows.summary.is_member(end, element)
      }
    }
  }

  found
}

// Returns the groups of those elements, without reading their members.
pub fn end_groups(edit tables: Tables, depth: Level, steps: [Step<Group>]) -> List<Group> {
  require 0 < steps.size <= Int(depth) + 1
  claim if succeeds and tables.reads_agree { old tables.reads_agree }
  claim if succeeds and is_ready(tables, depth) and names_types(tables.rows, steps[0]) {
    are_ends(tables.rows, steps, result)
  }

  var reached = if steps[0] is :one_of(types) { types.keys() } else { groups.types(edit tables) }

  for level in 1..steps.size {
    invariant if is_ready(tables, depth) and names_types(tables.rows, steps[0]) {
      are_ends(tables.rows, steps[..level], reached)
    }

    spec above = reached
    reached = groups_below(edit tables, reached, steps[level])
    proof if is_ready(tables, depth) and names_types(tables.rows, steps[0]) {
      one_more_link(tables.rows, depth, steps[..level + 1], above, reached)
    }
  }

  reached
}

// Returns the groups that any of these groups links to, if the step takes their type.
fn groups_below(edit tables: Tables, parents: [Group], step: Step<Group>) -> List<Group> {
  claim if succeeds and tables.reads_agree { old tables.reads_agree }
  claim if succeeds and tables.reads_agree and groups.is_sound(tables.rows) {
    are_below(tables.rows, parents, step, result)
  }

  // There are two ways to read a group's links, for speed. They're sorted by the child's type, so
  // those to one type are found without passing the rest, however many there are. But a step may
  // name thousands of types, and then one pass over the links beats a search for each type.
  only_type = step.only_type()
  var found = List<Group>()
  for at, parent in parents {
    invariant if tables.reads_agree and groups.is_sound(tables.rows) {
      are_below(tables.rows, parents[..at], step, found)
    }

    found.append(
      if only_type is some(kind) {
        groups.below(edit tables, parent, kind)
      } else {
        groups.taken_below(edit tables, parent, step)
      }
    )
  }

  found.sort()
  found.dedup()
  found
}
