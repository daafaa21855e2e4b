// The proofs that the groups of one level lead to those of the next.
part of summary_walk

spec fn are_below(rows: Rows, parents: [Group], step: Step<Group>, found: [Group]) -> Bool {
  every group: Group {
    found.has(group)
      == (rows.summary.signatures.get(group) is some(:surrounded(around))
        and step.takes(around.own_type)
        and any parent in parents { around.parents.has(parent) })
  }
}

// All the members of a group have a parent in each group that links to it, and in no other.
proof fn one_more_link(
  rows: Rows,
  depth: Level,
  steps: [Step<Group>],
  above: [Group],
  below: [Group],
) {
  require is_exact(rows, depth), 2 <= steps.size <= depth + 1
  require are_ends(rows, steps[..steps.size - 1], above),
    are_below(rows, above, steps[steps.size - 1], below)
  claim are_ends(rows, steps, below)

  prove every level: Level {
    every element: Element {
      if rows.summary.group_of(level, element) is some(group) and below.has(group) {
        level == steps.size - 1 and leads_to(rows, steps, element)
      }
    }
  } by {
    prove is_settled(rows, level, element)
  }

  prove every level: Level {
    every element: Element {
      if level == steps.size - 1 and leads_to(rows, steps, element) {
        rows.summary.group_of(level, element) is some(group) and below.has(group)
      }
    }
  } by {
    prove is_settled(rows, level, element)
  }
}
