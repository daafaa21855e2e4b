// How the summary's tables agree with each other, and how they stand partway through a change.
part of groups

// Each group is stored under a signature of its own, and linked from the groups that it names.
spec fn are_defined(rows: Rows) -> Bool {
  opaque
  known = rows.summary.signatures
  signatures.is_indexed(rows)
    and (every group: Group {
      if known.get(group) is some(its) {
        group.id < rows.next_id() and rows.text(:group_signatures, group.id) == its.spelled()
      } else {
        rows.text(:group_signatures, group.id) is none
      }
    })
    and (every a: Group {
      every b: Group {
        if known.has(a) and known.get(a) == known.get(b) { a == b }
      }
    })
    and every row: Row {
      if row.table is :group_links {
        rows.has(row) == (known.get(Group { id: row.third }) is some(its) and is_link_to(its, row))
      }
    }
}

// A group with this signature is linked from the row's parent group, under the row's type.
pub spec fn is_link_to(its: Signature, row: Row) -> Bool {
  its is :surrounded(around)
    and around.own_type.id == row.second
    and around.parents.has(Group { id: row.first })
}

// An element is a member of the group that it's placed in at each level, and of no other.
spec fn are_members_listed(rows: Rows) -> Bool {
  opaque
  summary = rows.summary
  (every level: Level {
    every element: Element {
      placement = rows.number(Row { table: :placements, first: level, second: element.id })
      if summary.group_of(level, element) is some(group) {
        placement == group.id
          and summary.signatures.get(group) is some(its)
          and its.level() == level
      } else {
        placement is none
      }
    }
  })
    and every group: Group {
      every element: Element {
        rows.has(Row { table: :members, first: group.id, second: element.id })
          == summary.is_member(group, element)
      }
    }
}

// Edits to the graph leave the summary's tables agreeing with each other.
pub proof fn is_unaffected(rows: Rows, before: Rows) {
  require is_sound(before), rows.only_graph_changed(before)
  claim is_sound(rows)
}

// One element has joined a group or left it, and only the rows that say so have changed.
spec fn is_placed(rows: Rows, before: Rows, level: Level, element: Element, to: Group?) -> Bool {
  are_members_listed(rows)
    and identical(rows.summary, before.summary.with_placement(level, element, to))
    and identical(rows.texts, before.texts)
    and every row: Row {
      row.table is :members | :placements or rows.number(row) == before.number(row)
    }
}

// A group with no members can come or go.
proof fn members_are_unaffected(rows: Rows, before: Rows, group: Group) {
  require are_members_listed(before), before.summary.size(group) == 0
  require rows.summary.is_redefined(before.summary, group, rows.summary.signatures.get(group))
  require every row: Row {
    if row.table is :members | :placements { rows.number(row) == before.number(row) }
  }

  claim are_members_listed(rows)
}

// Members have joined or left one group, whose size hasn't been saved yet.
spec fn is_partway(rows: Rows, before: Rows, group: Group) -> Bool {
  are_defined(rows)
    and are_members_listed(rows)
    and rows.only_summary_changed(before)
    and identical(rows.summary.signatures, before.summary.signatures)
    and (every other: Group {
      other == group or rows.summary.size(other) == before.summary.size(other)
    })
    and every row: Row {
      if row.table is :group_sizes { rows.number(row) == before.number(row) }
    }
}

spec fn has_same_members(rows: Rows, before: Rows) -> Bool {
  every row: Row {
    if row.table is :members | :placements | :group_sizes { rows.number(row) == before.number(row) }
  }
}

// Some of a group's links have been added or removed, and nothing else has changed.
spec fn has_links_changed(rows: Rows, before: Rows, links: [[Number; 3]], is_there: Bool) -> Bool {
  identical(rows.summary, before.summary)
    and identical(rows.texts, before.texts)
    and every row: Row {
      if row.table is :group_links and links.has([row.first, row.second, row.third]) {
        rows.has(row) == is_there
      } else {
        rows.number(row) == before.number(row)
      }
    }
}
