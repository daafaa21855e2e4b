// The summary: the groups of every level, their members, and the links between groups.
//
// A group is linked from each parent group in its signature. So all of its members have a parent
// in each group that links to it, and in no other group of that level.
part proofs/groups

import ./damage { damaged }
import ./dictionary { Dictionary }
import ./graph { Element }
import ./numbers { Number }
import ./pattern { Step }
import ./rows { Row, Rows, size_is_zero_when_empty }
import ./signature { Group, Level, Signature }
import ./tables { Tables }

const signatures = Dictionary { texts: :group_signatures, by_hash: :groups_by_hash }

// The summary's tables agree with each other, and no two groups have the same signature.
pub spec fn is_sound(rows: Rows) -> Bool {
  are_defined(rows) and are_members_listed(rows) and every group, _ in rows.summary.signatures {
    rows.number(Row { table: :group_sizes, first: group.id }) is some(size)
      and size == rows.summary.size(group)
  }
}

pub fn find(edit tables: Tables, wanted: Signature) -> Group? {
  claim if succeeds and tables.reads_agree { old tables.reads_agree }
  claim if succeeds and tables.reads_agree and are_defined(tables.rows) {
    every group: Group {
      (result == group) == (tables.rows.summary.signatures.get(group) == wanted)
    }
  }

  prove every other: Signature {
    if other.spelled() == wanted.spelled() { other == wanted }
  } by {
    signature.spelled_apart(other, wanted)
  }

  Group { id: try signatures.find(edit tables, wanted.encode()) }
}

pub fn signature_of(edit tables: Tables, group: Group) -> Signature {
  claim if succeeds and tables.reads_agree { old tables.reads_agree }
  claim if succeeds and tables.reads_agree and are_defined(tables.rows) {
    tables.rows.summary.signatures.get(group) == result
  }

  signature.decode(signatures.text(edit tables, group.id))
}

pub fn type_name(edit tables: Tables, group: Group) -> Text {
  var its = signature_of(edit tables, group)
  if its is :surrounded(around) { its = signature_of(edit tables, around.own_type) }
  :of_type(name) = its else fail damaged("a group has no type")
  name
}

// Returns the groups of every level.
pub fn all(edit tables: Tables) -> List<Group> {
  signatures.ids(edit tables).map(id => Group { id })
}

// Returns the groups of level 0. Their signatures are the ones whose first byte is 0.
pub fn types(edit tables: Tables) -> List<Group> {
  claim if succeeds and tables.reads_agree { old tables.reads_agree }
  claim if succeeds and tables.reads_agree and is_sound(tables.rows) {
    every group: Group {
      result.has(group) == (tables.rows.summary.level_of(group) == 0)
    }
  }

  tables.ids_beginning_with(:group_signatures, 0).map(id => Group { id })
}

pub fn size(edit tables: Tables, group: Group) -> Number {
  claim if succeeds and tables.reads_agree { old tables.reads_agree }
  claim if succeeds and tables.reads_agree {
    tables.rows.number(Row { table: :group_sizes, first: group.id }) == result
  }

  tables.number(:group_sizes, [group.id]) else fail damaged("a group has no size")
}

pub fn members(edit tables: Tables, group: Group) -> List<Element> {
  claim if succeeds and tables.reads_agree { old tables.reads_agree }
  claim if succeeds and tables.reads_agree and is_sound(tables.rows) {
    every element: Element {
      result.has(element) == tables.rows.summary.is_member(group, element)
    }
  }

  tables.list(:members, [group.id]).map(id => Element { id })
}

// Returns the groups of the next level that have this type, and that `parent` links to. It reads
// only the links to those.
pub fn below(edit tables: Tables, parent: Group, child_type: Group) -> List<Group> {
  claim if succeeds and tables.reads_agree { old tables.reads_agree }
  claim if succeeds and tables.reads_agree and is_sound(tables.rows) {
    every group: Group {
      result.has(group)
        == (tables.rows.summary.signatures.get(group) is some(:surrounded(around))
          and around.own_type == child_type
          and around.parents.has(parent))
    }
  }

  tables.list(:group_links, [parent.id, child_type.id]).map(id => Group { id })
}

// Returns the groups of the next level that `parent` links to, if the step takes their type. It
// reads all the links from `parent`, so `below` is quicker for one type.
pub fn taken_below(edit tables: Tables, parent: Group, step: Step<Group>) -> List<Group> {
  claim if succeeds and tables.reads_agree { old tables.reads_agree }
  claim if succeeds and tables.reads_agree and is_sound(tables.rows) {
    every group: Group {
      result.has(group)
        == (tables.rows.summary.signatures.get(group) is some(:surrounded(around))
          and step.takes(around.own_type)
          and around.parents.has(parent))
    }
  }

  links = tables.pairs(:group_links, [parent.id])
  prove if tables.reads_agree and is_sound(tables.rows) {
    every kind: Number {
      every id: Number {
        links.has((kind, id))
          == (tables.rows.summary.signatures.get(Group { id }) is some(its)
            and is_link_to(its, Row {
              table: :group_links,
              first: parent.id,
              second: kind,
              third: id,
            }))
      }
    }
  }

  var found = List<Group>()
  for at, (kind, id) in links {
    invariant every group: Group {
      found.has(group)
        == any link in links[..at] { link.1 == group.id and step.takes(Group { id: link.0 }) }
    }

    if step.takes(Group { id: kind }) { found.push(Group { id }) }
  }

  prove if tables.reads_agree and is_sound(tables.rows) {
    every group: Group {
      if tables.rows.summary.signatures.get(group) is some(:surrounded(around))
          and around.parents.has(parent) {
        links.has((around.own_type.id, group.id))
      }
    }
  }

  found
}

// Returns none for an element that was added in this batch, until it's placed at this level.
pub fn placement(edit tables: Tables, level: Level, element: Element) -> Group? {
  claim if succeeds and tables.reads_agree { old tables.reads_agree }
  claim if succeeds and tables.reads_agree and is_sound(tables.rows) {
    result == tables.rows.summary.group_of(level, element)
  }

  Group { id: try tables.number(:placements, [level, element.id]) }
}

pub fn group_of(edit tables: Tables, level: Level, element: Element) -> Group {
  claim if succeeds and tables.reads_agree { old tables.reads_agree }
  claim if succeeds and tables.reads_agree and is_sound(tables.rows) {
    tables.rows.summary.group_of(level, element) == result
  }

  placement(edit tables, level, element)
    else fail damaged("an element has no group at level {level}")
}

// Makes an empty group, with a signature that no group has. Ids are never used twice, so a
// signature that still names a dropped group can't be mistaken for a current one.
pub fn create(edit tables: Tables, new: Signature) -> Group {
  proved require if tables.reads_agree {
    is_sound(tables.rows) and not tables.rows.summary.is_taken(new)
  }

  claim if succeeds and tables.reads_agree { old tables.reads_agree }
  claim if succeeds and tables.reads_agree {
    is_sound(tables.rows)
      and tables.rows.only_summary_changed(old tables.rows)
      and not (old tables.rows.summary).signatures.has(result)
      and tables.rows.summary.is_redefined(old tables.rows.summary, result, new)
  }

  group = Group { id: tables.new_id() }
  proof size_is_zero_when_empty(tables.rows.summary, group)
  define(edit tables, group, new)
  tables.put_number(:group_sizes, [group.id], 0)
  prove if tables.reads_agree {
    not (old tables.rows.summary).signatures.has(group) and tables.rows.summary.size(group) == 0
  }

  prove if tables.reads_agree { are_defined(tables.rows) }
  proof if tables.reads_agree { members_are_unaffected(tables.rows, old tables.rows, group) }
  group
}

// Gives a group a signature that no group has. It keeps its id and its members.
pub fn redefine(edit tables: Tables, group: Group, new: Signature) {
  proved require if tables.reads_agree {
    is_sound(tables.rows)
      and not tables.rows.summary.is_taken(new)
      and tables.rows.summary.level_of(group) == new.level()
  }

  claim if succeeds and tables.reads_agree { old tables.reads_agree }
  claim if succeeds and tables.reads_agree {
    is_sound(tables.rows)
      and tables.rows.only_summary_changed(old tables.rows)
      and tables.rows.summary.is_redefined(old tables.rows.summary, group, new)
  }

  undefine(edit tables, group)
  define(edit tables, group, new)
}

// Puts elements in a group of this level. They must have left their old one.
pub fn join(edit tables: Tables, level: Level, group: Group, elements: [Element]) {
  proved require if tables.reads_agree {
    is_sound(tables.rows)
      and tables.rows.summary.level_of(group) == level
      and elements.all_distinct(element => element)
      and every element in elements { tables.rows.summary.group_of(level, element) is none }
  }

  claim if succeeds and tables.reads_agree { old tables.reads_agree }
  claim if succeeds and tables.reads_agree {
    is_sound(tables.rows)
      and tables.rows.only_summary_changed(old tables.rows)
      and tables.rows.summary.is_moved(old tables.rows.summary, level, elements, group)
      and identical(tables.rows.summary.signatures, (old tables.rows.summary).signatures)
  }

  for at, element in elements {
    invariant if tables.reads_agree {
      is_partway(tables.rows, old tables.rows, group)
        and tables.rows.summary.is_moved(old tables.rows.summary, level, elements[..at], group)
        and tables.rows.summary.size(group) == (old tables.rows.summary).size(group) + at
    }

    add_member(edit tables, level, group, element)
  }

  tables.put_number(:group_sizes, [group.id], size(edit tables, group) + elements.size)
}

// Takes members out of a group of this level, and drops the group if that empties it.
pub fn leave(edit tables: Tables, level: Level, group: Group, elements: [Element]) {
  proved require if tables.reads_agree {
    is_sound(tables.rows)
      and tables.rows.summary.level_of(group) == level
      and elements.all_distinct(element => element)
      and every element in elements { tables.rows.summary.group_of(level, element) == group }
  }

  claim if succeeds and tables.reads_agree { old tables.reads_agree }
  claim if succeeds and tables.reads_agree {
    is_sound(tables.rows)
      and tables.rows.only_summary_changed(old tables.rows)
      and tables.rows.summary.is_moved(old tables.rows.summary, level, elements, none)
      and every other: Group {
        tables.rows.summary.signatures.get(other) == (old tables.rows.summary).signatures.get(other)
          or (other == group and not tables.rows.summary.signatures.has(group))
      }
  }

  claim if succeeds and tables.reads_agree and tables.rows.summary.size(group) == 0 {
    not tables.rows.summary.signatures.has(group)
  }

  for at, element in elements {
    invariant if tables.reads_agree {
      old tables.reads_agree
        and is_partway(tables.rows, old tables.rows, group)
        and tables.rows.summary.is_moved(old tables.rows.summary, level, elements[..at], none)
        and tables.rows.summary.size(group) == (old tables.rows.summary).size(group) - at
    }

    remove_member(edit tables, level, group, element)
  }

  left = Number.of(size(edit tables, group) - elements.size)
    else fail damaged("a group has the wrong size")
  if left > 0 {
    tables.put_number(:group_sizes, [group.id], left)
  } else {
    spec emptied = tables.rows
    tables.remove(:group_sizes, [group.id])
    undefine(edit tables, group)
    proof if tables.reads_agree { members_are_unaffected(tables.rows, emptied, group) }
  }
}

// Takes an element out of its group at every level that it has one.
pub fn leave_all(edit tables: Tables, depth: Level, element: Element) {
  proved require if tables.reads_agree { is_sound(tables.rows) }
  claim if succeeds and tables.reads_agree {
    old tables.reads_agree and has_left(tables.rows, old tables.rows, element, depth + 1)
  }

  for done in 0..Int(depth) + 1 {
    invariant if tables.reads_agree {
      old tables.reads_agree and has_left(tables.rows, old tables.rows, element, done)
    }

    level = u16(done)
    if placement(edit tables, level, element) is some(group) {
      leave(edit tables, level, group, [element])
    }
  }
}

// An element has no group below the level `end`, and nothing else was touched.
pub spec fn has_left(rows: Rows, before: Rows, leaver: Element, end: Int) -> Bool {
  is_sound(rows) and rows.only_summary_changed(before) and every level: Level {
    every element: Element {
      if element == leaver and level < end {
        rows.summary.group_of(level, element) is none
      } else {
        rows.summary.is_untouched(before.summary, level, element)
      }
    }
  }
}

fn add_member(edit tables: Tables, level: Level, group: Group, element: Element) {
  proved require if tables.reads_agree {
    are_members_listed(tables.rows)
      and tables.rows.summary.level_of(group) == level
      and tables.rows.summary.group_of(level, element) is none
  }

  claim if succeeds and tables.reads_agree {
    is_placed(tables.rows, old tables.rows, level, element, group)
  }

  tables.add(:members, [group.id, element.id])
  tables.put_number(:placements, [level, element.id], group.id)
  tables.note(proof_only(tables.rows.summary.with_placement(level, element, group)))
}

fn remove_member(edit tables: Tables, level: Level, group: Group, element: Element) {
  proved require if tables.reads_agree {
    are_members_listed(tables.rows) and tables.rows.summary.group_of(level, element) == group
  }

  claim if succeeds and tables.reads_agree {
    old tables.reads_agree and is_placed(tables.rows, old tables.rows, level, element, none)
  }

  tables.remove(:members, [group.id, element.id])
  tables.remove(:placements, [level, element.id])
  tables.note(proof_only(tables.rows.summary.with_placement(level, element, none)))
}

fn define(edit tables: Tables, group: Group, new: Signature) {
  proved require if tables.reads_agree {
    are_defined(tables.rows)
      and not tables.rows.summary.is_taken(new)
      and not tables.rows.summary.signatures.has(group)
      and group.id < tables.rows.next_id()
  }

  claim if succeeds and tables.reads_agree { old tables.reads_agree }
  claim if succeeds and tables.reads_agree {
    are_defined(tables.rows)
      and tables.rows.only_summary_changed(old tables.rows)
      and has_same_members(tables.rows, old tables.rows)
      and tables.rows.summary.is_redefined(old tables.rows.summary, group, new)
  }

  signatures.add(edit tables, group.id, new.encode())
  spec unlinked = tables.rows
  links = links_to(group, new)
  for at, link in links {
    invariant has_links_changed(tables.rows, unlinked, links[..at], true)

    tables.add(:group_links, link)
  }

  tables.note(proof_only(tables.rows.summary.with_signature(group, new)))
}

fn undefine(edit tables: Tables, group: Group) {
  proved require if tables.reads_agree { are_defined(tables.rows) }
  claim if succeeds and tables.reads_agree { old tables.reads_agree }
  claim if succeeds and tables.reads_agree {
    are_defined(tables.rows)
      and tables.rows.only_summary_changed(old tables.rows)
      and has_same_members(tables.rows, old tables.rows)
      and tables.rows.summary.is_redefined(old tables.rows.summary, group, none)
  }

  links = links_to(group, signature_of(edit tables, group))
  spec did_agree = tables.reads_agree
  for at, link in links {
    invariant if tables.reads_agree { did_agree }
    invariant has_links_changed(tables.rows, old tables.rows, links[..at], false)

    tables.remove(:group_links, link)
  }

  signatures.remove(edit tables, group.id)
  tables.note(proof_only(tables.rows.summary.with_signature(group, none)))
}

// Returns the rows of `group_links` that a group with this signature has.
pub fn links_to(group: Group, its: Signature) -> List<[Number; 3]> {
  claim every row: Row {
    result.has([row.first, row.second, row.third])
      == (row.third == group.id and is_link_to(its, row))
  }

  :surrounded(around) = its else return []
  around.parents.map(parent => [parent.id, around.own_type.id, group.id])
}
