// The summary: the groups of every level, their members, and the links between groups.
//
// A group is linked from each parent group in its signature. So all of its members have a parent
// in each group that links to it, and in no other group of that level.
import ./damage { damaged }
import ./dictionary { Dictionary }
import ./graph { Element }
import ./numbers { Number }
import ./signature { Group, Level, Signature }
import ./tables { Tables }

const signatures = Dictionary { texts: :group_signatures, by_hash: :groups_by_hash }

pub fn find(edit tables: Tables, wanted: Signature) -> Group? {
  Group { id: try signatures.find(edit tables, wanted.encode()) }
}

pub fn signature_of(edit tables: Tables, group: Group) -> Signature {
  signature.decode(signatures.text(edit tables, group.id))
}

pub fn type_name(edit tables: Tables, group: Group) -> Text {
  var its = signature_of(edit tables, group)
  if its is :surrounded(around) { its = signature_of(edit tables, around.own_type) }
  :of_type(name) = its else fail damaged("a group has no type")
  name
}

// Returns the groups of every level.
pub fn all(edit tables: Tables) -> List<Group> {
  signatures.ids(edit tables).map(id => Group { id })
}

pub fn size(edit tables: Tables, group: Group) -> Number {
  tables.number(:group_sizes, [group.id]) else fail damaged("a group has no size")
}

pub fn members(edit tables: Tables, group: Group) -> List<Element> {
  tables.list(:members, [group.id]).map(id => Element { id })
}

// Returns the groups of the next level that have this type, and that `parent` links to.
pub fn below(edit tables: Tables, parent: Group, child_type: Group) -> List<Group> {
  tables.list(:group_links, [parent.id, child_type.id]).map(id => Group { id })
}

// Returns none for an element that was added in this batch, until it's placed at this level.
pub fn placement(edit tables: Tables, level: Level, element: Element) -> Group? {
  Group { id: try tables.number(:placements, [level, element.id]) }
}

pub fn group_of(edit tables: Tables, level: Level, element: Element) -> Group {
  placement(edit tables, level, element)
    else fail damaged("an element has no group at level {level}")
}

// Makes an empty group, with a signature that no group has. Ids are never used twice, so a
// signature that still names a dropped group can't be mistaken for a current one.
pub fn create(edit tables: Tables, new: Signature) -> Group {
  group = Group { id: tables.new_id() }
  define(edit tables, group, new)
  tables.put_number(:group_sizes, [group.id], 0)
  group
}

// Gives a group a signature that no group has. It keeps its id and its members.
pub fn redefine(edit tables: Tables, group: Group, new: Signature) {
  undefine(edit tables, group)
  define(edit tables, group, new)
}

// Puts elements in a group of this level. They must have left their old one.
pub fn join(edit tables: Tables, level: Level, group: Group, elements: [Element]) {
  for element in elements {
    tables.add(:members, [group.id, element.id])
    tables.put_number(:placements, [level, element.id], group.id)
  }

  tables.put_number(:group_sizes, [group.id], size(edit tables, group) + elements.size)
}

// Takes members out of a group of this level, and drops the group if that empties it.
pub fn leave(edit tables: Tables, level: Level, group: Group, elements: [Element]) {
  for element in elements {
    tables.remove(:members, [group.id, element.id])
    tables.remove(:placements, [level, element.id])
  }

  left = Number.of(size(edit tables, group) - elements.size)
    else fail damaged("a group has the wrong size")
  if left > 0 {
    tables.put_number(:group_sizes, [group.id], left)
  } else {
    tables.remove(:group_sizes, [group.id])
    undefine(edit tables, group)
  }
}

fn define(edit tables: Tables, group: Group, new: Signature) {
  signatures.add(edit tables, group.id, new.encode())
  for link in links_to(group, new) { tables.add(:group_links, link) }
}

fn undefine(edit tables: Tables, group: Group) {
  for link in links_to(group, signature_of(edit tables, group)) {
    tables.remove(:group_links, link)
  }

  signatures.remove(edit tables, group.id)
}

// Returns the rows of `group_links` that a group with this signature has.
pub fn links_to(group: Group, its: Signature) -> List<[Number; 3]> {
  :surrounded(around) = its else return []
  around.parents.map(parent => [parent.id, around.own_type.id, group.id])
}
