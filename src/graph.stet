// The full graph: named elements, and links from parents to children. Any links are allowed, even
// those that make a cycle. An element's type is kept as its group at level 0.
import ./damage { damaged }
import ./dictionary { Dictionary }
import ./numbers { Number }
import ./tables { Tables }

pub data Element { id: Number }

const names = Dictionary { texts: :element_names, by_hash: :elements_by_hash }

// Drops repeats, and sorts the rest by id, which is the order of their rows on the pages.
pub fn in_order(take listed: List<Element>) -> List<Element> {
  listed.sort_by_int(element => element.id)
  listed.dedup()
  listed
}

pub fn find(edit tables: Tables, name: Str) -> Element? {
  Element { id: try names.find(edit tables, name) }
}

pub fn name(edit tables: Tables, element: Element) -> Text {
  names.text(edit tables, element.id).into_text() else fail damaged("a name isn't UTF-8")
}

pub fn sorted_names(edit tables: Tables, wanted: [Element]) -> List<Text> {
  in_order(wanted).map(element => name(edit tables, element)).sorted()
}

pub fn elements(edit tables: Tables) -> List<Element> {
  names.ids(edit tables).map(id => Element { id })
}

// The name mustn't be in use.
pub fn add(edit tables: Tables, name: Str) -> Element {
  id = tables.new_id()
  names.add(edit tables, id, name)
  Element { id }
}

// Removes an element and all its links.
pub fn remove(edit tables: Tables, element: Element) {
  for parent in parents(edit tables, element) { _ = unlink(edit tables, parent, element) }
  for child in children(edit tables, element) { _ = unlink(edit tables, element, child) }
  names.remove(edit tables, element.id)
}

pub fn parents(edit tables: Tables, child: Element) -> List<Element> {
  tables.list(:parents, [child.id]).map(id => Element { id })
}

pub fn children(edit tables: Tables, parent: Element) -> List<Element> {
  tables.list(:children, [parent.id]).map(id => Element { id })
}

pub fn is_linked(edit tables: Tables, parent: Element, child: Element) -> Bool {
  tables.has(:children, [parent.id, child.id])
}

// Returns false if they were linked already.
pub fn link(edit tables: Tables, parent: Element, child: Element) -> Bool {
  if is_linked(edit tables, parent, child) { return false }
  tables.add(:children, [parent.id, child.id])
  tables.add(:parents, [child.id, parent.id])
  true
}

// Returns false if they weren't linked.
pub fn unlink(edit tables: Tables, parent: Element, child: Element) -> Bool {
  if not is_linked(edit tables, parent, child) { return false }
  tables.remove(:children, [parent.id, child.id])
  tables.remove(:parents, [child.id, parent.id])
  true
}
