// The full graph: named elements, and links from parents to children. Any links are allowed, even
// those that make a cycle. An element's type is kept as its group at level 0.
import ./damage { damaged }
import ./dictionary { Dictionary }
import ./numbers { Number }
import ./rows { Row, Rows }
import ./tables { Tables }

pub data Element { id: Number }

const names = Dictionary { texts: :element_names, by_hash: :elements_by_hash }

// Each element has an id and a name of its own, and each link joins two elements and is listed at
// both ends.
pub spec fn is_sound(rows: Rows) -> Bool {
  opaque
  names.is_indexed(rows)
    and (every element: Element {
      if rows.has_element(element) { element.id < rows.next_id() }
    })
    and (every a: Element {
      every b: Element {
        if rows.has_element(a) and rows.name(a) == rows.name(b) { a == b }
      }
    })
    and every parent: Element {
      every child: Element {
        rows.has_link(parent, child)
            == rows.has(Row { table: :children, first: parent.id, second: child.id })
          and if rows.has_link(parent, child) {
            rows.has_element(parent) and rows.has_element(child)
          }
      }
    }
}

// Changes to the summary leave the graph as it was.
pub proof fn is_unaffected(rows: Rows, before: Rows) {
  require is_sound(before), rows.only_summary_changed(before)
  claim is_sound(rows) and has_same_names(rows, before)
  claim every parent: Element {
    every child: Element {
      rows.has_link(parent, child) == before.has_link(parent, child)
    }
  }
}

// Drops repeats, and sorts the rest by id, which is the order of their rows on the pages.
pub fn in_order(take listed: List<Element>) -> List<Element> {
  claim every element: Element { result.has(element) == (old listed).has(element) }
  claim result.all_distinct(element => element)

  listed.sort_by_int(element => element.id)
  listed.dedup()
  listed
}

pub fn find(edit tables: Tables, name: Str) -> Element? {
  claim if succeeds and tables.reads_agree { old tables.reads_agree }
  claim if succeeds and tables.reads_agree and is_sound(tables.rows) {
    every element: Element {
      (result == element) == (tables.rows.name(element) == name.bytes)
    }
  }

  Element { id: try names.find(edit tables, name) }
}

pub fn name(edit tables: Tables, element: Element) -> Text {
  claim if succeeds and tables.reads_agree { old tables.reads_agree }
  claim if succeeds and tables.reads_agree { tables.rows.name(element) == result.bytes }

  names.text(edit tables, element.id).into_text() else fail damaged("a name isn't UTF-8")
}

// They're sorted, and none is repeated.
pub spec fn are_in_order(listed: [Text]) -> Bool {
  every i in 1..listed.size { listed[i - 1] < listed[i] }
}

pub fn sorted_names(edit tables: Tables, wanted: [Element]) -> List<Text> {
  claim if succeeds and tables.reads_agree { old tables.reads_agree }
  claim if succeeds and tables.reads_agree and is_sound(tables.rows) {
    are_in_order(result) and every text: Text {
      result.has(text) == any element in wanted { tables.rows.name(element) == text.bytes }
    }
  }

  ordered = in_order(wanted)
  var found = List<Text>()
  for at, element in ordered {
    invariant found.size == at
      and if tables.reads_agree {
        old tables.reads_agree
          and every i in 0..at { tables.rows.name(ordered[i]) == found[i].bytes }
      }

    found.push(name(edit tables, element))
  }

  prove if tables.reads_agree and is_sound(tables.rows) { found.all_distinct(text => text) }
  prove if tables.reads_agree {
    every text: Text {
      found.has(text) == any element in wanted { tables.rows.name(element) == text.bytes }
    }
  }

  found.sort()
  found
}

pub fn elements(edit tables: Tables) -> List<Element> {
  names.ids(edit tables).map(id => Element { id })
}

// The name mustn't be in use.
pub fn add(edit tables: Tables, name: Str) -> Element {
  proved require if tables.reads_agree {
    is_sound(tables.rows) and every element: Element { tables.rows.name(element) != name.bytes }
  }

  claim if succeeds and tables.reads_agree { old tables.reads_agree }
  claim if succeeds and tables.reads_agree {
    is_sound(tables.rows)
      and tables.rows.only_graph_changed(old tables.rows)
      and not (old tables.rows).has_element(result)
      and (every element: Element {
        tables.rows.name(element)
          == if element == result { some(name.bytes) } else { (old tables.rows).name(element) }
      })
      and every parent: Element {
        every child: Element {
          tables.rows.has_link(parent, child) == (old tables.rows).has_link(parent, child)
        }
      }
  }

  id = tables.new_id()
  names.add(edit tables, id, name)
  Element { id }
}

// Removes an element and all its links.
pub fn remove(edit tables: Tables, element: Element) {
  proved require if tables.reads_agree { is_sound(tables.rows) }
  claim if succeeds and tables.reads_agree { old tables.reads_agree }
  claim if succeeds and tables.reads_agree {
    is_sound(tables.rows)
      and tables.rows.only_graph_changed(old tables.rows)
      and (every other: Element {
        tables.rows.name(other)
          == if other == element { none } else { (old tables.rows).name(other) }
      })
      and every parent: Element {
        every child: Element {
          tables.rows.has_link(parent, child)
            == ((old tables.rows).has_link(parent, child)
              and parent != element
              and child != element)
        }
      }
  }

  above = parents(edit tables, element)
  for at, parent in above {
    invariant if tables.reads_agree {
      old tables.reads_agree
        and is_sound(tables.rows)
        and tables.rows.only_graph_changed(old tables.rows)
        and has_same_names(tables.rows, old tables.rows)
        and (every a: Element { above.has(a) == (old tables.rows).has_link(a, element) })
        and every a: Element {
          every b: Element {
            tables.rows.has_link(a, b)
              == ((old tables.rows).has_link(a, b) and not (b == element and above[..at].has(a)))
          }
        }
    }

    _ = unlink(edit tables, parent, element)
  }

  spec orphaned = tables.rows
  below = children(edit tables, element)
  for at, child in below {
    invariant if tables.reads_agree {
      old tables.reads_agree
        and is_sound(tables.rows)
        and tables.rows.only_graph_changed(old tables.rows)
        and has_same_names(tables.rows, old tables.rows)
        and (every b: Element { below.has(b) == orphaned.has_link(element, b) })
        and every a: Element {
          every b: Element {
            tables.rows.has_link(a, b)
              == ((old tables.rows).has_link(a, b)
                and b != element
                and not (a == element and below[..at].has(b)))
          }
        }
    }

    _ = unlink(edit tables, element, child)
  }

  prove if tables.reads_agree {
    every other: Element {
      not tables.rows.has_link(element, other) and not tables.rows.has_link(other, element)
    }
  }

  names.remove(edit tables, element.id)
}

pub fn parents(edit tables: Tables, child: Element) -> List<Element> {
  claim if succeeds and tables.reads_agree { old tables.reads_agree }
  claim if succeeds and tables.reads_agree {
    every parent: Element { result.has(parent) == tables.rows.has_link(parent, child) }
  }

  tables.list(:parents, [child.id]).map(id => Element { id })
}

pub fn children(edit tables: Tables, parent: Element) -> List<Element> {
  claim if succeeds and tables.reads_agree { old tables.reads_agree }
  claim if succeeds and tables.reads_agree and is_sound(tables.rows) {
    every child: Element { result.has(child) == tables.rows.has_link(parent, child) }
  }

  tables.list(:children, [parent.id]).map(id => Element { id })
}

pub data Link { parent: Element, child: Element }

// Reads every link in one pass, which is far quicker than asking for each element's.
pub fn links(edit tables: Tables) -> List<Link> {
  claim if succeeds and tables.reads_agree { old tables.reads_agree }
  claim if succeeds and tables.reads_agree {
    every link: Link {
      result.has(link) == tables.rows.has_link(link.parent, link.child)
    }
  }

  tables.pairs(:parents, [])
    .map(((child, parent)) => Link { parent: Element { id: parent }, child: Element { id: child } })
}

pub fn is_linked(edit tables: Tables, parent: Element, child: Element) -> Bool {
  tables.has(:children, [parent.id, child.id])
}

pub spec fn has_same_names(rows: Rows, before: Rows) -> Bool {
  every element: Element { rows.name(element) == before.name(element) }
}

// The graph is sound, and as it was before, except that it has this link or doesn't.
pub spec fn is_relinked(
  rows: Rows,
  before: Rows,
  parent: Element,
  child: Element,
  is_there: Bool,
) -> Bool {
  is_sound(rows)
    and rows.only_graph_changed(before)
    and has_same_names(rows, before)
    and every a: Element {
      every b: Element {
        rows.has_link(a, b)
          == if a == parent and b == child { is_there } else { before.has_link(a, b) }
      }
    }
}

// Returns false if they were linked already.
pub fn link(edit tables: Tables, parent: Element, child: Element) -> Bool {
  proved require if tables.reads_agree {
    is_sound(tables.rows) and tables.rows.has_element(parent) and tables.rows.has_element(child)
  }

  claim if succeeds and tables.reads_agree { old tables.reads_agree }
  claim if succeeds and tables.reads_agree {
    is_relinked(tables.rows, old tables.rows, parent, child, true)
      and result != (old tables.rows).has_link(parent, child)
  }

  if is_linked(edit tables, parent, child) { return false }
  tables.add(:children, [parent.id, child.id])
  tables.add(:parents, [child.id, parent.id])
  true
}

// Returns false if they weren't linked.
pub fn unlink(edit tables: Tables, parent: Element, child: Element) -> Bool {
  proved require if tables.reads_agree { is_sound(tables.rows) }
  claim if succeeds and tables.reads_agree { old tables.reads_agree }
  claim if succeeds and tables.reads_agree {
    is_relinked(tables.rows, old tables.rows, parent, child, false)
      and result == (old tables.rows).has_link(parent, child)
  }

  if not is_linked(edit tables, parent, child) { return false }
  tables.remove(:children, [parent.id, child.id])
  tables.remove(:parents, [child.id, parent.id])
  true
}
