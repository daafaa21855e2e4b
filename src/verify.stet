// Checks a whole store: its pages, its graph, and that each group is as the graph implies.
import ./damage { damaged }
import ./graph { Element }
import ./groups
import ./regroup
import ./signature { Group, Level, Signature }
import ./store { Store }
import ./tables { Table, Tables }
import ./tree { PageCounts }

pub data Census {
  elements: Int,
  links: Int,
  groups: List<Int>,  // at each level
  pages: PageCounts,
}

// Fails with the first damage that it finds.
pub fn run(edit store: Store) -> Census {
  depth = store.depth
  edit tables = store.tables
  pages = tables.verify_pages()
  elements = graph.elements(edit tables)
  links = verify_graph(edit tables, elements)
  Census {
    elements: elements.size,
    links,
    groups: verify_summary(edit tables, depth, elements),
    pages,
  }
}

// Returns the number of links.
fn verify_graph(edit tables: Tables, elements: [Element]) -> Int {
  known = Set.of(elements)
  var links = 0
  for element in elements {
    name = graph.name(edit tables, element)
    if graph.find(edit tables, name) != element { fail damaged("{name} isn't found by its name") }
    for parent in graph.parents(edit tables, element) {
      if not known.has(parent) or not graph.is_linked(edit tables, parent, element) {
        fail damaged("a link to {name} has only one end")
      }

      links += 1
    }
  }

  verify_row_count(edit tables, :elements_by_hash, elements.size)
  verify_row_count(edit tables, :parents, links)
  verify_row_count(edit tables, :children, links)
  links
}

// Returns the number of groups at each level.
fn verify_summary(edit tables: Tables, depth: Level, elements: [Element]) -> List<Int> {
  var counts = List.filled(Int(depth) + 1, 0), memberships = 0, links = 0
  for group in groups.all(edit tables) {
    its = groups.signature_of(edit tables, group)
    if its.level() > depth { fail damaged("a group is beyond the depth") }
    if groups.find(edit tables, its) != group {
      fail damaged("a group isn't found by its signature")
    }

    for link in groups.links_to(group, its) {
      if not tables.has(:group_links, link) { fail damaged("a link between groups is missing") }
      links += 1
    }

    memberships += verify_members(edit tables, group, its)
    counts[its.level()] += 1
  }

  // Each member is placed in its group. So if every element is placed at each level, and the counts
  // agree, then it's a member of exactly one group there.
  for level in 0..=depth {
    for element in elements { _ = groups.group_of(edit tables, level, element) }
  }

  if memberships != elements.size * counts.size { fail damaged("an element isn't in its group") }
  verify_row_count(edit tables, :placements, memberships)
  verify_row_count(edit tables, :members, memberships)
  verify_row_count(edit tables, :groups_by_hash, counts.sum())
  verify_row_count(edit tables, :group_sizes, counts.sum())
  verify_row_count(edit tables, :group_links, links)
  counts
}

// Returns the number of members.
fn verify_members(edit tables: Tables, group: Group, its: Signature) -> Int {
  members = groups.members(edit tables, group)
  if members.is_empty() or members.size != groups.size(edit tables, group) {
    fail damaged("a group has the wrong size")
  }

  level = its.level()
  for member in members {
    is_placed = groups.group_of(edit tables, level, member) == group
    if not is_placed or (level > 0 and regroup.signature_at(edit tables, level, member) != its) {
      fail damaged("{graph.name(edit tables, member)} is in the wrong group at level {level}")
    }
  }

  members.size
}

fn verify_row_count(edit tables: Tables, table: Table, expected: Int) {
  if tables.row_count(table) != expected {
    fail damaged("{table.name} has the wrong number of rows")
  }
}
