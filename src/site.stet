// The graph in memory, for a search that may reach all of it.
import ./graph { Element, Link }
import ./groups
import ./pattern { End }
import ./rows { Rows }
import ./signature { Group }
import ./tables { Tables }

pub data Typed { element: Element, kind: Group }

// An element's position in a site.
pub type Node = Size

pub data Site {
  nodes: List<Typed>,
  links: List<List<Node>>,  // where each node leads
}

pub spec fn Site.has_link(self, from: Node, to: Node) -> Bool {
  from < @links.size and @links[from].has(to)
}

// These are the elements whose type isn't avoided, once each.
pub spec fn are_allowed(rows: Rows, avoided: Set<Group>, nodes: [Typed]) -> Bool {
  nodes.all_distinct(typed => typed.element) and every typed: Typed {
    nodes.has(typed)
      == (rows.summary.group_of(0, typed.element) == typed.kind and not avoided.has(typed.kind))
  }
}

pub fn elements_without(edit tables: Tables, avoided: Set<Group>) -> List<Typed> {
  claim if succeeds and tables.reads_agree { old tables.reads_agree }
  claim if succeeds and tables.reads_agree and groups.is_sound(tables.rows) {
    are_allowed(tables.rows, avoided, result)
  }

  kinds = Set.of(groups.types(edit tables)).difference(avoided).keys()
  spec did_agree = tables.reads_agree
  var found = List<Typed>()
  for at, kind in kinds {
    invariant if tables.reads_agree { did_agree }
    invariant if tables.reads_agree and groups.is_sound(tables.rows) {
      found.all_distinct(typed => typed.element) and every typed: Typed {
        found.has(typed)
          == (tables.rows.summary.group_of(0, typed.element) == typed.kind
            and kinds[..at].has(typed.kind))
      }
    }

    members = graph.in_order(groups.members(edit tables, kind))
    found.append(members.map(element => Typed { element, kind }))
  }

  found
}

// The site has the graph's links between its nodes, and they point towards this end.
pub spec fn Site.has_links_of(self, rows: Rows, towards: End) -> Bool {
  every from in 0..@nodes.size {
    every to in 0..@nodes.size {
      (a, b) = (@nodes[from].element, @nodes[to].element)
      @has_link(from, to)
        == if towards is :last { rows.has_link(a, b) } else { rows.has_link(b, a) }
    }
  }
}

// Reads the links between these elements, and points them towards one end of a route.
pub fn load(edit tables: Tables, take nodes: List<Typed>, towards: End) -> Site {
  claim if succeeds { result.nodes == old nodes }
  claim if succeeds and tables.reads_agree { old tables.reads_agree }
  claim if succeeds and tables.reads_agree and (old nodes).all_distinct(typed => typed.element) {
    result.has_links_of(tables.rows, towards)
  }

  node_of = positions(nodes)
  all = graph.links(edit tables)
  var links = List.filled(nodes.size, List<Node>())
  for at, link in all {
    invariant if nodes.all_distinct(typed => typed.element) {
      every from in 0..nodes.size {
        every to in 0..nodes.size {
          (a, b) = (nodes[from].element, nodes[to].element)
          links[from].has(to) == all[..at].has(
            if towards is :last {
              Link { parent: a, child: b }
            } else {
              Link { parent: b, child: a }
            }
          )
        }
      }
    }

    parent = node_of.get(link.parent) else continue
    child = node_of.get(link.child) else continue
    match towards {
      :first => links[child].push(parent)
      :last => links[parent].push(child)
    }
  }

  Site { nodes, links }
}

fn positions(nodes: [Typed]) -> Map<Element, Node> {
  claim every element, node in result { node < nodes.size and nodes[node].element == element }
  claim every typed in nodes { result.has(typed.element) }

  var node_of = Map<Element, Node>()
  for node, typed in nodes { node_of[typed.element] = node }
  node_of
}
