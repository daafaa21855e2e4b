// The graph in memory, for a search that may reach all of it.
import ./graph { Element }
import ./groups
import ./pattern { End }
import ./signature { Group }
import ./tables { Tables }

pub data Typed { element: Element, kind: Group }

// An element's position in a site.
pub type Node = Size

pub data Site {
  nodes: List<Typed>,
  links: List<List<Node>>,  // where each node leads
}

// Returns every element whose type isn't one of these.
pub fn elements_without(edit tables: Tables, avoided: Set<Group>) -> List<Typed> {
  var found = List<Typed>()
  for kind in groups.types(edit tables) {
    if not avoided.has(kind) {
      found.append(groups.members(edit tables, kind).map(element => Typed { element, kind }))
    }
  }

  found
}

// Reads the links between these elements, and points them towards one end of a route.
pub fn load(edit tables: Tables, take nodes: List<Typed>, towards: End) -> Site {
  var node_of = Map<Element, Node>()
  for node, typed in nodes { node_of[typed.element] = node }

  var links = List.filled(nodes.size, List<Node>())
  for link in graph.links(edit tables) {
    parent = node_of.get(link.parent) else continue
    child = node_of.get(link.child) else continue
    match towards {
      :first => links[child].push(parent)
      :last => links[parent].push(child)
    }
  }

  Site { nodes, links }
}
