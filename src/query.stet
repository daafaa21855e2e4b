// Finds the elements at the end of a path of types, such as dialog, form, button.
//
// The members of a group at level n are reached by the same paths of n links. So the summary alone
// answers a path that's within the depth. For a longer one it gives candidates, which are then
// checked against the graph.
import ./graph { Element }
import ./groups
import ./signature { Group, Level }
import ./store { Store }
import ./tables { Tables }

// Returns the names of the matching elements, sorted.
pub fn run(edit store: Store, path: [Text]) -> List<Text> {
  require path.size > 0

  // A path that's within the depth reads none of the graph's links.
  claim if path.size <= old store.depth + 1 { graph.parents never called }
  claim graph.children never called

  edit tables = store.tables
  var types = List<Group>()
  for name in path {
    types.push(groups.find(edit tables, :of_type(name)) else return [])
  }

  reach = Int(store.depth) + 1
  var found = List<Element>()
  for group in groups_at_end(edit tables, types.last_items(reach)) {
    found.append(groups.members(edit tables, group))
  }

  if path.size > reach { found = confirm(edit tables, store.depth, types, found) }
  graph.sorted_names(edit tables, found)
}

// Follows a path through the summary, a level for each link. The path has to be within the depth.
fn groups_at_end(edit tables: Tables, types: [Group]) -> List<Group> {
  var reached: List<Group> = [types[0]]
  for next_type in types[1..] {
    reached = reached.flat_map(group => groups.below(edit tables, group, next_type)).sorted()
    reached.dedup()
  }

  reached
}

// Keeps the candidates that the whole path reaches. It climbs from them until what's left of the
// path is within the depth, asks the summary about that part, and comes back down.
fn confirm(
  edit tables: Tables,
  depth: Level,
  types: [Group],
  take candidates: List<Element>,
) -> List<Element> {
  starts = Set.of(groups_at_end(edit tables, types[..Int(depth) + 1]))
  if starts.is_empty() { return [] }

  var layers = List<List<Element>>(), top = candidates
  for step in reverse Int(depth)..types.size - 1 {
    above = graph.in_order(top.flat_map(element => graph.parents(edit tables, element)))
    layers.push(top)
    top = above.filter(parent => groups.group_of(edit tables, 0, parent) == types[step])
  }

  var reached = top.filter(element => starts.has(groups.group_of(edit tables, depth, element)))
  for layer in reverse layers {
    above = Set.of(reached)
    reached =
      layer.filter(element => graph.parents(edit tables, element).any(parent => above.has(parent)))
  }

  reached
}
