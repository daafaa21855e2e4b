// Finds the ends of the routes that match a pattern, such as dialog ... form ... button.
//
// A search runs towards the end that it lists, so for first elements it runs from child to parent.
import ./graph
import ./groups
import ./pattern { Search, Step }
import ./signature { Group }
import ./site
import ./store { Store }
import ./tables { Tables }
import ./waves

// Returns the names of the listed elements, sorted.
pub fn names(edit store: Store, search: Search) -> List<Text> {
  edit tables = store.tables
  var steps = look_up_steps(edit tables, search.pattern.steps)
  if search.listed is :first { steps.reverse() }

  allowed = site.elements_without(edit tables, look_up(edit tables, search.avoided))
  loaded = site.load(edit tables, allowed, search.listed)
  found = waves.ends(loaded, steps).map(node => loaded.nodes[node].element)
  graph.sorted_names(edit tables, found)
}

// Returns each type in the search that no element has, once.
pub fn unknown_types(edit store: Store, search: Search) -> List<Text> {
  var named = Set<Text>()
  for step in search.pattern.steps {
    if step is :one_of(types) { named.add_all(types) }
  }

  named.extend(search.avoided)
  named.keys().filter(name => groups.find(edit store.tables, :of_type(name)) is none)
}

fn look_up_steps(edit tables: Tables, steps: [Step<Text>]) -> List<Step<Group>> {
  var found = List<Step<Group>>()
  for step in steps {
    found.push(match step {
      :one_of(types) => :one_of(look_up(edit tables, types.keys()))
      :any_type => :any_type
      :gap => :gap
    })
  }

  found
}

// Returns the groups of these types, and leaves out those that no element has.
fn look_up(edit tables: Tables, types: [Text]) -> Set<Group> {
  var found = Set<Group>()
  for name in types {
    if groups.find(edit tables, :of_type(name)) is some(group) { found.add(group) }
  }

  found
}
