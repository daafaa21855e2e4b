// Finds the ends of the routes that match a pattern, such as dialog ... form ... button.
//
// The groups answer a short pattern with no gap. Any other is followed through the whole graph.
// That search runs towards the end that it lists, so for first elements it runs from child to
// parent.
import ./graph { Element }
import ./groups
import ./pattern { Search, Step }
import ./signature { Group, Level }
import ./site { Typed }
import ./store { Store }
import ./tables { Tables }
import ./waves

// Returns the names of the listed elements, sorted.
pub fn names(edit store: Store, search: Search) -> List<Text> {
  found = if is_within(search, store.depth) {
    from_groups(edit store.tables, search)
  } else {
    from_graph(edit store.tables, search)
  }

  graph.sorted_names(edit store.tables, found)
}

fn is_within(search: Search, depth: Level) -> Bool {
  steps = search.pattern.steps
  search.avoided.is_empty()
    and search.listed is :last
    and steps.size <= Int(depth) + 1
    and steps.all(step => step is not :gap)
}

// Follows the steps through the summary, a level for each link, as a query does.
fn from_groups(edit tables: Tables, search: Search) -> List<Element> {
  steps = steps_in_order(edit tables, search)
  var reached = if steps[0] is :one_of(types) { types.keys() } else { groups.types(edit tables) }
  for step in steps[1..] {
    var below = Set<Group>()
    for parent in reached { below.extend(groups.taken_below(edit tables, parent, step)) }
    reached = below.keys()
  }

  var found = List<Element>()
  for group in reached { found.append(groups.members(edit tables, group)) }
  found
}

fn from_graph(edit tables: Tables, search: Search) -> List<Element> {
  steps = steps_in_order(edit tables, search)
  allowed = site.elements_without(edit tables, look_up(edit tables, search.avoided))
  loaded = site.load(edit tables, allowed, search.listed)
  waves.ends(loaded, steps).map(node => loaded.nodes[node].element)
}

// All the routes written out can be far larger than the site, so each is built when it's asked for.
pub type Routed {
  pub readonly names: List<Text>,  // of all the elements that aren't avoided, sorted
  routes: waves.Routes,
}

// Finds the route to show for each listed element.
pub fn routes(edit store: Store, search: Search) -> Routed {
  edit tables = store.tables
  steps = steps_in_order(edit tables, search)

  // The nodes are put in the order of their names, which settles ties between routes.
  var named = List<(Text, Typed)>()
  for typed in site.elements_without(edit tables, look_up(edit tables, search.avoided)) {
    named.push((graph.name(edit tables, typed.element), typed))
  }

  named.sort_by(pair => pair.0[..])
  loaded = site.load(edit tables, named.map(pair => pair.1), search.listed)
  Routed { names: named.map(pair => pair.0), routes: waves.routes(loaded, steps, search.listed) }
}

// Returns the route for the name at this position, from first to last, if that name is listed.
pub fn Routed.route(self, at: Size) -> List<Str>? {
  (try @routes.at(at)).map(node => @names[node][..])
}

// Returns each type in the search that no element has, once.
pub fn unknown_types(edit store: Store, search: Search) -> List<Text> {
  var named = Set<Text>()
  for step in search.pattern.steps {
    if step is :one_of(types) { named.add_all(types) }
  }

  named.extend(search.avoided)
  named.keys().filter(name => groups.find(edit store.tables, :of_type(name)) is none)
}

// Returns the steps in the order that the search takes them.
fn steps_in_order(edit tables: Tables, search: Search) -> List<Step<Group>> {
  var found = List<Step<Group>>()
  for step in search.pattern.steps {
    found.push(match step {
      :one_of(types) => :one_of(look_up(edit tables, types.keys()))
      :any_type => :any_type
      :gap => :gap
    })
  }

  if search.listed is :first { found.reverse() }
  found
}

// Returns the groups of these types, and leaves out those that no element has.
fn look_up(edit tables: Tables, types: [Text]) -> Set<Group> {
  var found = Set<Group>()
  for name in types {
    if groups.find(edit tables, :of_type(name)) is some(group) { found.add(group) }
  }

  found
}
