// Finds the ends of the routes that match a pattern, such as dialog ... form ... button.
//
// The groups answer a short pattern with no gap. Any other is followed through the whole graph.
// That search runs towards the end that it lists, so for first elements it runs from child to
// parent.
part proofs/find

import ./graph { Element }
import ./groups
import ./pattern { Search, Step }
import ./rows { Rows }
import ./rules { Part, Route, is_allowed, is_exact, is_listed, is_listed_by, is_ready }
import ./signature { Group, Level }
import ./site { Node, Site, Typed }
import ./store { Store }
import ./summary_walk
import ./tables { Tables }
import ./waves { Place, Walk, is_reachable, is_walk }

// Returns the names of the listed elements, sorted.
pub fn names(edit store: Store, search: Search) -> List<Text> {
  // It lists each element that a walk of the full graph would, once, and no others.
  claim if succeeds and is_ready(store.tables, store.depth) {
    graph.are_in_order(result) and every name: Text {
      result.has(name) == any element: Element {
        store.tables.rows.name(element) == name.bytes
          and is_listed(store.tables.rows, search, element)
      }
    }
  }

  // With no gap and no option, a pattern that's within the depth reads none of the graph's links.
  claim if is_plain(search) and search.pattern.steps.size <= old store.depth + 1 {
    graph.links never called
  }

  claim graph.parents never called and graph.children never called

  found = if search.avoided.is_empty()
      and search.listed is :last
      and search.pattern.steps.size <= Int(store.depth) + 1
      and search.pattern.steps.all(step => step is not :gap) {
    from_groups(edit store.tables, store.depth, search)
  } else {
    from_graph(edit store.tables, store.depth, search)
  }

  graph.sorted_names(edit store.tables, found)
}

spec fn is_plain(search: Search) -> Bool {
  search.avoided.is_empty()
    and search.listed is :last
    and every step in search.pattern.steps { step is not :gap }
}

// With plain types alone, a search lists what a query does.
pub proof fn agrees_with_query(rows: Rows, search: Search, path: [Text]) {
  require is_plain(search), search.pattern.steps.size == path.size
  require every i, step in search.pattern.steps {
    step is :one_of(types) and types.keys() == [path[i]]
  }

  claim every element: Element {
    is_listed(rows, search, element) == rules.is_reached(rows, path, element)
  }

  plain_routes_list_the_ends(rows, search)
  leads_like_a_path(rows, search, path, path.size - 1)
}

fn from_groups(edit tables: Tables, depth: Level, search: Search) -> List<Element> {
  proved require is_plain(search) and search.pattern.steps.size <= depth + 1
  claim if succeeds and is_ready(tables, depth) {
    every element: Element {
      result.has(element) == is_listed(tables.rows, search, element)
    }
  }

  steps = steps_in_order(edit tables, search)
  found = summary_walk.end_elements(edit tables, depth, steps)
  proof if is_ready(tables, depth) {
    steps_stand_for_pattern(tables.rows, depth, search, steps, steps.size - 1)
    plain_routes_list_the_ends(tables.rows, search)
  }

  found
}

fn from_graph(edit tables: Tables, depth: Level, search: Search) -> List<Element> {
  claim if succeeds and is_ready(tables, depth) {
    every element: Element {
      result.has(element) == is_listed(tables.rows, search, element)
    }
  }

  steps = steps_in_order(edit tables, search)
  avoided = look_up(edit tables, search.avoided)
  allowed = site.elements_without(edit tables, avoided)
  loaded = site.load(edit tables, allowed, search.listed)
  ends = waves.ends(loaded, steps)
  proof if is_ready(tables, depth) {
    site_is_faithful(tables.rows, depth, search, loaded, steps, avoided)
    ends_are_listed(tables.rows, search, loaded, steps, ends)
  }

  ends.map(node => loaded.nodes[node].element)
}

// All the routes written out can be far larger than the site, so each is built when it's asked for.
pub type Routed {
  pub readonly names: List<Text>,  // of all the elements that aren't avoided, sorted
  routes: waves.Routes,
}

// The names along the route for the name at this position, or none of them if it isn't listed.
pub spec fn Routed.shown(self, at: Size) -> [Text] {
  way = @routes.way_to(at)
  (if @routes.towards is :last { way } else { way.reversed() }).map(
    node => @names.get(node) else ""
  )
}

// It has the name of every listed element, with a shortest route, and no other name has a route.
pub spec fn Routed.is_answer(self, rows: Rows, search: Search) -> Bool {
  (every element: Element {
    if is_listed(rows, search, element) {
      any name in @names { rows.name(element) == name.bytes }
    }
  })
    and every at in 0..@names.size {
      any element: Element {
        rows.name(element) == @names[at].bytes
          and if @shown(at).is_empty() {
            not is_listed(rows, search, element)
          } else {
            rules.is_shortest_route(rows, search, element, @shown(at))
          }
      }
    }
}

// Finds the route to show for each listed element.
pub fn routes(edit store: Store, search: Search) -> Routed {
  claim if succeeds and is_ready(store.tables, store.depth) {
    graph.are_in_order(result.names) and result.is_answer(store.tables.rows, search)
  }

  steps = steps_in_order(edit store.tables, search)
  avoided = look_up(edit store.tables, search.avoided)
  allowed = site.elements_without(edit store.tables, avoided)

  // The nodes are put in the order of their names, which settles ties between routes.
  (nodes, names) = by_name(edit store.tables, allowed)
  loaded = site.load(edit store.tables, nodes, search.listed)
  routed = Routed { names, routes: waves.routes(loaded, steps, search.listed) }
  proof if is_ready(store.tables, store.depth) {
    site_is_faithful(store.tables.rows, store.depth, search, loaded, steps, avoided)
    routes_are_the_answer(store.tables.rows, search, loaded, steps, routed)
  }

  routed
}

// Returns the elements sorted by their names, and those names.
fn by_name(edit tables: Tables, elements: [Typed]) -> (List<Typed>, List<Text>) {
  claim if succeeds and tables.reads_agree { old tables.reads_agree }
  claim if succeeds
      and tables.reads_agree
      and graph.is_sound(tables.rows)
      and elements.all_distinct(typed => typed.element) {
    graph.are_in_order(result.1)
      and are_named(tables.rows, result.0, result.1)
      and result.0.all_distinct(typed => typed.element)
      and every typed: Typed { result.0.has(typed) == elements.has(typed) }
  }

  var named = List<(Text, Typed)>()
  for at, typed in elements {
    invariant named.size == at
      and if tables.reads_agree {
        old tables.reads_agree and every i in 0..at {
          named[i].1 == elements[i] and tables.rows.name(elements[i].element) == named[i].0.bytes
        }
      }

    named.push((graph.name(edit tables, typed.element), typed))
  }

  spec is_covered = tables.reads_agree
    and graph.is_sound(tables.rows)
    and elements.all_distinct(typed => typed.element)

  named.sort_by(pair => pair.0[..])
  prove if is_covered { named.all_distinct(pair => pair.0) }
  prove if is_covered { named.all_distinct(pair => pair.1.element) }

  prove if is_covered {
    every typed: Typed {
      elements.has(typed) == any pair in named { pair.1 == typed }
    }
  }

  (named.map(pair => pair.1), named.map(pair => pair.0))
}

// Returns the route for the name at this position, from first to last, if that name is listed.
pub fn Routed.route(self, at: Size) -> List<Str>? {
  spec shown = @shown(at)
  claim if result is some(route) {
    0 < route.size == shown.size and every i in 0..route.size { route[i] == shown[i] }
  } else {
    shown.is_empty()
  }

  (try @routes.at(at)).map(node => @names[node][..])
}

// Returns each type in the search that no element has, once.
pub fn unknown_types(edit store: Store, search: Search) -> List<Text> {
  var named = Set<Text>()
  for step in search.pattern.steps {
    if step is :one_of(types) { named.add_all(types) }
  }

  named.extend(search.avoided)
  named.keys().filter(name => groups.find(edit store.tables, :of_type(name)) is none)
}

// Returns the steps in the order that the search takes them.
fn steps_in_order(edit tables: Tables, search: Search) -> List<Step<Group>> {
  claim if succeeds { result.size == search.pattern.steps.size }
  claim if succeeds and tables.reads_agree { old tables.reads_agree }
  claim if succeeds and tables.reads_agree and groups.is_sound(tables.rows) {
    are_steps_of(tables.rows, search, result)
  }

  var found = List<Step<Group>>()
  for at, step in search.pattern.steps {
    invariant found.size == at and if tables.reads_agree { old tables.reads_agree }
    invariant if tables.reads_agree and groups.is_sound(tables.rows) {
      every i in 0..at { is_same_step(tables.rows, search.pattern.steps[i], found[i]) }
    }

    found.push(match step {
      :one_of(types) => :one_of(look_up(edit tables, types.keys()))
      :any_type => :any_type
      :gap => :gap
    })
  }

  if search.listed is :first { found.reverse() }
  found
}

// Returns the groups of these types, and leaves out those that no element has.
fn look_up(edit tables: Tables, types: [Text]) -> Set<Group> {
  claim if succeeds and tables.reads_agree { old tables.reads_agree }
  claim if succeeds and tables.reads_agree and groups.is_sound(tables.rows) {
    are_groups_of(tables.rows, types, result)
  }

  var found = Set<Group>()
  for at, name in types {
    invariant if tables.reads_agree and groups.is_sound(tables.rows) {
      are_groups_of(tables.rows, types[..at], found)
    }

    if groups.find(edit tables, :of_type(name)) is some(group) { found.add(group) }
  }

  found
}
