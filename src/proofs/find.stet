// The proofs that the summary, and the walks through a site, stand for the graph's matching routes.
part of find

spec fn are_groups_of(rows: Rows, types: [Text], found: Set<Group>) -> Bool {
  every group: Group {
    found.has(group)
      == (rows.summary.signatures.get(group) is some(:of_type(name)) and types.has(name))
  }
}

spec fn is_same_step(rows: Rows, named: Step<Text>, step: Step<Group>) -> Bool {
  match named {
    :one_of(types) => step is :one_of(found) and are_groups_of(rows, types.keys(), found)
    :any_type => step is :any_type
    :gap => step is :gap
  }
}

// Turns a position in a list into its position in the order of the search, or back.
spec fn turned(search: Search, size: Int, at: Int) -> Int {
  if search.listed is :last { at } else { size - 1 - at }
}

spec fn are_steps_of(rows: Rows, search: Search, steps: [Step<Group>]) -> Bool {
  steps.size == search.pattern.steps.size and every i in 0..steps.size {
    is_same_step(rows, search.pattern.steps[turned(search, steps.size, i)], steps[i])
  }
}

// The steps up to this one, taking an element each, can end at this element.
spec fn leads_to(rows: Rows, search: Search, step: Int, element: Element) -> Bool {
  decreases step

  is_allowed(rows, search, Part { element, step })
    and (step <= 0 or any parent: Element {
      rows.has_link(parent, element) and leads_to(rows, search, step - 1, parent)
    })
}

// A step takes an element's group exactly when it takes its type.
proof fn takes_by_group(
  rows: Rows,
  depth: Level,
  search: Search,
  steps: [Step<Group>],
  step: Int,
  element: Element,
) {
  require is_exact(rows, depth), are_steps_of(rows, search, steps), 0 <= step < steps.size
  claim is_allowed(rows, search, Part { element, step: turned(search, steps.size, step) })
    == (rows.summary.group_of(0, element) is some(kind)
      and steps[step].takes(kind)
      and rows.summary.signatures.get(kind) is some(:of_type(name))
      and not search.avoided.has(name))
  claim if rows.summary.group_of(0, element) is some(kind) {
    rows.summary.signatures.get(kind) is some(:of_type(_))
  }
}

proof fn steps_stand_for_pattern(
  rows: Rows,
  depth: Level,
  search: Search,
  steps: [Step<Group>],
  last: Int,
) {
  require is_exact(rows, depth), is_plain(search), are_steps_of(rows, search, steps)
  require 0 <= last < steps.size
  claim every element: Element {
    summary_walk.leads_to(rows, steps[..last + 1], element) == leads_to(rows, search, last, element)
  } by {
    if last > 0 {
      steps_stand_for_pattern(rows, depth, search, steps, last - 1)
    }
  }

  decreases last
}

// Each step up to this one takes one element of the route, which ends at this element.
spec fn is_plain_route(rows: Rows, search: Search, route: Route, step: Int, end: Element) -> Bool {
  parts = route.parts
  parts.size == step + 1
    and step >= 0
    and parts[step].element == end
    and (every i in 0..parts.size { parts[i].step == i and is_allowed(rows, search, parts[i]) })
    and every i in 1..parts.size { rows.has_link(parts[i - 1].element, parts[i].element) }
}

proof fn end_has_a_route(rows: Rows, search: Search, step: Int, element: Element) {
  require step >= 0, leads_to(rows, search, step, element)
  claim any route: Route { is_plain_route(rows, search, route, step, element) }
  decreases step

  part = Part { element, step }
  if step == 0 {
    prove is_plain_route(rows, search, Route { parts: [part] }, step, element)
  } else {
    prove every parent: Element {
      if rows.has_link(parent, element) and leads_to(rows, search, step - 1, parent) {
        any route: Route { is_plain_route(rows, search, route, step, element) }
      }
    } by {
      end_has_a_route(rows, search, step - 1, parent)
      prove every start: Route {
        if is_plain_route(rows, search, start, step - 1, parent) {
          any route: Route { is_plain_route(rows, search, route, step, element) }
        }
      } by {
        prove is_plain_route(rows, search, Route { parts: start.parts + [part] }, step, element)
      }
    }
  }
}

proof fn route_leads_on(rows: Rows, search: Search, route: Route, at: Int) {
  require is_plain(search), rules.matches(rows, search, route), 0 <= at < route.parts.size
  claim route.parts[at].step == at and leads_to(rows, search, at, route.parts[at].element)
  decreases at

  if at > 0 { route_leads_on(rows, search, route, at - 1) }
}

proof fn plain_routes_list_the_ends(rows: Rows, search: Search) {
  require is_plain(search)
  claim every element: Element {
    is_listed(rows, search, element)
      == leads_to(rows, search, search.pattern.steps.size - 1, element)
  }

  last = search.pattern.steps.size - 1
  prove every element: Element {
    every route: Route {
      if is_listed_by(rows, search, element, route) { leads_to(rows, search, last, element) }
    }
  } by {
    route_leads_on(rows, search, route, route.parts.size - 1)
  }

  prove every element: Element {
    if leads_to(rows, search, last, element) { is_listed(rows, search, element) }
  } by {
    end_has_a_route(rows, search, last, element)
  }
}

proof fn leads_like_a_path(rows: Rows, search: Search, path: [Text], last: Int) {
  require is_plain(search), 0 <= last < path.size == search.pattern.steps.size
  require every i, step in search.pattern.steps {
    step is :one_of(types) and types.keys() == [path[i]]
  }

  claim every element: Element {
    leads_to(rows, search, last, element) == rules.is_reached(rows, path[..last + 1], element)
  }

  decreases last

  if last > 0 { leads_like_a_path(rows, search, path, last - 1) }
}

// The part of a route that a place in the site stands for.
spec fn part_at(search: Search, loaded: Site, place: Place) -> Part {
  Part {
    element: if loaded.nodes.get(place.node) is some(typed) {
      typed.element
    } else {
      Element { id: 0 }
    },
    step: turned(search, search.pattern.steps.size, place.step),
  }
}

// The site's open places stand for the parts that a route may have, and its links for the graph's.
spec fn is_faithful(rows: Rows, search: Search, loaded: Site, steps: [Step<Group>]) -> Bool {
  steps.size == search.pattern.steps.size
    and loaded.has_links_of(rows, search.listed)
    and loaded.nodes.all_distinct(typed => typed.element)
    and (every i in 0..steps.size {
      (steps[i] is :gap) == (search.pattern.steps[turned(search, steps.size, i)] is :gap)
    })
    and (every place: Place {
      if place.node < loaded.nodes.size and place.step < steps.size {
        waves.is_open(loaded, steps, place)
          == is_allowed(rows, search, part_at(search, loaded, place))
      }
    })
    and every part: Part {
      if is_allowed(rows, search, part) {
        any typed in loaded.nodes { typed.element == part.element }
      }
    }
}

proof fn site_is_faithful(
  rows: Rows,
  depth: Level,
  search: Search,
  loaded: Site,
  steps: [Step<Group>],
  avoided: Set<Group>,
) {
  require is_exact(rows, depth), are_steps_of(rows, search, steps)
  require are_groups_of(rows, search.avoided, avoided),
    site.are_allowed(rows, avoided, loaded.nodes)
  require loaded.has_links_of(rows, search.listed)
  claim is_faithful(rows, search, loaded, steps)

  prove every place: Place {
    if place.node < loaded.nodes.size and place.step < steps.size {
      waves.is_open(loaded, steps, place)
        == is_allowed(rows, search, part_at(search, loaded, place))
    }
  } by {
    takes_by_group(rows, depth, search, steps, place.step, loaded.nodes[place.node].element)
  }

  prove every part: Part {
    if is_allowed(rows, search, part) {
      any typed in loaded.nodes { typed.element == part.element }
    }
  } by {
    if rows.summary.group_of(0, part.element) is some(kind) {
      prove loaded.nodes.has(Typed { element: part.element, kind })
    }
  }
}

// The walk's places stand for the route's parts, in the order of the search.
spec fn are_alike(search: Search, loaded: Site, walk: Walk, route: Route) -> Bool {
  walk.places.size == route.parts.size and every i in 0..walk.places.size {
    walk.places[i].node < loaded.nodes.size
      and walk.places[i].step < search.pattern.steps.size
      and part_at(search, loaded, walk.places[i])
        == route.parts[turned(search, route.parts.size, i)]
  }
}

proof fn leads_like_the_graph(
  rows: Rows,
  search: Search,
  loaded: Site,
  steps: [Step<Group>],
  from: Place,
  to: Place,
) {
  require is_faithful(rows, search, loaded, steps)
  require waves.is_open(loaded, steps, from), waves.is_open(loaded, steps, to)

  spec above = part_at(search, loaded, if search.listed is :last { from } else { to })
  spec below = part_at(search, loaded, if search.listed is :last { to } else { from })
  claim waves.leads(loaded, steps, from, to)
    == (rows.has_link(above.element, below.element)
      and rules.are_in_turn(search.pattern.steps, above.step, below.step))
}

spec fn end_at(steps: [Step<Group>], node: Node) -> Place {
  Place { node, step: max(steps.size - 1, 0) }
}

proof fn walk_is_a_route(
  rows: Rows,
  search: Search,
  loaded: Site,
  steps: [Step<Group>],
  walk: Walk,
  node: Node,
) {
  require is_faithful(rows, search, loaded, steps),
    is_walk(loaded, steps, walk, end_at(steps, node))
  claim node < loaded.nodes.size
    and are_alike(search, loaded, walk, route_of(search, loaded, walk))
    and is_listed_by(rows, search, loaded.nodes[node].element, route_of(search, loaded, walk))

  (places, route) = (walk.places, route_of(search, loaded, walk))
  size = places.size
  prove every i in 0..size { waves.is_open(loaded, steps, places[i]) }

  prove every i in 1..size {
    rows.has_link(route.parts[i - 1].element, route.parts[i].element)
      and rules.are_in_turn(search.pattern.steps, route.parts[i - 1].step, route.parts[i].step)
  } by {
    at = if search.listed is :last { i } else { size - i }
    leads_like_the_graph(rows, search, loaded, steps, places[at - 1], places[at])
  }
}

spec fn route_of(search: Search, loaded: Site, walk: Walk) -> Route {
  opaque

  claim result.parts.size == walk.places.size and every i in 0..walk.places.size {
    result.parts[i] == part_at(search, loaded, walk.places[turned(search, walk.places.size, i)])
  }

  parts = walk.places.map(place => part_at(search, loaded, place))
  Route { parts: if search.listed is :last { parts } else { parts.reversed() } }
}

// The place that stands for a part, if it's allowed.
spec fn place_of(search: Search, loaded: Site, part: Part) -> Place {
  opaque

  claim if 0 <= part.step < search.pattern.steps.size
      and any typed in loaded.nodes { typed.element == part.element } {
    result.node < loaded.nodes.size
      and result.step < search.pattern.steps.size
      and part_at(search, loaded, result) == part
  }

  size = search.pattern.steps.size
  Place {
    node: loaded.nodes.find_where(typed => typed.element == part.element) else 0,
    step: if 0 <= part.step < size { turned(search, size, part.step) } else { 0 },
  }
}

spec fn walk_of(search: Search, loaded: Site, route: Route) -> Walk {
  opaque

  claim result.places.size == route.parts.size and every i in 0..route.parts.size {
    result.places[i] == place_of(search, loaded, route.parts[turned(search, route.parts.size, i)])
  }

  places = route.parts.map(part => place_of(search, loaded, part))
  Walk { places: if search.listed is :last { places } else { places.reversed() } }
}

proof fn route_is_a_walk(
  rows: Rows,
  search: Search,
  loaded: Site,
  steps: [Step<Group>],
  route: Route,
  node: Node,
) {
  require is_faithful(rows, search, loaded, steps), node < loaded.nodes.size
  require is_listed_by(rows, search, loaded.nodes[node].element, route)
  claim is_walk(loaded, steps, walk_of(search, loaded, route), end_at(steps, node))

  walk = walk_of(search, loaded, route)
  (places, size) = (walk.places, route.parts.size)
  prove every i in 0..size {
    waves.is_open(loaded, steps, places[i])
      and part_at(search, loaded, places[i]) == route.parts[turned(search, size, i)]
  }

  prove every i in 1..size { waves.leads(loaded, steps, places[i - 1], places[i]) } by {
    leads_like_the_graph(rows, search, loaded, steps, places[i - 1], places[i])
  }
}

proof fn listed_exactly_when_reachable(
  rows: Rows,
  search: Search,
  loaded: Site,
  steps: [Step<Group>],
  node: Node,
) {
  require is_faithful(rows, search, loaded, steps)
  claim is_reachable(loaded, steps, end_at(steps, node))
    == (node < loaded.nodes.size and is_listed(rows, search, loaded.nodes[node].element))

  prove every walk: Walk {
    if is_walk(loaded, steps, walk, end_at(steps, node)) {
      node < loaded.nodes.size and is_listed(rows, search, loaded.nodes[node].element)
    }
  } by {
    walk_is_a_route(rows, search, loaded, steps, walk, node)
  }

  prove every route: Route {
    if node < loaded.nodes.size and is_listed_by(rows, search, loaded.nodes[node].element, route) {
      is_reachable(loaded, steps, end_at(steps, node))
    }
  } by {
    route_is_a_walk(rows, search, loaded, steps, route, node)
  }
}

proof fn ends_are_listed(
  rows: Rows,
  search: Search,
  loaded: Site,
  steps: [Step<Group>],
  ends: [Node],
) {
  require is_faithful(rows, search, loaded, steps)
  require every node: Node {
    ends.has(node) == is_reachable(loaded, steps, end_at(steps, node))
  }

  claim every node in ends { node < loaded.nodes.size }
  claim every element: Element {
    is_listed(rows, search, element) == any node in ends { loaded.nodes[node].element == element }
  }

  prove every node: Node {
    ends.has(node)
      == (node < loaded.nodes.size and is_listed(rows, search, loaded.nodes[node].element))
  } by {
    listed_exactly_when_reachable(rows, search, loaded, steps, node)
  }
}

spec fn are_named(rows: Rows, nodes: [Typed], names: [Text]) -> Bool {
  nodes.size == names.size
    and every i in 0..nodes.size { rows.name(nodes[i].element) == names[i].bytes }
}

proof fn way_is_a_shortest_route(
  rows: Rows,
  search: Search,
  loaded: Site,
  steps: [Step<Group>],
  routed: Routed,
  node: Node,
) {
  require is_faithful(rows, search, loaded, steps), are_named(rows, loaded.nodes, routed.names)
  require routed.routes.towards == search.listed, node < loaded.nodes.size
  require waves.is_shortest(loaded, steps, routed.routes.way_to(node), end_at(steps, node))
  claim rules.is_shortest_route(rows, search, loaded.nodes[node].element, routed.shown(node))

  (way, shown, element) =
    (routed.routes.way_to(node), routed.shown(node), loaded.nodes[node].element)

  prove every walk: Walk {
    if is_walk(loaded, steps, walk, end_at(steps, node)) and walk.has_nodes(way) {
      any route: Route {
        is_listed_by(rows, search, element, route) and route.has_names(rows, shown)
      }
    }
  } by {
    walk_is_a_route(rows, search, loaded, steps, walk, node)
    its = route_of(search, loaded, walk)
    prove every i in 0..way.size { rows.name(its.parts[i].element) == shown[i].bytes }
  }

  prove every route: Route {
    if is_listed_by(rows, search, element, route) { route.parts.size >= way.size }
  } by {
    route_is_a_walk(rows, search, loaded, steps, route, node)
  }
}

proof fn routes_are_the_answer(
  rows: Rows,
  search: Search,
  loaded: Site,
  steps: [Step<Group>],
  routed: Routed,
) {
  require is_faithful(rows, search, loaded, steps), are_named(rows, loaded.nodes, routed.names)
  require routed.routes.towards == search.listed and every node in 0..loaded.nodes.size {
    (way, end) = (routed.routes.way_to(node), end_at(steps, node))
    if way.is_empty() {
      not is_reachable(loaded, steps, end)
    } else {
      waves.is_shortest(loaded, steps, way, end)
    }
  }

  claim routed.is_answer(rows, search)

  prove every node in 0..loaded.nodes.size {
    if routed.shown(node).is_empty() {
      not is_listed(rows, search, loaded.nodes[node].element)
    } else {
      rules.is_shortest_route(rows, search, loaded.nodes[node].element, routed.shown(node))
    }
  } by {
    if routed.routes.way_to(node).is_empty() {
      listed_exactly_when_reachable(rows, search, loaded, steps, node)
    } else {
      way_is_a_shortest_route(rows, search, loaded, steps, routed, node)
    }
  }
}
