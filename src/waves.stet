// Follows a pattern through a site, breadth first. Each wave has routes of one more element.
//
// What a route may do next depends only on its last node, and the step that took it. So a step
// takes each node at most once, however many routes lead there.
part proofs/waves

import bitset { BitSet }
import ./pattern { End, Step }
import ./signature { Group }
import ./site { Node, Site }

// A node, and the position of the step that takes it.
pub data Place { node: Node, step: Size }

pub spec fn is_open(site: Site, steps: [Step<Group>], place: Place) -> Bool {
  place.step < steps.size
    and place.node < site.nodes.size
    and steps[place.step].takes(site.nodes[place.node].kind)
}

pub spec fn leads(site: Site, steps: [Step<Group>], from: Place, to: Place) -> Bool {
  is_open(site, steps, from)
    and is_open(site, steps, to)
    and site.has_link(from.node, to.node)
    and (to.step == from.step + 1
      or (to.step == from.step and steps[from.step] is :gap)
      or (to.step == from.step + 2 and steps[from.step + 1] is :gap))
}

// A route that matches the steps as far as the one that takes its end.
pub spec data Walk { places: List<Place> }

pub spec fn Walk.has_nodes(self, nodes: [Node]) -> Bool {
  @places.size == nodes.size and every i in 0..nodes.size { @places[i].node == nodes[i] }
}

pub spec fn is_walk(site: Site, steps: [Step<Group>], walk: Walk, end: Place) -> Bool {
  places = walk.places
  places.size > 0
    and places[0].step == 0
    and is_open(site, steps, places[0])
    and places[places.size - 1] == end
    and every i in 1..places.size { leads(site, steps, places[i - 1], places[i]) }
}

pub spec fn is_reachable(site: Site, steps: [Step<Group>], end: Place) -> Bool {
  any walk: Walk { is_walk(site, steps, walk, end) }
}

data Visit {
  place: Place,
  trail: Size?,  // the way there, which has the place's node too once its wave is recorded
}

// A route's latest node, and the position of the rest of it. Routes that begin alike share trails.
data Trail { node: Node, previous: Size? }

type Flood {
  wave: List<Visit>,
  taken: List<BitSet>,  // the nodes that each step has taken, in this wave or an earlier one
}

fn Flood.new(site: Site, steps: [Step<Group>]) -> Flood {
  claim result.is_first(site, steps, site.nodes.size)

  var flood = Flood { wave: [], taken: List.filled_by(steps.size, _ => BitSet.new()) }
  for node in 0..site.nodes.size {
    flood.offer(site, steps, Visit { place: Place { node, step: 0 }, trail: none })
  }

  flood
}

fn Flood.advance(edit self, site: Site, steps: [Step<Group>]) {
  proved require every visit in @wave { is_open(site, steps, visit.place) }
  claim @is_spread_from(site, steps, old self)
  claim every from in old @wave { @has_all_after(site, steps, from.place) }

  wave = replace(edit @wave, [])
  for from in wave { @spread(site, steps, from) }
}

fn Flood.spread(edit self, site: Site, steps: [Step<Group>], from: Visit) {
  proved require is_open(site, steps, from.place)
  claim @has_grown(site, steps, old self, from) and @has_all_after(site, steps, from.place)

  links = site.links[from.place.node]
  for step in from.place.step..min(from.place.step + 3, steps.size) {
    invariant @has_grown(site, steps, old self, from)

    if not can_follow(steps, from.place.step, step) { continue }
    for at, node in links {
      invariant every to: Place {
        if leads(site, steps, from.place, to)
            and (to.step < step or (to.step == step and links[..at].has(to.node))) {
          @has(to)
        }
      }

      @offer(site, steps, Visit { place: Place { node, step }, trail: from.trail })
    }
  }
}

fn Flood.offer(edit self, site: Site, steps: [Step<Group>], visit: Visit) {
  spec is_new = is_open(site, steps, visit.place) and not old @has(visit.place)
  claim @wave == if is_new { old @wave + [visit] } else { old @wave }
  claim every place: Place {
    @has(place) == ((old self).has(place) or (is_new and place == visit.place))
  }

  Place { node, step } = visit.place
  if steps[step].takes(site.nodes[node].kind) and @taken[step].add(node) { @wave.push(visit) }
}

// A gap may take another element, or be passed over.
fn can_follow(steps: [Step<Group>], step: Size, next: Size) -> Bool {
  next == step + 1
    or (next == step and steps[step] is :gap)
    or (next == step + 2 and steps[step + 1] is :gap)
}

// Returns the nodes at which a matching route ends.
pub fn ends(site: Site, steps: [Step<Group>]) -> List<Node> {
  require steps.size > 0
  claim every node: Node {
    result.has(node) == is_reachable(site, steps, Place { node, step: steps.size - 1 })
  }

  var flood = Flood.new(site, steps)
  proof first_is_orderly(site, steps, flood)
  while not flood.wave.is_empty() {
    // It has only what can be reached, and only its wave can lead to more.
    invariant flood.is_orderly(site, steps)

    spec before = flood
    flood.advance(site, steps)
    proof stays_orderly(site, steps, flood, before)
  }

  proof has_everything(site, steps, flood)
  flood.taken[steps.size - 1].list()
}

pub type Routes {
  pub readonly towards: End,
  trails: List<Trail>,
  best: List<Size?>,  // the trail of each node at which a matching route ends
}
  claim point_back(@trails)

// The nodes of the route that was found to this one, in the order of the search, or no nodes.
pub spec fn Routes.way_to(self, end: Node) -> [Node] { nodes_of(@trails, @best.get(end) else none) }

// Some walk to the end has these nodes, and none has fewer.
pub spec fn is_shortest(site: Site, steps: [Step<Group>], nodes: [Node], end: Place) -> Bool {
  (any walk: Walk { is_walk(site, steps, walk, end) and walk.has_nodes(nodes) })
    and every walk: Walk {
      if is_walk(site, steps, walk, end) { walk.places.size >= nodes.size }
    }
}

// Finds a shortest route to each end. Among those, it's the least by its nodes, first to last.
pub fn routes(site: Site, steps: [Step<Group>], towards: End) -> Routes {
  require steps.size > 0
  claim result.towards == towards and every node in 0..site.nodes.size {
    (way, end) = (result.way_to(node), Place { node, step: steps.size - 1 })
    if way.is_empty() {
      not is_reachable(site, steps, end)
    } else {
      is_shortest(site, steps, way, end)
    }
  }

  var flood = Flood.new(site, steps)
  var trails = List<Trail>(), best = List<Size?>.filled(site.nodes.size, none)
  spec var length = 1
  proof first_is_nearest(site, steps, flood, trails)
  while not flood.wave.is_empty() {
    // It has the end of every walk so far, and its wave has those that take this many elements.
    invariant flood.is_orderly(site, steps) and flood.has_all_within(site, steps, length)

    // Each place in the wave has a trail that leads back along such a walk.
    invariant point_back(trails) and are_arriving(site, steps, flood.wave, trails, length)

    // Each end that an earlier wave reached has a shortest route.
    invariant best.size == site.nodes.size and are_best(site, steps, trails, best)
    invariant every node in 0..best.size {
      end = Place { node, step: steps.size - 1 }
      if flood.has(end) { flood.has_in_wave(end) or best[node] is not none }
    }

    spec (unsorted, earlier) = (flood, trails)
    record(edit flood.wave, edit trails, towards)
    proof recording_keeps_order(site, steps, flood, unsorted, length)
    proof have_all_arrived(site, steps, flood.wave, trails, unsorted.wave, earlier, length)
    note_ends(edit best, flood.wave, steps.size - 1)

    spec before = flood
    flood.advance(site, steps)
    proof stays_nearest(site, steps, flood, before, trails, length)
    spec length += 1
  }

  proof has_everything(site, steps, flood)
  Routes { towards, trails, best }
}

fn note_ends(edit best: List<Size?>, wave: [Visit], last_step: Size) {
  claim best.size == old best.size and are_noted(best, old best, wave, last_step)

  for visit in wave {
    if visit.place.step == last_step { best[visit.place.node] = visit.trail }
  }
}

// Sorts a wave by its routes, so that the least is the first to reach whatever comes next. Their
// trails are added in that order, so comparing two trails' positions compares their routes.
fn record(edit wave: List<Visit>, edit trails: List<Trail>, towards: End) {
  proved require point_back(trails) and every visit in wave { is_below(visit.trail, trails.size) }
  claim point_back(trails) and (old trails).is_prefix_of(trails)
  claim every visit in wave {
    any was in old wave { is_recorded(trails, visit, was) }
  }

  claim every was in old wave {
    any visit in wave { visit.place == was.place }
  }

  wave.sort_by(visit => match towards {
    :first => (visit.place.node, visit.trail else 0)
    :last => (visit.trail else 0, visit.place.node)
  })

  for at in 0..wave.size {
    // Several steps may end the same route. They have to tie, so that what follows decides.
    trail = Trail { node: wave[at].place.node, previous: wave[at].trail }
    if trails.last() != trail { trails.push(trail) }
    wave[at].trail = trails.size - 1
  }
}

// Returns a route from its first node to its last, if this node is listed.
pub fn Routes.at(self, end: Node) -> List<Node>? {
  spec way = @way_to(end)
  claim if result is some(route) {
    not way.is_empty() and route == if @towards is :last { way } else { way.reversed() }
  } else {
    way.is_empty()
  }

  var route = List<Node>(), rest = @best[end]
  while rest is some(at) {
    invariant way == nodes_of(@trails, rest) + route.reversed()

    route.push(@trails[at].node)
    rest = @trails[at].previous
  }

  if route.is_empty() { return none }
  if @towards is :last { route.reverse() }
  route
}
