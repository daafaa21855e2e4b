// Follows a pattern through a site, breadth first. Each wave has routes of one more element.
//
// What a route may do next depends only on its last node, and the step that took it. So a step
// takes each node at most once, however many routes lead there.
import bitset { BitSet }
import ./pattern { End, Step }
import ./signature { Group }
import ./site { Node, Site }

// A node, and the position of the step that took it.
data Visit {
  node: Node,
  step: Size,
  trail: Size? = none,  // the way there, which has the node too once its wave is recorded
}

// A route's latest node, and the position of the rest of it. Routes that begin alike share trails.
data Trail { node: Node, previous: Size? }

type Flood {
  wave: List<Visit>,
  taken: List<BitSet>,  // the nodes that each step has taken, in this wave or an earlier one
}

fn Flood.new(site: Site, steps: [Step<Group>]) -> Flood {
  var flood = Flood { wave: [], taken: List.filled_by(steps.size, _ => BitSet.new()) }
  for node in 0..site.nodes.size { flood.offer(site, steps, Visit { node, step: 0 }) }
  flood
}

fn Flood.advance(edit self, site: Site, steps: [Step<Group>]) {
  for from in replace(edit @wave, []) {
    for step in from.step..min(from.step + 3, steps.size) {
      if can_follow(steps, from.step, step) {
        for node in site.links[from.node] {
          @offer(site, steps, Visit { node, step, trail: from.trail })
        }
      }
    }
  }
}

fn Flood.offer(edit self, site: Site, steps: [Step<Group>], visit: Visit) {
  if steps[visit.step].takes(site.nodes[visit.node].kind) and @taken[visit.step].add(visit.node) {
    @wave.push(visit)
  }
}

// A gap may take another element, or be passed over.
fn can_follow(steps: [Step<Group>], step: Size, next: Size) -> Bool {
  next == step + 1
    or (next == step and steps[step] is :gap)
    or (next == step + 2 and steps[step + 1] is :gap)
}

// Returns the nodes at which a matching route ends.
pub fn ends(site: Site, steps: [Step<Group>]) -> List<Node> {
  require steps.size > 0

  var flood = Flood.new(site, steps)
  while not flood.wave.is_empty() { flood.advance(site, steps) }
  flood.taken[steps.size - 1].list()
}

pub type Routes {
  towards: End,
  trails: List<Trail>,
  best: List<Size?>,  // the trail of each node at which a matching route ends
}

// Finds a shortest route to each end. Among those, it's the least by its nodes, first to last.
pub fn routes(site: Site, steps: [Step<Group>], towards: End) -> Routes {
  require steps.size > 0

  var flood = Flood.new(site, steps)
  var trails = List<Trail>(), best = List<Size?>.filled(site.nodes.size, none)
  while not flood.wave.is_empty() {
    record(edit flood.wave, edit trails, towards)
    for visit in flood.wave {
      if visit.step == steps.size - 1 { best[visit.node] = visit.trail }
    }

    flood.advance(site, steps)
  }

  Routes { towards, trails, best }
}

// Sorts a wave by its routes, so that the least is the first to reach whatever comes next. Their
// trails are added in that order, so comparing two trails' positions compares their routes.
fn record(edit wave: List<Visit>, edit trails: List<Trail>, towards: End) {
  wave.sort_by(visit => match towards {
    :first => (visit.node, visit.trail else 0)
    :last => (visit.trail else 0, visit.node)
  })

  for edit visit in wave {
    // Several steps may end the same route. They have to tie, so that what follows decides.
    trail = Trail { node: visit.node, previous: visit.trail }
    if trails.last() != trail { trails.push(trail) }
    visit.trail = trails.size - 1
  }
}

// Returns a route from its first node to its last, if this node is listed.
pub fn Routes.at(self, end: Node) -> List<Node>? {
  var trail = @trails[try @best[end]], route: List<Node> = [trail.node]
  while trail.previous is some(previous) {
    trail = @trails[previous]
    route.push(trail.node)
  }

  if @towards is :last { route.reverse() }
  route
}
