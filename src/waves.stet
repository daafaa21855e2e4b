// Follows a pattern through a site, breadth first. Each wave has routes of one more element.
//
// What a route may do next depends only on its last node, and the step that took it. So a step
// takes each node at most once, however many routes lead there.
import bitset { BitSet }
import ./pattern { Step }
import ./signature { Group }
import ./site { Node, Site }

// A node, and the position of the step that took it.
data Visit { node: Node, step: Size }

type Flood {
  wave: List<Visit>,
  taken: List<BitSet>,  // the nodes that each step has taken, in this wave or an earlier one
}

fn Flood.new(site: Site, steps: [Step<Group>]) -> Flood {
  var flood = Flood { wave: [], taken: List.filled_by(steps.size, _ => BitSet.new()) }
  for node in 0..site.nodes.size { flood.offer(site, steps, Visit { node, step: 0 }) }
  flood
}

fn Flood.advance(edit self, site: Site, steps: [Step<Group>]) {
  for from in replace(edit @wave, []) {
    for step in from.step..min(from.step + 3, steps.size) {
      if can_follow(steps, from.step, step) {
        for node in site.links[from.node] { @offer(site, steps, Visit { node, step }) }
      }
    }
  }
}

fn Flood.offer(edit self, site: Site, steps: [Step<Group>], visit: Visit) {
  if steps[visit.step].takes(site.nodes[visit.node].kind) and @taken[visit.step].add(visit.node) {
    @wave.push(visit)
  }
}

// A gap may take another element, or be passed over.
fn can_follow(steps: [Step<Group>], step: Size, next: Size) -> Bool {
  next == step + 1
    or (next == step and steps[step] is :gap)
    or (next == step + 2 and steps[step + 1] is :gap)
}

// Returns the nodes at which a matching route ends.
pub fn ends(site: Site, steps: [Step<Group>]) -> List<Node> {
  require steps.size > 0

  var flood = Flood.new(site, steps)
  while not flood.wave.is_empty() { flood.advance(site, steps) }
  flood.taken[steps.size - 1].list()
}
