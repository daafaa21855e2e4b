// What a flood has reached after each wave, and the proofs that one wave leads to the next.
part of waves

spec fn Flood.has(self, place: Place) -> Bool {
  place.step < @taken.size and @taken[place.step].has(place.node)
}

spec fn Flood.has_in_wave(self, place: Place) -> Bool {
  any visit in @wave { visit.place == place }
}

spec fn Flood.has_all_after(self, site: Site, steps: [Step<Group>], from: Place) -> Bool {
  every to: Place {
    if leads(site, steps, from, to) { @has(to) }
  }
}

// It has what the first step takes of this many nodes, and that's its wave.
spec fn Flood.is_first(self, site: Site, steps: [Step<Group>], count: Int) -> Bool {
  (every visit in @wave { visit.trail is none and @has(visit.place) }) and every place: Place {
    @has(place) == (place.step == 0 and place.node < count and is_open(site, steps, place))
      and if @has(place) { @has_in_wave(place) }
  }
}

// What has been added comes straight after this visit, and is in the wave.
spec fn Flood.has_grown(
  self,
  site: Site,
  steps: [Step<Group>],
  before: Flood,
  from: Visit,
) -> Bool {
  before.wave.is_prefix_of(@wave)
    and (every place: Place {
      if before.has(place) {
        @has(place)
      } else {
        if @has(place) { @has_in_wave(place) }
      }
    })
    and every i in before.wave.size..@wave.size {
      @has(@wave[i].place)
        and not before.has(@wave[i].place)
        and follows(site, steps, from, @wave[i])
    }
}

spec fn follows(site: Site, steps: [Step<Group>], from: Visit, visit: Visit) -> Bool {
  leads(site, steps, from.place, visit.place) and visit.trail == from.trail
}

// The wave is what has been added, and it comes straight after the wave before.
spec fn Flood.is_spread_from(self, site: Site, steps: [Step<Group>], before: Flood) -> Bool {
  (every place: Place {
    if before.has(place) {
      @has(place)
    } else {
      if @has(place) { @has_in_wave(place) }
    }
  })
    and every visit in @wave {
      @has(visit.place)
        and not before.has(visit.place)
        and any from in before.wave { follows(site, steps, from, visit) }
    }
}

// It has every start and nothing that's out of reach, and only its wave is left to spread.
spec fn Flood.is_orderly(self, site: Site, steps: [Step<Group>]) -> Bool {
  (every visit in @wave { @has(visit.place) and is_open(site, steps, visit.place) })
    and (every place: Place {
      if place.step == 0 and is_open(site, steps, place) { @has(place) }
    })
    and every place: Place {
      if @has(place) {
        is_reachable(site, steps, place)
          and (@has_in_wave(place) or @has_all_after(site, steps, place))
      }
    }
}

proof fn first_is_orderly(site: Site, steps: [Step<Group>], flood: Flood) {
  require flood.is_first(site, steps, site.nodes.size)
  claim flood.is_orderly(site, steps)

  prove every place: Place {
    if flood.has(place) { is_reachable(site, steps, place) }
  } by {
    prove is_walk(site, steps, Walk { places: [place] }, place)
  }
}

proof fn next_is_reachable(site: Site, steps: [Step<Group>], from: Place, to: Place) {
  require is_reachable(site, steps, from), leads(site, steps, from, to)
  claim is_reachable(site, steps, to)

  prove every walk: Walk {
    if is_walk(site, steps, walk, from) { is_reachable(site, steps, to) }
  } by {
    prove is_walk(site, steps, Walk { places: walk.places + [to] }, to)
  }
}

proof fn stays_orderly(site: Site, steps: [Step<Group>], flood: Flood, before: Flood) {
  require before.is_orderly(site, steps), flood.is_spread_from(site, steps, before)
  require every from in before.wave { flood.has_all_after(site, steps, from.place) }
  claim flood.is_orderly(site, steps)

  prove every from in before.wave {
    every to: Place {
      if leads(site, steps, from.place, to) { is_reachable(site, steps, to) }
    }
  } by {
    next_is_reachable(site, steps, from.place, to)
  }
}

// Once a wave is empty, no walk can leave what the flood has.
proof fn has_everything(site: Site, steps: [Step<Group>], flood: Flood) {
  require flood.is_orderly(site, steps), flood.wave.is_empty()
  claim every place: Place { flood.has(place) == is_reachable(site, steps, place) }

  prove every end: Place {
    every walk: Walk {
      if is_walk(site, steps, walk, end) { flood.has(end) }
    }
  } by {
    stays_inside(site, steps, flood, walk, end, walk.places.size - 1)
  }
}

proof fn stays_inside(
  site: Site,
  steps: [Step<Group>],
  flood: Flood,
  walk: Walk,
  end: Place,
  at: Int,
) {
  require flood.is_orderly(site, steps), flood.wave.is_empty()
  require is_walk(site, steps, walk, end), 0 <= at < walk.places.size
  claim flood.has(walk.places[at])
  decreases at

  if at > 0 { stays_inside(site, steps, flood, walk, end, at - 1) }
}

spec fn is_below(trail: Size?, limit: Int) -> Bool {
  if trail is some(at) { at < limit }
}

spec fn point_back(trails: [Trail]) -> Bool {
  every at in 0..trails.size { is_below(trails[at].previous, at) }
}

spec fn nodes_of(trails: [Trail], trail: Size?) -> [Node] {
  decreases trails.size

  at = trail else return []
  if at >= trails.size { return [] }
  nodes_of(trails[..at], trails[at].previous) + [trails[at].node]
}

spec fn Flood.has_all_within(self, site: Site, steps: [Step<Group>], length: Int) -> Bool {
  length >= 1 and every end: Place {
    every walk: Walk {
      if is_walk(site, steps, walk, end) and walk.places.size <= length { @has(end) }
    }
  }
}

// Each visit's trail lacks only its node to be a shortest way there, of this length.
spec fn are_arriving(
  site: Site,
  steps: [Step<Group>],
  wave: [Visit],
  trails: [Trail],
  length: Int,
) -> Bool {
  every visit in wave {
    is_below(visit.trail, trails.size)
      and nodes_of(trails, visit.trail).size + 1 == length
      and is_shortest(site, steps, nodes_of(trails, visit.trail) + [visit.place.node], visit.place)
  }
}

spec fn have_arrived(
  site: Site,
  steps: [Step<Group>],
  wave: [Visit],
  trails: [Trail],
  length: Int,
) -> Bool {
  every visit in wave {
    visit.trail is some(at)
      and at < trails.size
      and nodes_of(trails, visit.trail).size == length
      and is_shortest(site, steps, nodes_of(trails, visit.trail), visit.place)
  }
}

spec fn is_recorded(trails: [Trail], visit: Visit, was: Visit) -> Bool {
  visit.place == was.place
    and visit.trail is some(at)
    and at < trails.size
    and trails[at] == Trail { node: was.place.node, previous: was.trail }
}

spec fn are_best(site: Site, steps: [Step<Group>], trails: [Trail], best: [Size?]) -> Bool {
  steps.size > 0 and every node in 0..best.size {
    if best[node] is some(at) {
      at < trails.size and is_shortest(site, steps, nodes_of(trails, best[node]), Place {
        node,
        step: steps.size - 1,
      })
    }
  }
}

// A node has the trail of a visit by the last step, if there's one, and otherwise what it had.
spec fn are_noted(best: [Size?], before: [Size?], wave: [Visit], last_step: Size) -> Bool {
  best.size == before.size and every node in 0..best.size {
    end = Place { node, step: last_step }
    (any visit in wave { visit.place == end and visit.trail == best[node] })
      or (best[node] == before[node] and every visit in wave { visit.place != end })
  }
}

proof fn first_is_nearest(site: Site, steps: [Step<Group>], flood: Flood, trails: [Trail]) {
  require flood.is_first(site, steps, site.nodes.size)
  claim flood.has_all_within(site, steps, 1) and are_arriving(site, steps, flood.wave, trails, 1)

  prove every visit in flood.wave {
    is_shortest(site, steps, nodes_of(trails, visit.trail) + [visit.place.node], visit.place)
  } by {
    walk = Walk { places: [visit.place] }
    prove is_walk(site, steps, walk, visit.place)
      and walk.has_nodes(nodes_of(trails, visit.trail) + [visit.place.node])
  }
}

proof fn recording_keeps_order(
  site: Site,
  steps: [Step<Group>],
  flood: Flood,
  before: Flood,
  length: Int,
) {
  require before.is_orderly(site, steps), before.has_all_within(site, steps, length)
  require identical(flood.taken, before.taken)
  require every visit in flood.wave { before.has_in_wave(visit.place) }
  require every was in before.wave { flood.has_in_wave(was.place) }
  claim flood.is_orderly(site, steps) and flood.has_all_within(site, steps, length)
}

proof fn have_all_arrived(
  site: Site,
  steps: [Step<Group>],
  wave: [Visit],
  trails: [Trail],
  unsorted: [Visit],
  earlier: [Trail],
  length: Int,
) {
  require are_arriving(site, steps, unsorted, earlier, length)
  require point_back(trails), earlier.is_prefix_of(trails)
  require every visit in wave {
    any was in unsorted { is_recorded(trails, visit, was) }
  }

  claim have_arrived(site, steps, wave, trails, length)
}

// A place that's new lies beyond every walk of this length, so one more node is the least it takes.
proof fn next_is_shortest(
  site: Site,
  steps: [Step<Group>],
  flood: Flood,
  nodes: [Node],
  from: Place,
  to: Place,
) {
  require is_shortest(site, steps, nodes, from), leads(site, steps, from, to)
  require flood.has_all_within(site, steps, nodes.size), not flood.has(to)
  claim is_shortest(site, steps, nodes + [to.node], to)

  prove every walk: Walk {
    if is_walk(site, steps, walk, from) and walk.has_nodes(nodes) {
      any longer: Walk {
        is_walk(site, steps, longer, to) and longer.has_nodes(nodes + [to.node])
      }
    }
  } by {
    extended = Walk { places: walk.places + [to] }
    prove is_walk(site, steps, extended, to) and extended.has_nodes(nodes + [to.node])
  }
}

proof fn stays_nearest(
  site: Site,
  steps: [Step<Group>],
  flood: Flood,
  before: Flood,
  trails: [Trail],
  length: Int,
) {
  require before.is_orderly(site, steps), before.has_all_within(site, steps, length)
  require have_arrived(site, steps, before.wave, trails, length)
  require flood.is_spread_from(site, steps, before)
  require every from in before.wave { flood.has_all_after(site, steps, from.place) }
  claim flood.has_all_within(site, steps, length + 1)
  claim are_arriving(site, steps, flood.wave, trails, length + 1)

  prove every end: Place {
    every walk: Walk {
      if is_walk(site, steps, walk, end) and walk.places.size == length + 1 { flood.has(end) }
    }
  } by {
    last = walk.places[length - 1]
    prove is_walk(site, steps, Walk { places: walk.places[..length] }, last)
  }

  prove every visit in flood.wave {
    every from in before.wave {
      if follows(site, steps, from, visit) {
        is_shortest(site, steps, nodes_of(trails, visit.trail) + [visit.place.node], visit.place)
      }
    }
  } by {
    next_is_shortest(site, steps, before, nodes_of(trails, from.trail), from.place, visit.place)
  }
}
