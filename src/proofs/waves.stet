// What a flood has reached after each wave, and the proofs that one wave leads to the next.
part of waves

spec fn Flood.has(self, place: Place) -> Bool {
  place.step < @taken.size and @taken[place.step].has(place.node)
}

spec fn Flood.has_in_wave(self, place: Place) -> Bool {
  any visit in @wave { visit.place == place }
}

spec fn Flood.has_all_after(self, site: Site, steps: [Step<Group>], from: Place) -> Bool {
  every to: Place {
    if leads(site, steps, from, to) { @has(to) }
  }
}

// It has what the first step takes of this many nodes, and that's its wave.
spec fn Flood.is_first(self, site: Site, steps: [Step<Group>], count: Int) -> Bool {
  (every visit in @wave { visit.trail is none and @has(visit.place) }) and every place: Place {
    @has(place) == (place.step == 0 and place.node < count and is_open(site, steps, place))
      and if @has(place) { @has_in_wave(place) }
  }
}

// What has been added comes straight after this visit, and is in the wave.
spec fn Flood.has_grown(
  self,
  site: Site,
  steps: [Step<Group>],
  before: Flood,
  from: Visit,
) -> Bool {
  before.wave.is_prefix_of(@wave)
    and (every place: Place {
      if before.has(place) {
        @has(place)
      } else {
        if @has(place) { @has_in_wave(place) }
      }
    })
    and every i in before.wave.size..@wave.size {
      @has(@wave[i].place)
        and not before.has(@wave[i].place)
        and follows(site, steps, from, @wave[i])
    }
}

spec fn follows(site: Site, steps: [Step<Group>], from: Visit, visit: Visit) -> Bool {
  leads(site, steps, from.place, visit.place) and visit.trail == from.trail
}

// The wave is what has been added, and it comes straight after the wave before.
spec fn Flood.is_spread_from(self, site: Site, steps: [Step<Group>], before: Flood) -> Bool {
  (every place: Place {
    if before.has(place) {
      @has(place)
    } else {
      if @has(place) { @has_in_wave(place) }
    }
  })
    and every visit in @wave {
      @has(visit.place)
        and not before.has(visit.place)
        and any from in before.wave { follows(site, steps, from, visit) }
    }
}

// It has every start and nothing that's out of reach, and only its wave is left to spread.
spec fn Flood.is_orderly(self, site: Site, steps: [Step<Group>]) -> Bool {
  (every visit in @wave { @has(visit.place) and is_open(site, steps, visit.place) })
    and (every place: Place {
      if place.step == 0 and is_open(site, steps, place) { @has(place) }
    })
    and every place: Place {
      if @has(place) {
        is_reachable(site, steps, place)
          and (@has_in_wave(place) or @has_all_after(site, steps, place))
      }
    }
}

proof fn first_is_orderly(site: Site, steps: [Step<Group>], flood: Flood) {
  require flood.is_first(site, steps, site.nodes.size)
  claim flood.is_orderly(site, steps)

  prove every place: Place {
    if flood.has(place) { is_reachable(site, steps, place) }
  } by {
    prove is_walk(site, steps, Walk { places: [place] }, place)
  }
}

proof fn next_is_reachable(site: Site, steps: [Step<Group>], from: Place, to: Place) {
  require is_reachable(site, steps, from), leads(site, steps, from, to)
  claim is_reachable(site, steps, to)

  prove every walk: Walk {
    if is_walk(site, steps, walk, from) { is_reachable(site, steps, to) }
  } by {
    prove is_walk(site, steps, Walk { places: walk.places + [to] }, to)
  }
}

proof fn stays_orderly(site: Site, steps: [Step<Group>], flood: Flood, before: Flood) {
  require before.is_orderly(site, steps), flood.is_spread_from(site, steps, before)
  require every from in before.wave { flood.has_all_after(site, steps, from.place) }
  claim flood.is_orderly(site, steps)

  prove every from in before.wave {
    every to: Place {
      if leads(site, steps, from.place, to) { is_reachable(site, steps, to) }
    }
  } by {
    next_is_reachable(site, steps, from.place, to)
  }
}

// Once a wave is empty, no walk can leave what the flood has.
proof fn has_everything(site: Site, steps: [Step<Group>], flood: Flood) {
  require flood.is_orderly(site, steps), flood.wave.is_empty()
  claim every place: Place { flood.has(place) == is_reachable(site, steps, place) }

  prove every end: Place {
    every walk: Walk {
      if is_walk(site, steps, walk, end) { flood.has(end) }
    }
  } by {
    stays_inside(site, steps, flood, walk, end, walk.places.size - 1)
  }
}

proof fn stays_inside(
  site: Site,
  steps: [Step<Group>],
  flood: Flood,
  walk: Walk,
  end: Place,
  at: Int,
) {
  require flood.is_orderly(site, steps), flood.wave.is_empty()
  require is_walk(site, steps, walk, end), 0 <= at < walk.places.size
  claim flood.has(walk.places[at])
  decreases at

  if at > 0 { stays_inside(site, steps, flood, walk, end, at - 1) }
}
