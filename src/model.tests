// A slow and plain version of SPEC.md and of `find`, which shares no code with the engine.
import random
import ./pattern { Search }
import ./store { Edit }

pub type Model {
  pub readonly types: Map<Text, Text> = Map(),
  pub readonly links: Set<(Text, Text)> = Set(),
}

pub fn Model.new() -> Model { Model {} }

// The edit's elements have to exist, unless it's a put.
pub fn Model.apply(edit self, change: Edit) {
  match change {
    :put(name, kind) => @types[name] = kind
    :remove(name) => {
      _ = @types.swap_remove(name)
      @links.retain(((parent, child)) => parent != name and child != name)
    }
    :link(parent, child) => @links.add((parent, child))
    :unlink(parent, child) => { _ = @links.swap_remove((parent, child)) }
  }
}

// Every element whose type is `from` gets the type `to`. Returns false if there's none.
pub fn Model.retype(edit self, from: Text, to: Text) -> Bool {
  names = @types.keys().filter(name => @types[name] == from)
  for name in names { @types[name] = to }
  not names.is_empty()
}

// Elements belong together if they have the same type, and their parents fall in the same groups
// of the level before.
pub fn Model.partition(self, level: Int) -> List<List<Text>> {
  coarser = if level > 0 { @partition(level - 1) } else { [] }
  var group_of = Map<Text, Int>()
  for index, group in coarser {
    for name in group { group_of[name] = index }
  }

  var above = Map.of(@types.keys(), name => (name, Set<Int>()))
  if level > 0 {
    for (parent, child) in @links { above[child].add(group_of[parent]) }
  }

  by_surroundings =
    @types.keys().sorted().group_by(name => (@types[name], above[name].keys().sorted()))

  by_surroundings.values().sorted()
}

// Walks the whole graph, and returns the names at the end of the path.
pub fn Model.walk(self, path: [Text]) -> List<Text> {
  var reached = Set.of(@types.keys().filter(name => @types[name] == path[0]))
  for kind in path[1..] {
    var next = Set<Text>()
    for (parent, child) in @links {
      if reached.has(parent) and @types[child] == kind { next.add(child) }
    }

    reached = next
  }

  reached.keys().sorted()
}

// Returns the best matching route for each element that the search lists, in order of their names.
pub fn Model.routes(self, search: Search) -> List<(Text, List<Text>)> {
  var routes: List<List<Text>> = [[]]
  for step in search.pattern.steps {
    match step {
      :one_of(types) => routes = best_of(@extended(routes, search.avoided, types))
      :any_type => routes = best_of(@extended(routes, search.avoided, none))
      :gap => loop {
        more = best_of(routes + @extended(routes, search.avoided, none))
        if more == routes { break }
        routes = more
      }
    }
  }

  by_end = routes.group_by(route => route[if search.listed is :first { 0 } else { route.size - 1 }])
  by_end.keys().sorted().map(name => (name, by_end[name][0]))
}

// Adds one more element to each route, in every way.
fn Model.extended(
  self,
  routes: [List<Text>],
  avoided: [Text],
  wanted: Set<Text>?,
) -> List<List<Text>> {
  var longer = List<List<Text>>()
  for name, kind in @types {
    if avoided.has(kind) or (wanted is some(types) and not types.has(kind)) { continue }
    for route in routes {
      if route.is_empty() or @links.has((route[route.size - 1], name)) {
        longer.push(route + [name])
      }
    }
  }

  longer
}

// Keeps the best route between each two elements, and lists the best of those first.
fn best_of(routes: [List<Text>]) -> List<List<Text>> {
  var ends = Set<(Text, Text)>()
  routes
    .sorted_by(route => (route.size, route[..]))
    .filter(route => ends.add((route[0], route[route.size - 1])))
}

pub const kinds: List<Text> = ["dialog", "form", "unlabeled button"]

// Favors the first kinds, so that long paths often have matches.
pub fn random_kind(edit rng: random.Rng) -> Text { kinds[rng.below(1 + rng.below(kinds.size))] }

// No element ever has the type `typo`.
pub fn random_search(edit rng: random.Rng) -> Search {
  var words = List<Text>()
  for _ in 0..=rng.below(5) {
    if not words.is_empty() and rng.below(4) == 0 { words.push("...") }
    words.push(match rng.below(8) {
      0 | 1 => "*"
      2 => "{random_kind(edit rng)}|{(kinds + ["typo"])[rng.below(4)]}"
      else => random_kind(edit rng)
    })
  }

  Search {
    pattern: pattern.parse(words) catch _ { panic("the pattern is right") },
    avoided: (kinds + ["typo"]).filter(_ => rng.below(10) == 0),
    listed: if rng.below(3) == 0 { :first } else { :last },
  }
}

// Picks an edit that this graph accepts. Few names, types and links make for groups that are often
// shared, split and rejoined.
pub fn Model.random_edit(self, edit rng: random.Rng, name_count: Int) -> Edit {
  (a, b) = ("e{rng.below(name_count)}", "e{rng.below(name_count)}")
  kind = random_kind(edit rng)
  if not @types.has(a) { return :put(a, kind) }
  if not @types.has(b) { return :put(b, kind) }

  match rng.below(12) {
    0 => :remove(a)
    1 => :put(a, kind)
    2 => :unlink(a, b)
    3..=6 if @links.size > name_count / 2 => {
      (parent, child) = @links.keys()[rng.below(@links.size)]
      :unlink(parent, child)
    }
    else => :link(a, b)
  }
}
