// A slow and plain version of SPEC.md, which shares no code with the engine.
import random
import ./store { Edit }

pub type Model {
  pub readonly types: Map<Text, Text> = Map(),
  pub readonly links: Set<(Text, Text)> = Set(),
}

pub fn Model.new() -> Model { Model {} }

// The edit's elements have to exist, unless it's a put.
pub fn Model.apply(edit self, change: Edit) {
  match change {
    :put(name, kind) => @types[name] = kind
    :remove(name) => {
      _ = @types.swap_remove(name)
      @links.retain(((parent, child)) => parent != name and child != name)
    }
    :link(parent, child) => @links.add((parent, child))
    :unlink(parent, child) => { _ = @links.swap_remove((parent, child)) }
  }
}

// Elements belong together if they have the same type, and their parents fall in the same groups
// of the level before.
pub fn Model.partition(self, level: Int) -> List<List<Text>> {
  coarser = if level > 0 { @partition(level - 1) } else { [] }
  var group_of = Map<Text, Int>()
  for index, group in coarser {
    for name in group { group_of[name] = index }
  }

  var above = Map.of(@types.keys(), name => (name, Set<Int>()))
  if level > 0 {
    for (parent, child) in @links { above[child].add(group_of[parent]) }
  }

  by_surroundings =
    @types.keys().sorted().group_by(name => (@types[name], above[name].keys().sorted()))

  by_surroundings.values().sorted()
}

// Walks the whole graph, and returns the names at the end of the path.
pub fn Model.walk(self, path: [Text]) -> List<Text> {
  var reached = Set.of(@types.keys().filter(name => @types[name] == path[0]))
  for kind in path[1..] {
    var next = Set<Text>()
    for (parent, child) in @links {
      if reached.has(parent) and @types[child] == kind { next.add(child) }
    }

    reached = next
  }

  reached.keys().sorted()
}

pub const kinds: List<Text> = ["dialog", "form", "unlabeled button"]

// Favors the first kinds, so that long paths often have matches.
pub fn random_kind(edit rng: random.Rng) -> Text { kinds[rng.below(1 + rng.below(kinds.size))] }

// Picks an edit that this graph accepts. Few names, types and links make for groups that are often
// shared, split and rejoined.
pub fn Model.random_edit(self, edit rng: random.Rng, name_count: Int) -> Edit {
  (a, b) = ("e{rng.below(name_count)}", "e{rng.below(name_count)}")
  kind = random_kind(edit rng)
  if not @types.has(a) { return :put(a, kind) }
  if not @types.has(b) { return :put(b, kind) }

  match rng.below(12) {
    0 => :remove(a)
    1 => :put(a, kind)
    2 => :unlink(a, b)
    3..=6 if @links.size > name_count / 2 => {
      (parent, child) = @links.keys()[rng.below(@links.size)]
      :unlink(parent, child)
    }
    else => :link(a, b)
  }
}
