import random
import system { FakeDisk }
import ./helpers { after_random_batches, commit }
import ./model { Model, kinds, random_kind, random_search }
import ./query

with Fs, Disk, FileInfo, FileControl = FakeDisk.new()

fn plain(words: [Text]) -> Search {
  Search { pattern: pattern.parse(words), avoided: [], listed: :last }
}

fn ask(search: Search) -> List<Text> {
  var opened = store.open_to_read("store")
  names(edit opened, search)
}

fn shown(edit store: Store, search: Search) -> List<(Text, List<Text>)> {
  routed = routes(edit store, search)
  var found = List<(Text, List<Text>)>()
  for at, name in routed.names {
    if routed.route(at) is some(route) { found.push((name, route.map(part => copy part))) }
  }

  found
}

// Makes a store with these routes in it. A name's first letter is its type.
fn create_routes(written: [Text]) {
  expect store.create("store", 1) is :copied
  for line in written {
    route = line.words().list()
    commit(route.map(name => store.Edit.put(name, name[..1])))
    commit(List.filled_by(route.size - 1, i => store.Edit.link(route[i], route[i + 1])))
  }
}

fn ask_routes(search: Search) -> List<Text> {
  var opened = store.open_to_read("store")
  shown(edit opened, search).map(((_, route)) => route.join(" "))
}

test "random searches find what a walk of the model does" (seed: u64) {
  var rng = random.new(seed ^ 1)
  after_random_batches(seed, 6, (edit store, model) => {
    for _ in 0..12 {
      search = random_search(edit rng)
      expected = model.routes(search)
      expect names(edit store, search) == expected.map(((name, _)) => name)
      expect shown(edit store, search) == expected
    }
  })
}

test "plain types find what a query does" (seed: u64) {
  var rng = random.new(seed ^ 1)
  after_random_batches(seed, 6, (edit store, _) => {
    for _ in 0..12 {
      path = List.filled_by(1 + rng.below(store.depth + 4), _ => random_kind(edit rng))
      expect names(edit store, plain(path)) == query.run(edit store, path)
    }
  })
}

test "a type is unknown exactly when the edits have left no element with it" (seed: u64) {
  after_random_batches(seed, 12, (edit store, model) => {
    search = Search { ..plain([kinds[0], "...", "{kinds[1]}|{kinds[0]}"]), avoided: kinds }
    expect unknown_types(edit store, search)
      == kinds.filter(kind => not model.types.values().has(kind))
  })
}

test "an empty store has no matches" {
  expect store.create("store", each(0, 2)) is :copied
  expect ask(plain(["*"])).is_empty() and ask(plain(["*", "...", "*"])).is_empty()
}

test "a gap may take nothing, but the steps around it each take an element" {
  expect store.create("store", 1) is :copied
  commit(["alone", "outer", "inner", "loop"].map(name => store.Edit.put(name, "form")))
  commit([:link("outer", "inner"), :link("loop", "loop")])
  search = plain(["form", "...", "form"])
  expect ask(search) == ["inner", "loop"]
  expect ask(Search { ..search, listed: :first }) == ["loop", "outer"]
  expect ask(plain(List.filled(500, "*"))) == ["loop"]
}

test "ties go by the first name that differs, whichever end is listed" {
  create_routes(["a x9 x1 z", "a x10 x2 z", "a w1 w2 w3 z"])
  search = Search { ..plain(["a", "...", "z"]), listed: each(:first, :last) }
  expect ask_routes(search) == ["a x10 x2 z"]
}

// The first gap or the next step may take `b1`, and each way leads on to a different route.
test "a tie between two ways to match the same start is settled by what follows" {
  (less, more) = each(("b2", "c"), ("a2", "b2"))
  create_routes(["a b1 {more} z", "a b1 {less} z"])
  expect ask_routes(plain(["a", "...", "b", "*", "z"])) == ["a b1 {less} z"]
  expect ask_routes(plain(["a", "...", "b", "...", "z"])) == ["a b1 {less} z"]
}

// Dense sites have many routes of one length between two elements, which sparse ones seldom do.
test "routes on a dense site are the model's" (seed: u64) {
  var rng = random.new(seed), model = Model.new()
  (layers, width) = (2 + rng.below(5), 2 + rng.below(3))
  elements = List.filled_by(layers * width, n => "{rng.below(12)}-{n}")
  var edits = elements.map(name => store.Edit.put(name, kinds[rng.below(kinds.size)]))
  for i, parent in elements {
    for j, child in elements {
      percent = if j / width == i / width + 1 { 70 } else { 1 }
      if rng.below(100) < percent { edits.push(:link(parent, child)) }
    }
  }

  for change in edits { model.apply(change) }
  expect store.create("store", 0) is :copied
  commit(edits)
  var opened = store.open_to_read("store")
  for _ in 0..20 {
    search = random_search(edit rng)
    expect shown(edit opened, search) == model.routes(search)
  }
}

test "a pattern within the depth is answered without the graph's links" {
  create_routes(["a1 b1 c1", "d1 b2 c2", "e1"])
  var opened = store.open_to_read("store")
  for link in graph.links(edit opened.tables) {
    _ = graph.unlink(edit opened.tables, link.parent, link.child)
  }

  expect names(edit opened, plain(["a|e", "*"])) == ["b1"]
  expect names(edit opened, plain(["*", "b|c"])) == ["b1", "b2", "c1", "c2"]
  expect names(edit opened, plain(["a", "b", "c"])).is_empty()
}
