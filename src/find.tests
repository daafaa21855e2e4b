import random
import system { FakeDisk }
import ./helpers { after_random_batches, commit }
import ./model { kinds, random_kind, random_search }
import ./query

with Fs, Disk, FileInfo, FileControl = FakeDisk.new()

fn plain(words: [Text]) -> Search {
  Search { pattern: pattern.parse(words), avoided: [], listed: :last }
}

fn ask(search: Search) -> List<Text> {
  var opened = store.open_to_read("store")
  names(edit opened, search)
}

test "random searches find what a walk of the model does" (seed: u64) {
  var rng = random.new(seed ^ 1)
  after_random_batches(seed, 6, (edit store, model) => {
    for _ in 0..12 {
      search = random_search(edit rng)
      expect names(edit store, search) == model.routes(search).map(((name, _)) => name)
    }
  })
}

test "plain types find what a query does" (seed: u64) {
  var rng = random.new(seed ^ 1)
  after_random_batches(seed, 6, (edit store, _) => {
    for _ in 0..12 {
      path = List.filled_by(1 + rng.below(store.depth + 4), _ => random_kind(edit rng))
      expect names(edit store, plain(path)) == query.run(edit store, path)
    }
  })
}

test "a type is unknown exactly when the edits have left no element with it" (seed: u64) {
  after_random_batches(seed, 12, (edit store, model) => {
    search = Search { ..plain([kinds[0], "...", "{kinds[1]}|{kinds[0]}"]), avoided: kinds }
    expect unknown_types(edit store, search)
      == kinds.filter(kind => not model.types.values().has(kind))
  })
}

test "an empty store has no matches" {
  expect store.create("store", each(0, 2)) is :copied
  expect ask(plain(["*"])).is_empty() and ask(plain(["*", "...", "*"])).is_empty()
}

test "a gap may take nothing, but the steps around it each take an element" {
  expect store.create("store", 1) is :copied
  commit(["alone", "outer", "inner", "loop"].map(name => store.Edit.put(name, "form")))
  commit([:link("outer", "inner"), :link("loop", "loop")])
  search = plain(["form", "...", "form"])
  expect ask(search) == ["inner", "loop"]
  expect ask(Search { ..search, listed: :first }) == ["loop", "outer"]
  expect ask(plain(List.filled(500, "*"))) == ["loop"]
}
