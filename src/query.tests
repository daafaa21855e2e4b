import random
import system { FakeDisk }
import ./helpers { after_random_batches, commit }
import ./model { Model, kinds, random_kind }

with Fs, Disk, FileInfo, FileControl = FakeDisk.new()

// Compares every continuation of a path, up to the first step at which a walk finds nothing.
fn compare_paths(edit store: Store, model: Model, start: [Text]) {
  for kind in kinds {
    path = start + [kind]
    expected = model.walk(path)
    expect run(edit store, path) == expected
    if not expected.is_empty() and path.size < store.depth + 4 {
      compare_paths(edit store, model, path)
    }
  }
}

fn ask(path: [Text]) -> List<Text> {
  var opened = store.open_to_read("store")
  run(edit opened, path)
}

test "short and long paths find what a walk of the model does" (seed: u64) {
  after_random_batches(seed, 6, (edit store, model) => compare_paths(edit store, model, []))
}

// These include paths whose end is in the graph, but whose start or middle isn't.
test "random paths find what a walk of the model does" (seed: u64) {
  var rng = random.new(seed ^ 1)
  after_random_batches(seed, 6, (edit store, model) => {
    for _ in 0..30 {
      path = List.filled_by(1 + rng.below(store.depth + 4), _ => random_kind(edit rng))
      expect run(edit store, path) == model.walk(path)
    }
  })
}

test "a group is no answer to a path that's longer than the depth" {
  expect store.create("store", each(0, 1, 2, 3)) is :copied
  commit([:put("d", "dialog"), :put("m", "menu")])
  for (container, n) in [("d", 1), ("m", 2)] {
    commit([:put("f{n}", "form"), :link(container, "f{n}")])
    commit([:put("b{n}", "button"), :link("f{n}", "b{n}")])
  }

  expect ask(["form", "button"]) == ["b1", "b2"]
  expect ask(["dialog", "form", "button"]) == ["b1"]
  expect ask(["menu", "dialog", "form", "button"]).is_empty()
  expect ask(["dialog", "button"]).is_empty() and ask(["form", "slider"]).is_empty()
}

test "a path can go around a cycle many times" {
  expect store.create("store", 2) is :copied
  commit([:put("a", "page"), :put("b", "page"), :put("c", "page"), :put("d", "page")])
  commit([:link("a", "b"), :link("b", "a"), :link("d", "c")])
  expect ask(List.filled(2, "page")) == ["a", "b", "c"]
  expect ask(List.filled(500, "page")) == ["a", "b"]
}
