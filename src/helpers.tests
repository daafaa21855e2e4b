// Helpers that several modules' tests share.
import io
import random
import ./model { Model }
import ./page_file
import ./pager
import ./store { Edit, Listing, Store }
import ./tables { Tables }
import ./tree { Tree }

// A fake disk whose `max_file_size` is set back to this has room again for any test's files.
pub const ample_file_size = 1 << 30

pub fn new_tables() -> Tables {
  io.make_folders("store")
  Tables.new(Tree.new(pager.create(page_file.open("store", :write))))
}

pub fn commit(edits: [Edit]) {
  var batch = store.begin("store")
  for change in edits { batch.apply(change) }
  expect batch.commit() is :copied
}

// Changes a type in both the store and its model.
pub fn retype_both(edit graph: Model, from: Text, to: Text) {
  if graph.retype(from, to) {
    expect store.retype("store", from, to) == if from == to { none } else { some(:copied) }
  } else {
    expect store.retype("store", from, to) fails store.UnknownType { name: from }
  }
}

// Makes the same random edits in both the store and its model.
pub fn commit_random_batch(
  edit rng: random.Rng,
  edit graph: Model,
  edit_count: Int,
  name_count: Int,
) {
  var edits = List<Edit>()
  for _ in 0..edit_count {
    change = graph.random_edit(edit rng, name_count)
    graph.apply(change)
    edits.push(change)
  }

  commit(edits)
}

// At every level, the store has to list the model's groups, with their types.
pub fn expect_same_groups(edit opened: Store, graph: Model) {
  for level in 0..=opened.depth {
    expect opened.list_groups(level)
      == graph.partition(level).map(members => Listing { kind: graph.types[members[0]], members })
  }
}

// Makes a store, and then calls `inspect` after each of some random batches, small and large.
pub fn after_random_batches(seed: u64, batch_count: Int, inspect: fn(edit Store, Model)) {
  var rng = random.new(seed), graph = Model.new()
  name_count = 2 + rng.below(12)
  expect store.create("store", u16(rng.below(5))) is :copied
  for round in 0..batch_count {
    edit_count = if round % 4 == 0 { 25 } else { 1 + rng.below(2) }
    commit_random_batch(edit rng, edit graph, edit_count, name_count)
    var opened = store.open_to_read("store")
    inspect(edit opened, graph)
  }
}
