import system { FakeDisk }
import ./damage { Damaged }
import ./helpers { after_random_batches, commit }
import ./numbers

with Fs, Disk, FileInfo, FileControl = FakeDisk.new()

// A form with two buttons.
fn small_store() -> Store {
  expect store.create("store", 1) is :copied
  commit([:put("f", "form"), :put("a", "button"), :put("b", "button")])
  commit([:link("f", "a"), :link("f", "b")])
  store.open_to_read("store")
}

fn Store.element(edit self, name: Str) -> Element {
  graph.find(edit @tables, name) else panic("the test added it")
}

test "the store is sound after every batch" (seed: u64) {
  after_random_batches(seed, 16, (edit opened, model) => {
    census = run(edit opened)
    expect census.elements == model.types.size and census.links == model.links.size
    expect census.groups == List.filled_by(opened.depth + 1, level => model.partition(level).size)
  })
}

test "a group that should have split is reported" {
  var opened = small_store()
  (form, button) = (opened.element("f"), opened.element("b"))
  expect graph.unlink(edit opened.tables, form, button)
  expect run(edit opened) fails Damaged { problem: "b is in the wrong group at level 1" }
}

test "groups that should have rejoined are reported" {
  var opened = small_store()
  button = opened.element("b")
  edit tables = opened.tables
  shared_group = groups.group_of(edit tables, 1, button)
  twin = groups.create(edit tables, groups.signature_of(edit tables, shared_group))
  groups.leave(edit tables, 1, shared_group, [button])
  groups.join(edit tables, 1, twin, [button])
  expect run(edit opened) fails Damaged { problem: "a group isn't found by its signature" }
}

test "an element with no group is reported" {
  var opened = small_store()
  button = opened.element("b")
  group = groups.group_of(edit opened.tables, 1, button)
  groups.leave(edit opened.tables, 1, group, [button])
  expect run(edit opened) fails Damaged { problem: "an element has no group at level 1" }
}

test "a missing row in any table of the graph or the summary is reported" {
  table = each(Table.all.filter(table => table is not :depth | :next_id))
  var opened = small_store()
  edit tables = opened.tables
  var key = List<numbers.Number>()
  while not tables.has(table, key) { key.push(tables.list(table, key)[0]) }
  tables.remove(table, key)
  expect run(edit opened) fails Damaged { .. }
}

test "a stray row in any table of the graph or the summary is reported" {
  table = each(Table.all.filter(table => table is not :depth | :next_id))
  var opened = small_store()
  opened.tables.add(table, [99, 0])
  expect run(edit opened) fails Damaged { .. }
}
