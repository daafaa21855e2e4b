import io
import random
import system { FakeDisk }
import ./helpers {
  after_random_batches, commit, commit_random_batch, expect_same_groups, retype_both,
}
import ./model { Model, kinds }
import ./query
import ./verify
import ./signature { Group }

with Fs, Disk, FileInfo, FileControl = FakeDisk.new()

// Two dialogs, each with a form that has a button.
fn create_two_dialogs() {
  expect create("store", 2) is :copied
  for n in [1, 2] {
    commit([
      :put("d{n}", "dialog"),
      :put("f{n}", "form"),
      :put("b{n}", "button"),
      :link("d{n}", "f{n}"),
      :link("f{n}", "b{n}"),
    ])
  }
}

fn shown(level: Level) -> Text {
  var store = open_to_read("store")
  store.list_groups(level).map(group => group.members.join(" ")).join(" | ")
}

// Returns an element's group at each level.
fn groups_of(name: Str) -> List<Group> {
  var store = open_to_read("store")
  element = graph.find(edit store.tables, name) else panic("the test added it")
  List.filled_by(store.depth + 1, level => groups.group_of(edit store.tables, u16(level), element))
}

test "the groups are the model's after every batch" (seed: u64) {
  after_random_batches(seed, 16, expect_same_groups)
}

test "a link splits groups one step further down at each level, and undoing it rejoins them" {
  create_two_dialogs()
  commit([:unlink("d2", "f2")])
  expect shown(0) == "b1 b2 | d1 d2 | f1 f2"
  expect shown(1) == "b1 b2 | d1 d2 | f1 | f2"
  expect shown(2) == "b1 | b2 | d1 d2 | f1 | f2"

  commit([:link("d1", "f2")])
  for level in 0..=u16(2) { expect shown(level) == "b1 b2 | d1 d2 | f1 f2" }
}

test "a second parent from the same group moves nothing" {
  create_two_dialogs()
  before = ["b1", "b2"].map(name => groups_of(name))
  commit([:link("f1", "b2")])
  expect ["b1", "b2"].map(name => groups_of(name)) == before
}

test "a whole group that changes alike stays in place, and so do its children" {
  create_two_dialogs()
  before = ["d1", "f1", "b1"].map(name => groups_of(name))
  commit([:put("page", "page"), :link("page", "d1"), :link("page", "d2")])
  expect ["d1", "f1", "b1"].map(name => groups_of(name)) == before
}

test "two whole groups can swap their types" {
  create_two_dialogs()
  commit([:put("d1", "form"), :put("d2", "form"), :put("f1", "dialog"), :put("f2", "dialog")])
  for level in 0..=u16(2) { expect shown(level) == "b1 b2 | d1 d2 | f1 f2" }
}

// Edits bring back a type that was renamed, so the new type is sometimes fresh and sometimes in
// use.
test "the names, links and groups are the model's after every retype" (seed: u64) {
  var rng = random.new(seed), expected = Model.new()
  name_count = 2 + rng.below(20)
  types = kinds + ["Form", "long".repeat(400)]
  expect create("store", u16(rng.below(5))) is :copied
  for round in 0..12 {
    edit_count = if round % 4 == 0 { 50 } else { rng.below(3) }
    commit_random_batch(edit rng, edit expected, edit_count, name_count)
    retype_both(edit expected, types[rng.below(types.size)], types[rng.below(types.size)])

    var store = open_to_read("store")
    _ = verify.run(edit store)
    expect link_names(edit store.tables) == expected.links
    expect_same_groups(edit store, expected)
    for _ in 0..10 {
      path = List.filled_by(1 + rng.below(4), _ => types[rng.below(types.size)])
      expect query.run(edit store, path) == expected.walk(path)
    }
  }
}

fn link_names(edit stored: Tables) -> Set<(Text, Text)> {
  Set.of(
    graph.links(edit stored)
      .map(link => (graph.name(edit stored, link.parent), graph.name(edit stored, link.child)))
  )
}

test "a fresh type moves nothing" {
  create_two_dialogs()
  before = ["d1", "f1", "b1"].map(name => groups_of(name))
  expect retype("store", "form", "web form") is some(:copied)
  expect ["d1", "f1", "b1"].map(name => groups_of(name)) == before
}

test "a type that's in use rejoins groups at every level" {
  create_two_dialogs()
  commit([:put("d2", "modal")])
  expect shown(2) == "b1 | b2 | d1 | d2 | f1 | f2"
  expect retype("store", "modal", "dialog") is some(:copied)
  for level in 0..=u16(2) { expect shown(level) == "b1 b2 | d1 d2 | f1 f2" }
}

test "when two types become one, the more common one's elements stay in place" {
  create_two_dialogs()
  commit([:put("m", "modal")])
  before = ["d1", "f1", "b1"].map(name => groups_of(name))
  (from, to) = each(("dialog", "modal"), ("modal", "dialog"))
  expect retype("store", from, to) is some(:copied)
  expect ["d1", "f1", "b1"].map(name => groups_of(name)) == before
  expect groups_of("m") == groups_of("d1")
}

test "removing every element leaves no rows behind" {
  create_two_dialogs()
  commit(["f1", "d1", "b1", "b2", "f2", "d2"].map(name => Edit.remove(name)))
  var store = open_to_read("store")
  expect tables.Table.all.filter(table => store.tables.row_count(table) > 0) == [:depth, :next_id]
}

test "a store is only made once, and only opened once it's made" {
  expect open_to_read("store") fails OpenError.no_store
  io.make_folders("store")
  expect begin("store") fails OpenError.no_store
  expect create("store", 1) is :copied
  expect create("store", 1) fails OpenError.already_exists
  expect commit([:link("a", "b")]) fails UnknownElement { name: "a" }
}

test "an edit that's cut short leaves alone a store that has taken its own store's place" {
  create_two_dialogs()
  var batch = begin("store")
  batch.apply(:put("late", "form"))

  io.rename("store", "moved")
  expect create("store", 2) is :copied
  commit([:put("mine", "form")])

  Fs.failing_changes = [each(0..16)]
  _ = batch.commit() catch _ {}
  expect shown(0) == "mine"
}
