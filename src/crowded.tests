// Compares the engine with the model on random sites that are too large for one page of anything:
// a group's members, an element's parents or children, a signature, a name or a type.
import random
import system { FakeDisk }
import ./helpers { commit, expect_same_groups, retype_both }
import ./model { Model }
import ./page_format { page_size }
import ./query
import ./store { Edit }
import ./verify
import ./groups

with Fs, Disk, FileInfo, FileControl = FakeDisk.new()

// Each container starts with a type of its own, so the shared components that are in all of them
// have a signature that names this many groups.
const container_count = 1500
const button_count = 1500
const component_count = 4

// A row holds 700 bytes of a text, so these lie around the end of one row, and of several pages.
fn padded(text: Str, n: Int) -> Text {
  if n % 100 < 5 { text.pad_end([699, 700, 701, 1400, 9000][n % 100], '.') } else { copy text }
}

fn container(n: Int) -> Text { padded("c{n}", n) }

fn container_type(n: Int) -> Text { padded("box {n}", n + 2) }

fn button(n: Int) -> Text { padded("b{n}", n) }

fn component(n: Int) -> Text { "shared{n}" }

fn first_batch() -> List<Edit> {
  var edits = List.filled_by(component_count, n => Edit.put(component(n), "form"))
  for n in 0..container_count {
    edits.push(:put(container(n), container_type(n)))
    for shared_form in 0..component_count {
      edits.push(:link(container(n), component(shared_form)))
    }
  }

  for n in 0..button_count {
    edits.push(:put(button(n), "button"))
    edits.push(:link(component(0), button(n)))
  }

  edits
}

// Makes one kind of change to all of the buttons or containers, a run of them, or just the last.
// That makes two long signatures that differ only at their ends.
fn random_edits(edit rng: random.Rng, model: Model) -> List<Edit> {
  (first, end) = match rng.below(4) {
    0 => (0, 1500)
    1 => (1499, 1500)
    else => {
      start = rng.below(1500)
      (start, start + 1 + rng.below(1500 - start))
    }
  }

  (form, change) = (component(rng.below(component_count)), rng.below(10))
  var edits = List<Edit>()
  for n in first..end {
    for (name, kind) in [(button(n), "button"), (container(n), container_type(n))] {
      if not model.types.has(name) { edits.push(:put(name, kind)) }
    }

    edits.push(match change {
      0 => :link(form, button(n))
      1 => :unlink(form, button(n))
      2 => :link(container(n), form)
      3 => :unlink(container(n), form)
      4 => :link(button(n), container(n))
      5 => :put(button(n), "link")
      6 => :put(container(n), "dialog")
      7 => :put(container(n), container_type(n))
      8 if n % 20 == 19 => :remove(container(n))
      9 if n % 20 == 19 => :remove(button(n))
      else => :put(button(n), "button")
    })
  }

  edits
}

fn compare(edit rng: random.Rng, model: Model) {
  var opened = store.open_to_read("store")
  census = verify.run(edit opened)
  expect census.elements == model.types.size and census.links == model.links.size
  expect_same_groups(edit opened, model)

  for box in ["dialog", container_type(1499), container_type(rng.below(1500))] {
    around: List<Text> = ["form", "button", box, "form", "button", box, "form", "link"]
    for (start, end) in [(1, 2), (2, 4), (2, 5), (5, 8), (1, 5), (0, 8)] {
      expect query.run(edit opened, around[start..end]) == model.walk(around[start..end])
    }
  }
}

fn applied(take edits: List<Edit>, edit model: Model) -> List<Edit> {
  for change in edits { model.apply(change) }
  edits
}

test "groups and queries are the model's on a crowded site" (seed: u64) {
  set_time_limit(120s)
  var rng = random.new(seed), model = Model.new()
  expect store.create("store", u16(rng.below(4))) is :copied
  commit(applied(first_batch(), edit model))
  for _ in 0..4 {
    var edits = List<Edit>()
    for _ in 0..=rng.below(3) {
      edits.append(applied(random_edits(edit rng, model), edit model))
    }

    commit(edits)
    compare(edit rng, model)
  }
}

test "groups and queries are the model's after retypes on a crowded site" {
  set_time_limit(120s)
  var rng = random.new(1), model = Model.new()
  expect store.create("store", 2) is :copied
  commit(applied(first_batch(), edit model))
  for (from, to) in [
    (container_type(2), "dialog"),
    (container_type(1499), "dialog"),
    ("button", container_type(102)),
    (container_type(102), "link"),
    ("form", "link"),
  ] {
    retype_both(edit model, from, to)
    compare(edit rng, model)
  }
}

test "a crowded site has groups and signatures that are larger than a page" {
  expect store.create("store", 2) is :copied
  commit(first_batch())
  var opened = store.open_to_read("store")
  edit tables = opened.tables
  all = groups.all(edit tables)
  expect all.any(group => groups.signature_of(edit tables, group).encode().size > page_size)

  // A member's row takes at least 8 bytes.
  expect all.any(group => groups.size(edit tables, group) * 8 > 2 * page_size)
}
