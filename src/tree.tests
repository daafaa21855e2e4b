import io
import random
import system { FakeDisk }
import ./damage { Damaged }

with Fs, Disk, FileInfo, FileControl = FakeDisk.new()

type Entries = List<(List<u8>, List<u8>)>

fn new_tree() -> Tree {
  io.make_folders("store")
  Tree.new(pager.create(page_file.open("store", :write)))
}

fn reopened(take tree: Tree) -> Tree {
  expect tree.commit() is :copied
  Tree.new(pager.open(page_file.open("store", :write)))
}

fn Tree.entries(edit self, prefix: [u8]) -> Entries {
  var entries: Entries = []
  @scan(prefix, (key, value) => entries.push((copy key, copy value)))
  entries
}

fn Tree.height(edit self) -> u8 { @pager.read(root_page, node => node.height) }

// Most keys are long, so that a few hundred make a tree of three levels.
fn numbered_key(n: Int) -> List<u8> {
  concat([[u8(n / 100), u8(n % 100)], List.filled(if n % 5 == 0 { 0 } else { 253 }, u8(0))])
}

test "a tree agrees with a Map as it grows and shrinks" (seed: u64) {
  var rng = random.new(seed), tree = new_tree(), model = Map<List<u8>, List<u8>>()
  for put_percent in [95, 50, 5] {
    for _ in 0..400 {
      key = numbered_key(rng.below(300))
      expect tree.get(key) == model.get(key)
      if rng.below(100) < put_percent {
        value = List.filled(rng.below(node.max_value_size + 1), u8(rng.below(256)))
        tree.put(key, value)
        model[key] = value
      } else {
        expect tree.remove(key) == (model.swap_remove(key) is not none)
      }
    }

    tree = reopened(tree)
    expect tree.verify() succeeds
    sorted = model.map((key, value) => (key, value)).sorted()
    for prefix in ["", "\u{0}", "\u{1}", "\u{1}\u{5}", "\u{9}"] {
      expect tree.entries(prefix) == sorted.filter(entry => entry.0.starts_with(prefix.bytes))
    }
  }
}

test "emptying a tall tree frees its pages, and filling it again uses them" {
  is_ascending = each(true, false)
  keys = List.filled_by(600, n => numbered_key(if is_ascending { n } else { 599 - n }))
  var tree = new_tree()
  for key in keys { tree.put(key, List.filled(700, u8(1))) }
  full = tree.verify()
  expect tree.height() >= 2 and full.free == 0

  for key in keys { expect tree.remove(key) }
  tree = reopened(tree)
  expect tree.verify() == PageCounts { total: full.total, free: full.total - 2 }

  for key in keys { tree.put(key, List.filled(700, u8(1))) }
  expect tree.verify() == full
}

test "a lost page, a key out of order and a cycle are reported" {
  var tree = new_tree()
  for n in 0..40 { tree.put(numbered_key(n), []) }

  _ = tree.pager.allocate(Node.new(0))
  expect tree.verify() fails Damaged { problem: "a page is lost or used twice" }

  tree.pager.edit_node(2).insert(0, [9], [])
  expect tree.verify() fails Damaged { problem: "page 2 has a key out of order" }

  tree.pager.edit_node(root_page).insert(0, [], root_page.le_bytes())
  expect tree.get([]) fails Damaged { problem: "page 1 is at the wrong height" }
}
