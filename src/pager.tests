import system { FakeDisk }

with Fs, Disk, FileInfo, FileControl = FakeDisk.new()

fn new_pager() -> Pager {
  page_file.create("store")
  create(page_file.open("store", :write))
}

fn reopened() -> Pager { open(page_file.open("store", :write)) }

fn leaf(key: Str) -> Node {
  var node = Node.new(0)
  node.insert(0, key, "")
  node
}

test "changes last once they're committed, and not before" {
  var first = new_pager()
  page = first.allocate(leaf("a"))
  expect first.commit() is :copied

  var second = reopened()
  second.edit_node(page).remove(0)
  expect second.copy_node(page).count() == 0
  _ = take second

  var third = reopened()
  expect third.copy_node(page) == leaf("a")
}

test "a full node fits in a page" {
  var pager = new_pager(), full = Node.new(0)
  for i in 0..8 { full.insert(i, [u8(i)], List.filled(507, u8(1))) }
  expect full.used_bytes() == node.capacity
  page = pager.allocate(full)
  expect pager.commit() is :copied

  pager = reopened()
  expect pager.copy_node(page) == full
}

test "free pages are used again, in the same commit or a later one" {
  var pager = new_pager()
  pages = ["a", "b"].map(key => pager.allocate(leaf(key)))
  expect pager.release(pages[0]) == leaf("a") and pager.release(pages[1]) == leaf("b")
  if each(true, false) {
    expect pager.commit() is :copied
    pager = reopened()
    expect pager.copy_node(pages[0]) fails Damaged { problem: "page 2 is of the wrong kind" }
  }

  expect pager.free_pages() == [3, 2]
  expect ["c", "d", "e"].map(key => pager.allocate(leaf(key))) == [3, 2, 4]
  expect pager.free_pages().is_empty() and pager.copy_node(2) == leaf("d")
}

test "a page that has left the cache is read again" {
  var pager = new_pager()
  keys = ["a", "b", "c"]
  pages = keys.map(key => pager.allocate(leaf(key)))
  expect pager.commit() is :copied

  pager = reopened()
  pager.cached.set_limits(2, 2)
  for i in 0..9 { expect pager.copy_node(pages[i % 3]) == leaf(keys[i % 3]) }
}
