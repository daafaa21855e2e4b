import system { FakeDisk }
import ./helpers { ample_file_size }
import ./page_format { page_size }

with Fs, Disk, FileInfo, FileControl = FakeDisk.new()

fn new_pager() -> Pager {
  io.make_folders("store")
  create(page_file.open("store", :write))
}

fn reopened() -> Pager { open(page_file.open("store", :write)) }

fn leaf(key: Str) -> Node {
  var node = Node.new(0)
  node.insert(0, key, "")
  node
}

test "changes last once they're committed, and not before" {
  var first = new_pager()
  page = first.allocate(leaf("a"))
  expect first.commit() is :copied

  var second = reopened()
  second.edit_node(page).remove(0)
  expect second.copy_node(page).count() == 0
  _ = take second

  var third = reopened()
  expect third.copy_node(page) == leaf("a")
}

test "a full node fits in a page" {
  var pager = new_pager(), full = Node.new(0)
  for i in 0..8 { full.insert(i, [u8(i)], List.filled(507, u8(1))) }
  expect full.used_bytes() == node.capacity
  page = pager.allocate(full)
  expect pager.commit() is :copied

  pager = reopened()
  expect pager.copy_node(page) == full
}

test "free pages are used again, in the same commit or a later one" {
  var pager = new_pager()
  pages = ["a", "b"].map(key => pager.allocate(leaf(key)))
  expect pager.release(pages[0]) == leaf("a") and pager.release(pages[1]) == leaf("b")
  if each(true, false) {
    expect pager.commit() is :copied
    pager = reopened()
    expect pager.copy_node(pages[0]) fails Damaged { problem: "page 2 is of the wrong kind" }
  }

  expect pager.free_pages() == [3, 2]
  expect ["c", "d", "e"].map(key => pager.allocate(leaf(key))) == [3, 2, 4]
  expect pager.free_pages().is_empty() and pager.copy_node(2) == leaf("d")
}

test "a page that has left the cache is read again" {
  var pager = new_pager()
  keys = ["a", "b", "c"]
  pages = keys.map(key => pager.allocate(leaf(key)))
  expect pager.commit() is :copied

  pager = reopened()
  pager.cached.set_limits(2, 2)
  for i in 0..9 { expect pager.copy_node(pages[i % 3]) == leaf(keys[i % 3]) }
}

fn put_back(older: [u8], number: PageNumber) {
  (start, end) = (Int(number) * page_size, Int(number + 1) * page_size)
  Fs.files["store/pages"][start..end].copy_from(older[start..end])
}

// Returns the file as it was before one leaf was changed, and another was freed for a second time.
fn rewrite_two_pages(take pager: Pager) -> List<u8> {
  _ = pager.release(3)
  expect pager.commit() is :copied
  older = copy Fs.files["store/pages"]

  pager = reopened()
  pager.edit_node(2) = leaf("new")
  expect pager.allocate(leaf("new")) == 3
  _ = pager.release(4)
  _ = pager.release(3)
  expect pager.commit() is :copied
  older
}

// With more than 500 pages, the ledger has sheets outside the header.
fn pager_with_leaves(count: Int) -> Pager {
  var pager = new_pager()
  for _ in 0..count { _ = pager.allocate(leaf("old")) }
  pager
}

test "an older copy of a node or a free page is reported" {
  older = rewrite_two_pages(pager_with_leaves(each(3, 600)))
  put_back(older, 2)
  put_back(older, 3)

  var pager = reopened()
  expect pager.copy_node(2) fails Damaged { problem: "page 2 isn't the copy that was last written" }
  expect pager.free_pages() fails Damaged { problem: "page 3 isn't the copy that was last written" }
}

test "an older copy of the header doesn't vouch for newer pages" {
  put_back(rewrite_two_pages(pager_with_leaves(each(3, 600))), header_page)
  var pager = reopened()
  expect pager.copy_node(2) fails Damaged { .. }
}

test "a journal that comes back after a later commit is reported" {
  expect pager_with_leaves(3).commit() is :copied
  var pager = reopened()
  pager.edit_node(4) = leaf("first")
  Fs.max_file_size = 3 * page_size  // There's room for the journal, but not to write page 4.
  expect pager.commit() is :only_journaled(_)
  Fs.max_file_size = ample_file_size
  journal = copy Fs.files["store/journal"]

  pager = reopened()
  expect pager.copy_node(4) == leaf("first")
  pager.edit_node(4) = leaf("second")
  expect pager.commit() is :copied

  Fs.files["store/journal"] = journal
  expect reopened() fails Damaged { problem: "the journal is older than the pages" }
}

// Commits as the versions before the ledger did.
fn commit_without_ledger(take pager: Pager) {
  header = Header { page_count: pager.header.page_count }
  var bodies = Map.of_pairs([(header_page, concat([[header_tag], bytes.encode(header)]))])
  for number, node in pager.changed {
    bodies[number] = [node_tag]
    node.encode(edit bodies[number])
  }

  expect pager.file.commit(bodies) is :copied
}

test "a store with no ledger is read, and its next commit records every page" {
  commit_without_ledger(pager_with_leaves(600))
  older = copy Fs.files["store/pages"]
  var pager = reopened()
  expect pager.copy_node(601) == leaf("old") and pager.ledger_pages().is_empty()
  pager.edit_node(2) = leaf("new")
  expect pager.commit() is :copied

  put_back(older, 2)
  pager = reopened()
  expect pager.ledger_pages() == [602, 603]
  for page in 3..u32(602) { expect pager.copy_node(page) == leaf("old") }
  expect pager.copy_node(2) fails Damaged { problem: "page 2 isn't the copy that was last written" }
  _ = take pager

  put_back(older, header_page)
  expect reopened() fails Damaged { problem: "the header is older than the file" }
}

test "the largest header fits in its page" {
  top = Top { height: 3, sheet: List.filled(Top {}.sheet.size, u8(255)) }
  most = u32.max_value()
  header = Header { page_count: most, first_free: most, ledger: top, commit_count: Int.max_value() }
  expect 1 + bytes.encode(header).size <= page_format.body_size
}
