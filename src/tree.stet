// A B+ tree of byte keys and values. Its root always stays in the same page.
import ./damage { damaged }
import ./node { Node }
import ./page_file { Committed }
import ./page_format { PageNumber }
import ./pager { Pager, root_page }

pub type Tree { pager: Pager }

pub fn Tree.new(take pager: Pager) -> Tree { Tree { pager } }

pub fn Tree.commit(take self) -> Committed { @pager.commit() }

pub fn Tree.get(edit self, key: [u8]) -> List<u8>? {
  @pager.read(@find_leaf(key), leaf => {
    slot = leaf.lower_bound(key)
    if leaf.has_key_at(slot, key) { some(copy leaf.value(slot)) } else { none }
  })
}

// Passes on each entry whose key begins with `prefix`, in order.
pub fn Tree.scan<E>(edit self, prefix: [u8], visit: fn([u8], [u8]) fails E) {
  var pending: List<Place> = [root]
  while pending.pop() is some(place) {
    @pager.read(place.page, node => {
      place.check(node)
      first = node.lower_bound(prefix)
      var end = first
      while end < node.count() and node.key(end).starts_with(prefix) { end += 1 }

      if node.height == 0 {
        for slot in first..end { visit(node.key(slot), node.value(slot)) }
      } else {
        // The child before the first match may end with matching keys.
        for slot in reverse max(first - 1, 0)..end { pending.push(child(node, slot)) }
      }
    })
  }
}

// Adds an entry, or replaces its value.
pub fn Tree.put(edit self, key: [u8], value: [u8]) { _ = @replace(key, value) }

// Returns false if there was no such entry.
pub fn Tree.remove(edit self, key: [u8]) -> Bool { @replace(key, none) }

fn Tree.replace(edit self, key: [u8], value: [u8]?) -> Bool {
  page = @find_leaf(key)
  edit leaf = @pager.edit_node(page)
  slot = leaf.lower_bound(key)
  was_there = leaf.has_key_at(slot, key)
  if was_there { leaf.remove(slot) }
  if value is some(bytes) { leaf.insert(slot, key, bytes) }

  if leaf.is_overfull() or leaf.is_underfull() {
    @rebalance_below(root_page, key)
    @rebalance_root()
  }

  was_there
}

// A page that the tree leads to, and the height that its parent implies.
data Place { page: PageNumber, height: u8? }

const root = Place { page: root_page, height: none }

// Heights have to fall at each step, so that a descent ends even in a damaged tree.
fn Place.check(self, node: Node) {
  if @height is some(height) and node.height != height {
    fail damaged("page {@page} is at the wrong height")
  }
}

fn child(branch: Node, slot: Int) -> Place {
  page = branch.value(slot).le32(0) else fail damaged("a branch has no page number")
  Place { page, height: branch.height - 1 }
}

// Returns the slot of the child whose range has this key.
fn child_slot(branch: Node, key: [u8]) -> Int {
  slot = branch.lower_bound(key)
  if branch.has_key_at(slot, key) { return slot }
  if slot == 0 { fail damaged("a branch doesn't cover its range of keys") }
  slot - 1
}

fn Tree.find_leaf(edit self, key: [u8]) -> PageNumber {
  var place = root
  loop {
    next = @pager.read(place.page, node => {
      place.check(node)
      if node.height == 0 { none } else { some(child(node, child_slot(node, key))) }
    })

    place = next else return place.page
  }
}

// Splits or joins the nodes on the way from this page to `key`, from the leaf up.
fn Tree.rebalance_below(edit self, page: PageNumber, key: [u8]) {
  slot = @pager.read(page, node => if node.height > 0 { some(child_slot(node, key)) } else { none })
    else return
  below = @child_page(page, slot)
  @rebalance_below(below, key)

  if @pager.read(below, node => node.is_underfull()) {
    left = max(slot - 1, 0)
    @join_children(page, left)
    @split_if_overfull(page, left)
  } else {
    @split_if_overfull(page, slot)
  }
}

// The tree gains a level when its root is too full, and loses one when the root has one child.
fn Tree.rebalance_root(edit self) {
  if @pager.read(root_page, node => node.is_overfull()) {
    old_root = @pager.copy_node(root_page)
    var new_root = Node.new(old_root.height + 1)
    new_root.insert(0, [], @pager.allocate(old_root).le_bytes())
    @pager.edit_node(root_page) = new_root
    @split_if_overfull(root_page, 0)
  } else if @pager.read(root_page, node => node.height > 0 and node.count() == 1) {
    only_child = @pager.release(@child_page(root_page, 0))
    @pager.edit_node(root_page) = only_child
  }
}

fn Tree.child_page(edit self, parent: PageNumber, slot: Int) -> PageNumber {
  @pager.read(parent, branch => child(branch, slot).page)
}

fn Tree.split_if_overfull(edit self, parent: PageNumber, slot: Int) {
  page = @child_page(parent, slot)
  if not @pager.read(page, node => node.is_overfull()) { return }

  right = @pager.edit_node(page).split()
  separator = copy right.key(0)
  right_page = @pager.allocate(right)
  @pager.edit_node(parent).insert(slot + 1, separator, right_page.le_bytes())
}

// Moves all of the next child's cells into the child at `slot`.
fn Tree.join_children(edit self, parent: PageNumber, slot: Int) {
  left_page = @child_page(parent, slot)
  right = @pager.release(@child_page(parent, slot + 1))
  @pager.edit_node(left_page).join(right)
  @pager.edit_node(parent).remove(slot + 1)
}

pub data PageCounts { total: Int, free: Int }

// Reads every page. Fails unless all the keys are in order, and each page is in the tree, the
// ledger or the free list exactly once.
pub fn Tree.verify(edit self) -> PageCounts {
  var pages = @pager.free_pages()
  free = pages.size
  pages.append(@pager.ledger_pages())
  @verify_below(root, [], none, edit pages)
  if pages.size != @pager.page_count() - root_page
      or pages.sorted() != List.filled_by(pages.size, i => root_page + u32(i)) {
    fail damaged("a page is lost or used twice")
  }

  PageCounts { total: @pager.page_count(), free }
}

// The keys of this subtree have to be at least `low`, and less than `high`.
fn Tree.verify_below(
  edit self,
  place: Place,
  low: [u8],
  high: [u8]?,
  edit pages: List<PageNumber>,
) {
  node = @pager.copy_node(place.page)
  place.check(node)
  pages.push(place.page)
  if node.height > 0 and not (node.count() >= 2 and node.key(0) == low) {
    fail damaged("page {place.page} doesn't cover its range of keys")
  }

  for slot in 0..node.count() {
    key = node.key(slot)
    next = if slot + 1 < node.count() { some(node.key(slot + 1)) } else { high }
    if key.less(low) or (next is some(limit) and not key.less(limit)) {
      fail damaged("page {place.page} has a key out of order")
    }

    if node.height > 0 { @verify_below(child(node, slot), key, next, edit pages) }
  }
}
