// One node of the B+ tree: a sorted run of keys and values that fits in a page.
//
// Leaves and branches have the same shape. In a branch, each value is a child's page number, and
// its key is a lower bound on the keys below that child. The first child has a key too, so both
// kinds are split and joined by the same code.

// The room in a page for cells and their offsets.
pub const capacity = 4088

// These keep a cell under a quarter of a page, so both halves of a split node always fit.
pub const max_key_size = 255
pub const max_value_size = 700

const offset_size = 2

// Each cell is the key's size in one byte, the key, and then the value.
pub type Node {
  pub readonly height: u8,  // 0 for a leaf
  ends: List<u16> = [],     // where each cell ends in `cells`
  cells: List<u8> = [],
}

pub fn Node.new(height: u8) -> Node { Node { height } }

pub fn Node.count(self) -> Size { @ends.size }

pub fn Node.used_bytes(self) -> Int { @cells.size + offset_size * @ends.size }

// An edit may leave a node overfull, and the tree then splits it before it's saved.
pub fn Node.is_overfull(self) -> Bool { @used_bytes() > capacity }

pub fn Node.is_underfull(self) -> Bool { @used_bytes() < capacity / 4 }

fn Node.start(self, slot: Int) -> Int {
  if slot == 0 { 0 } else { Int(@ends[slot - 1]) }
}

pub fn Node.key(self, slot: Int) -> [u8] {
  start = @start(slot)
  @cells[start + 1..start + 1 + @cells[start]]
}

pub fn Node.value(self, slot: Int) -> [u8] {
  start = @start(slot)
  @cells[start + 1 + @cells[start]..Int(@ends[slot])]
}

// Returns the first slot whose key isn't less than `key`, or the count if there's none.
pub fn Node.lower_bound(self, key: [u8]) -> Int {
  var low = 0, high: Int = @count()
  while low < high {
    middle = low + (high - low) / 2
    if @key(middle).less(key) { low = middle + 1 } else { high = middle }
  }

  low
}

pub fn Node.has_key_at(self, slot: Int, key: [u8]) -> Bool { slot < @count() and @key(slot) == key }

pub fn Node.insert(edit self, slot: Int, key: [u8], value: [u8]) {
  require key.size <= max_key_size, value.size <= max_value_size

  start = @start(slot)
  size = 1 + key.size + value.size
  following = @cells.size - start
  @cells.grow_by(size, 0)
  @cells.copy_items(start, start + size, following)
  @cells[start] = u8(key.size)
  @cells[start + 1..start + 1 + key.size].copy_from(key)
  @cells[start + 1 + key.size..start + size].copy_from(value)

  @ends.insert(slot, u16(start))
  for edit end in @ends[slot..] { end += u16(size) }
}

pub fn Node.remove(edit self, slot: Int) {
  start = @start(slot)
  size = @ends[slot] - u16(start)
  @cells.remove_range(start, start + size)
  @ends.remove(slot)
  for edit end in @ends[slot..] { end -= size }
}

// Moves the upper half of the bytes into a new node, and returns that.
pub fn Node.split(edit self) -> Node {
  var slot = 1
  while @start(slot) + offset_size * slot < @used_bytes() / 2 { slot += 1 }

  start = @ends[slot - 1]
  ends = @ends.split_off(slot).map(end => end - start)
  Node { height: @height, ends, cells: @cells.split_off(start) }
}

// Adds the cells of the next node along, whose keys are all greater.
pub fn Node.join(edit self, next: Node) {
  start = u16(@cells.size)
  for end in next.ends { @ends.push(start + end) }
  @cells.extend(next.cells)
}

// Appends the height, the count, the offsets and the cells.
pub fn Node.encode(self, edit out: List<u8>) {
  require not @is_overfull()

  out.push(@height)
  out.put_le16(u16(@count()))
  out.put_le16s(@ends, end => end)
  out.extend(@cells)
}

// Returns none unless the bytes begin with a node whose cells are all within its limits.
pub fn decode(bytes: [u8]) -> Node? {
  height = try bytes.first()
  cells_at = 3 + offset_size * Int(try bytes.le16(1))
  ends = (try bytes.slice(3, cells_at)).load_le16s(end => end)
  cells = try bytes.slice(cells_at, cells_at + (ends.last() else 0))

  var start = 0
  for end in ends {
    value_start = start + 1 + (try cells.get(start))
    if not 0 <= Int(end) - value_start <= max_value_size { return none }
    start = end
  }

  node = Node { height, ends, cells }
  if node.is_overfull() { none } else { node }
}
