// The store's tables, which all share one tree. A row's key is its table's code and a few numbers,
// so the rows that begin with the same numbers lie together, on as few pages as they need.
part proofs/tables

import ./damage { damaged }
import ./node { max_value_size }
import ./numbers { Number }
import ./page_file { Committed }
import ./tree { PageCounts, Tree }

// The codes are saved, so they must never change.
pub table Table    | code: u8 {
  depth            | 0   // () -> the deepest level
  next_id          | 1   // () -> the first id that has never been used
  element_names    | 2   // (element) -> its name
  elements_by_hash | 3   // (hash of the name, element)
  children         | 4   // (parent, child)
  parents          | 5   // (child, parent)
  group_signatures | 6   // (group) -> its signature
  groups_by_hash   | 7   // (hash of the signature, group)
  group_sizes      | 8   // (group) -> how many members it has
  members          | 9   // (group, element)
  placements       | 10  // (level, element) -> its group
  group_links      | 11  // (parent group, the child's type, child group)
}

pub type Tables { tree: Tree }

pub fn Tables.new(take tree: Tree) -> Tables { Tables { tree } }

pub fn Tables.commit(take self) -> Committed { @tree.commit() }

pub fn Tables.verify_pages(edit self) -> PageCounts { @tree.verify() }

// Returns an id that nothing has had before.
pub fn Tables.new_id(edit self) -> Number {
  id = @number(:next_id, []) else 0
  @put_number(:next_id, [], id + 1)
  id
}

fn encode_key(table: Table, key: [Number]) -> List<u8> {
  claim result == [table.code] + numbers.all_spelled(key)

  var bytes = List<u8>()
  bytes.reserve(1 + 8 * key.size)
  bytes.push(table.code)
  for number in key { numbers.put(edit bytes, number) }
  bytes
}

pub fn Tables.add(edit self, table: Table, key: [Number]) { @tree.put(encode_key(table, key), []) }

pub fn Tables.has(edit self, table: Table, key: [Number]) -> Bool {
  @tree.get(encode_key(table, key)) is not none
}

// Removes a row that has to be there.
pub fn Tables.remove(edit self, table: Table, key: [Number]) {
  if not @tree.remove(encode_key(table, key)) { fail damaged("{table.name} lacks a row") }
}

// Returns the number that follows `prefix` in each row that begins with it, in order.
pub fn Tables.list(edit self, table: Table, prefix: [Number]) -> List<Number> {
  start = encode_key(table, prefix)
  var found = List<Number>()
  @tree.scan(start, (key, _) => found.push(numbers.split_first(key[start.size..]).0))
  found
}

pub fn Tables.row_count(edit self, table: Table) -> Int {
  var count = 0
  @tree.scan([table.code], (_, _) => { count += 1 })
  count
}

pub fn Tables.number(edit self, table: Table, key: [Number]) -> Number? {
  value = try @tree.get(encode_key(table, key))
  numbers.split_first(value).0
}

pub fn Tables.put_number(edit self, table: Table, key: [Number], number: Number) {
  @tree.put(encode_key(table, key), numbers.encode([number]))
}

// Bytes of any length are kept in numbered pieces, a row for each. Only the last piece isn't full.
pub fn Tables.add_bytes(edit self, table: Table, id: Number, bytes: [u8]) {
  for piece in 0..=bytes.size / max_value_size {
    @tree.put(
      encode_key(table, [id, piece]),
      bytes[piece * max_value_size..].first_items(max_value_size),
    )
  }
}

pub fn Tables.bytes(edit self, table: Table, id: Number) -> List<u8> {
  var bytes = List<u8>()
  loop {
    piece = @tree.get(encode_key(table, [id, bytes.size / max_value_size]))
      else fail damaged("{table.name} lacks a row")
    bytes.extend(piece)
    if piece.size < max_value_size { return bytes }
  }
}

pub fn Tables.remove_bytes(edit self, table: Table, id: Number) {
  for piece in @list(table, [id]) { @remove(table, [id, piece]) }
}
