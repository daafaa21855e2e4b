// The store's tables, which all share one tree. A row's key is its table's code and a few numbers,
// so the rows that begin with the same numbers lie together, on as few pages as they need.
part proofs/tables

import ./damage { damaged }
import ./node { max_value_size }
import ./numbers { Number }
import ./page_file { Committed }
import ./rows { Row, Rows, Summary, row }
import ./tree { PageCounts, Tree }

// The codes are saved, so they must never change.
pub table Table    | code: u8 | key_size: Int {
  depth            | 0        | 0  // () -> the deepest level
  next_id          | 1        | 0  // () -> the first id that has never been used
  element_names    | 2        | 1  // (element) -> its name
  elements_by_hash | 3        | 2  // (hash of the name, element)
  children         | 4        | 2  // (parent, child)
  parents          | 5        | 2  // (child, parent)
  group_signatures | 6        | 1  // (group) -> its signature
  groups_by_hash   | 7        | 2  // (hash of the signature, group)
  group_sizes      | 8        | 1  // (group) -> how many members it has
  members          | 9        | 2  // (group, element)
  placements       | 10       | 2  // (level, element) -> its group
  group_links      | 11       | 3  // (parent group, the child's type, child group)
}

// The proofs stop here, since the tree is only tested. They keep track of the rows that it should
// hold, and their claims apply for as long as every read has agreed with those.
pub type Tables {
  tree: Tree,
  pub readonly rows: ProofOnly<Rows>,
  pub readonly reads_agree: ProofOnly<Bool> = proof_only(true),
}

// `saved` stands for the rows that the tree starts with. The claims are proved for any value of it.
pub fn Tables.new(take tree: Tree, saved: ProofOnly<Rows> = rows.no_rows()) -> Tables {
  Tables { tree, rows: saved }
}

pub fn Tables.commit(take self) -> Committed { @tree.commit() }

pub fn Tables.verify_pages(edit self) -> PageCounts { @tree.verify() }

// Tells the proofs what the rows now stand for. It does nothing when it runs.
pub fn Tables.note(edit self, summary: ProofOnly<Summary>) {
  claim identical(@rows, Rows { ..old @rows, summary })

  @rows = proof_only(Rows { ..@rows, summary })
}

// Returns an id that nothing has had before.
pub fn Tables.new_id(edit self) -> Number {
  claim if succeeds and @reads_agree {
    old @reads_agree
      and result == (old @rows).next_id()
      and @rows.next_id() == result + 1
      and identical(@rows, (old @rows).with_number(Row { table: :next_id }, @rows.next_id()))
  }

  id = @number(:next_id, []) else 0
  @put_number(:next_id, [], id + 1)
  id
}

fn encode_key(table: Table, key: [Number]) -> List<u8> {
  claim result == [table.code] + numbers.all_spelled(key)

  var bytes = List<u8>()
  bytes.reserve(1 + 8 * key.size)
  bytes.push(table.code)
  for number in key { numbers.put(edit bytes, number) }
  bytes
}

pub fn Tables.add(edit self, table: Table, key: [Number]) {
  proved require key.size == table.key_size
  claim if succeeds {
    identical(@rows, (old @rows).with_number(row(table, key), 0))
  }

  @tree.put(encode_key(table, key), [])
  @rows = proof_only(@rows.with_number(row(table, key), 0))
}

pub fn Tables.has(edit self, table: Table, key: [Number]) -> Bool {
  proved require key.size == table.key_size
  claim if succeeds and @reads_agree { old @reads_agree and result == @rows.has(row(table, key)) }

  is_there = @tree.get(encode_key(table, key)) is not none
  @reads_agree = proof_only(@reads_agree and is_there == @rows.has(row(table, key)))
  is_there
}

// Removes a row that has to be there.
pub fn Tables.remove(edit self, table: Table, key: [Number]) {
  proved require key.size == table.key_size
  claim if succeeds { identical(@rows, (old @rows).without(row(table, key))) }
  claim if succeeds and @reads_agree { old @reads_agree and (old @rows).has(row(table, key)) }

  @remove_key(table, key)
  @reads_agree = proof_only(@reads_agree and @rows.has(row(table, key)))
  @rows = proof_only(@rows.without(row(table, key)))
}

fn Tables.remove_key(edit self, table: Table, key: [Number]) {
  if not @tree.remove(encode_key(table, key)) { fail damaged("{table.name} lacks a row") }
}

// Returns the number that follows `prefix` in each row that begins with it, in order.
pub fn Tables.list(edit self, table: Table, prefix: [Number]) -> List<Number> {
  proved require prefix.size + 1 == table.key_size
  claim if succeeds and @reads_agree {
    old @reads_agree
      and every last: Number { result.has(last) == @rows.has(row(table, prefix + [last])) }
  }

  found = @numbers_after(table, prefix)
  @reads_agree = proof_only(
    @reads_agree
      and every last: Number { found.has(last) == @rows.has(row(table, prefix + [last])) }
  )
  found
}

fn Tables.numbers_after(edit self, table: Table, prefix: [Number]) -> List<Number> {
  start = encode_key(table, prefix)
  var found = List<Number>()
  @tree.scan(start, (key, _) => found.push(numbers.split_first(key[start.size..]).0))
  found
}

// Returns the two numbers that follow `prefix` in each row that begins with it, in order.
pub fn Tables.pairs(edit self, table: Table, prefix: [Number]) -> List<(Number, Number)> {
  proved require prefix.size + 2 == table.key_size
  claim if succeeds and @reads_agree { old @reads_agree and @rows.has_pairs(table, prefix, result) }

  start = encode_key(table, prefix)
  var found = List<(Number, Number)>()
  @tree.scan(start, (key, _) => found.push(first_two(key[start.size..])))
  @reads_agree = proof_only(@reads_agree and @rows.has_pairs(table, prefix, found))
  found
}

fn first_two(bytes: [u8]) -> (Number, Number) {
  (first, rest) = numbers.split_first(bytes)
  (first, numbers.split_first(rest).0)
}

pub fn Tables.row_count(edit self, table: Table) -> Int {
  var count = 0
  @tree.scan([table.code], (_, _) => { count += 1 })
  count
}

pub fn Tables.number(edit self, table: Table, key: [Number]) -> Number? {
  proved require key.size == table.key_size
  claim if succeeds and @reads_agree {
    old @reads_agree and result == @rows.number(row(table, key))
  }

  number = @tree.get(encode_key(table, key)).map(value => numbers.split_first(value).0)
  @reads_agree = proof_only(@reads_agree and number == @rows.number(row(table, key)))
  number
}

pub fn Tables.put_number(edit self, table: Table, key: [Number], number: Number) {
  proved require key.size == table.key_size
  claim if succeeds {
    identical(@rows, (old @rows).with_number(row(table, key), number))
  }

  @tree.put(encode_key(table, key), numbers.encode([number]))
  @rows = proof_only(@rows.with_number(row(table, key), number))
}

// Bytes of any length are kept in numbered pieces, a row for each. Only the last piece isn't full.
pub fn Tables.add_bytes(edit self, table: Table, id: Number, bytes: [u8]) {
  claim if succeeds { identical(@rows, (old @rows).with_text(table, id, bytes)) }

  for piece in 0..=bytes.size / max_value_size {
    @tree.put(
      encode_key(table, [id, piece]),
      bytes[piece * max_value_size..].first_items(max_value_size),
    )
  }

  @rows = proof_only(@rows.with_text(table, id, bytes))
}

pub fn Tables.bytes(edit self, table: Table, id: Number) -> List<u8> {
  claim if succeeds and @reads_agree { old @reads_agree and @rows.text(table, id) == result }

  var bytes = List<u8>()
  loop {
    piece = @tree.get(encode_key(table, [id, bytes.size / max_value_size]))
      else fail damaged("{table.name} lacks a row")
    bytes.extend(piece)
    if piece.size < max_value_size { break }
  }

  @reads_agree = proof_only(@reads_agree and @rows.text(table, id) == bytes)
  bytes
}

pub fn Tables.remove_bytes(edit self, table: Table, id: Number) {
  claim if succeeds { identical(@rows, (old @rows).without_text(table, id)) }

  for piece in @numbers_after(table, [id]) { @remove_key(table, [id, piece]) }
  @rows = proof_only(@rows.without_text(table, id))
}

// Returns the ids that have bytes in this table.
pub fn Tables.ids(edit self, table: Table) -> List<Number> {
  var ids = @numbers_after(table, [])
  ids.dedup()  // A long text has several rows.
  ids
}

// Returns the ids whose bytes begin with this one.
pub fn Tables.ids_beginning_with(edit self, table: Table, first: u8) -> List<Number> {
  claim if succeeds and @reads_agree {
    old @reads_agree and every id: Number { result.has(id) == @rows.begins_with(table, id, first) }
  }

  var ids = List<Number>()
  @tree.scan([table.code], (key, value) => {
    (id, piece) = first_two(key[1..])
    if piece == 0 and value.first() == first { ids.push(id) }
  })

  @reads_agree = proof_only(
    @reads_agree and every id: Number { ids.has(id) == @rows.begins_with(table, id, first) }
  )
  ids
}
