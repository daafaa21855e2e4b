import random
import system { FakeDisk }
import ./helpers { new_tables }
import ./pager

with Fs, Disk, FileInfo, FileControl = FakeDisk.new()

test "a list has just the rows of its table and prefix, in order" {
  var tables = new_tables()
  for key in [[1, 300], [1, 2], [256, 7], [0, 1], [1, 2]] {
    tables.add(:children, [key[0], key[1]])
  }

  tables.add(:parents, [1, 9])
  expect tables.list(:children, [1]) == [2, 300] and tables.row_count(:children) == 4

  tables.remove(:children, [1, 2])
  expect not tables.has(:children, [1, 2]) and tables.has(:children, [1, 300])
  expect tables.remove(:children, [1, 2]) fails damage.Damaged { problem: "children lacks a row" }
}

test "ids count up" {
  var tables = new_tables()
  expect tables.new_id() == 0 and tables.new_id() == 1
}

test "bytes of any length read back, and leave nothing behind" {
  size = each(0, 1, max_value_size - 1, max_value_size, max_value_size + 1, 300 * max_value_size)
  bytes = List.filled_by(size, i => u8(i % 251))
  var tables = new_tables()
  tables.add_bytes(:element_names, 5, bytes)
  expect tables.bytes(:element_names, 5) == bytes

  tables.remove_bytes(:element_names, 5)
  expect tables.row_count(:element_names) == 0
}

expect Set.of(Table.all.map(table => table.code)).size == Table.all.size

// The proofs of the groups and of queries rest on this: a read gives what was last written.
test "the tables agree with a Map of their rows, across commits" (seed: u64) {
  // These take from 0 to 7 bytes, and the bytes of some begin with those of others.
  ids: List<Number> = [0, 1, 255, 256, 257, 65_536, 1 << 32, (1 << 56) - 1]
  var rng = random.new(seed), tables = new_tables()
  var numbered = Map<(Table, List<Number>), Number>(), texts = Map<(Table, Number), List<u8>>()
  for step in 1..=600 {
    table = Table.all[rng.below(Table.all.size)]
    key = List.filled_by(table.key_size, _ => ids[rng.below(ids.size)])
    if table is :element_names | :group_signatures {
      if texts.swap_remove((table, key[0])) is some(text) {
        expect tables.bytes(table, key[0]) == text
        tables.remove_bytes(table, key[0])
      } else {
        size = rng.below(8) * max_value_size + [0, 1, max_value_size - 1][rng.below(3)]
        texts[(table, key[0])] = List.filled_by(size, i => u8.wrap(step + i))
        tables.add_bytes(table, key[0], texts[(table, key[0])])
      }

      expect tables.ids(table) == ids.filter(id => texts.has((table, id)))
      for first in [0, u8.wrap(step), u8.wrap(step + max_value_size)] {
        expect tables.ids_beginning_with(table, first)
          == ids.filter(id => texts.get((table, id))?.first() == first)
      }

      continue
    }

    expect tables.has(table, key) == numbered.has((table, key))
    expect tables.number(table, key) == numbered.get((table, key))
    if rng.below(3) == 0 and numbered.swap_remove((table, key)) is not none {
      tables.remove(table, key)
    } else {
      numbered[(table, key)] = ids[rng.below(ids.size)]
      tables.put_number(table, key, numbered[(table, key)])
    }

    if key.size > 0 {
      prefix = key[..key.size - 1]
      expect tables.list(table, prefix) == ids.filter(id => numbered.has((table, prefix + [id])))
    }

    if key.size > 1 {
      prefix = key[..key.size - 2]
      expect tables.pairs(table, prefix) == ids.flat_map(
        a => ids.filter(b => numbered.has((table, prefix + [a, b]))).map(b => (a, b))
      )
    }

    if step % 50 == 0 {
      expect tables.commit() is :copied
      tables = Tables.new(Tree.new(pager.open(page_file.open("store", :write))))
    }
  }
}
