import system { FakeDisk }
import ./helpers { new_tables }

with Fs, Disk, FileInfo, FileControl = FakeDisk.new()

test "a list has just the rows of its table and prefix, in order" {
  var tables = new_tables()
  for key in [[1, 300], [1, 2], [256, 7], [0, 1], [1, 2]] {
    tables.add(:children, [key[0], key[1]])
  }

  tables.add(:parents, [1, 9])
  expect tables.list(:children, [1]) == [2, 300] and tables.row_count(:children) == 4

  tables.remove(:children, [1, 2])
  expect not tables.has(:children, [1, 2]) and tables.has(:children, [1, 300])
  expect tables.remove(:children, [1, 2]) fails damage.Damaged { problem: "children lacks a row" }
}

test "ids count up" {
  var tables = new_tables()
  expect tables.new_id() == 0 and tables.new_id() == 1
}

test "bytes of any length read back, and leave nothing behind" {
  size = each(0, 1, max_value_size - 1, max_value_size, max_value_size + 1, 300 * max_value_size)
  bytes = List.filled_by(size, i => u8(i % 251))
  var tables = new_tables()
  tables.add_bytes(:element_names, 5, bytes)
  expect tables.bytes(:element_names, 5) == bytes

  tables.remove_bytes(:element_names, 5)
  expect tables.row_count(:element_names) == 0
}

expect Set.of(Table.all.map(table => table.code)).size == Table.all.size
