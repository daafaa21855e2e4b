import system { FakeDisk }
import ./helpers { new_tables }

with Fs, Disk, FileInfo, FileControl = FakeDisk.new()

const names = Dictionary { texts: :element_names, by_hash: :elements_by_hash }

test "texts with the same hash are told apart" {
  (first, second) = ("button66880", "button149587")
  expect hash(first) == hash(second)

  var tables = new_tables()
  names.add(edit tables, 1, first)
  expect names.find(edit tables, second) is none

  names.add(edit tables, 2, second)
  expect names.find(edit tables, first) == 1 and names.find(edit tables, second) == 2

  names.remove(edit tables, 1)
  expect names.find(edit tables, first) is none and names.find(edit tables, second) == 2
}

test "a long text is found, and listed once" {
  long = "x".repeat(5000)
  var tables = new_tables()
  names.add(edit tables, 1, long)
  expect names.find(edit tables, long) == 1 and names.ids(edit tables) == [1]
}
