import system { FakeDisk }
import ./damage { Damaged }
import ./helpers { ample_file_size }
import ./journal { count_size, record_size }
import ./page_format { body_size }

with Fs, Disk, FileInfo, FileControl = FakeDisk.new()

// Fills each of these pages with one byte.
pub fn fill(numbers: [PageNumber], byte: u8) -> Committed {
  open("store", :write).commit(Map.of(numbers, number => (number, List.filled(body_size, byte))))
}

// Returns the byte that fills each page, up to the first page that's missing.
pub fn contents() -> List<u8> {
  file = open("store", :read)
  var bytes = List<u8>()
  loop {
    body = file.read(u32(bytes.size)) catch Damaged(e) {
      expect e.problem == "page {bytes.size} is missing"
      return bytes
    }

    expect body == List.filled(body_size, body[0])
    bytes.push(body[0])
  }
}

pub fn create_two_pages() {
  io.make_folders("store")
  expect fill([0, 1], 1) is :copied
}

// Commits a change that there's room to journal, but not to copy.
pub fn leave_a_journal() {
  create_two_pages()
  Fs.max_file_size = count_size + 2 * record_size
  expect fill([1, 2], 2) is :only_journaled(_)
  Fs.max_file_size = ample_file_size
}

test "a commit replaces and adds pages, and leaves no journal" {
  io.make_folders("store")
  expect open("store", :read).is_empty()
  expect fill([0, 1], 1) is :copied and fill([2, 1], 2) is :copied
  expect contents() == [1, 2, 2] and not Fs.files.has("store/journal")
}

test "a journal that was left is read, and the next commit finishes it" {
  leave_a_journal()
  expect contents() == [1, 2, 2]
  expect fill([0], 3) is :copied
  expect contents() == [3, 2, 2] and not Fs.files.has("store/journal")
}

test "a power cut leaves the old pages or the new ones, and the new ones after a success" {
  create_two_pages()
  Disk.power_loss_after = each(0..16)
  is_done = {
    _ = fill([1, 2], 2)
    true
  } catch _ {
    false
  }

  Disk.restart(each(0..10))
  expect contents() == [1, 2, 2] or (contents() == [1, 1] and not is_done)
}

test "a power cut during recovery loses nothing" {
  leave_a_journal()
  Disk.power_loss_after = each(0..16)
  _ = fill([0], 3) catch _ {}
  Disk.restart(each(0..10))
  expect contents() == [1, 2, 2] or contents() == [3, 2, 2]
}

test "pages that a failed sync lost are written again" {
  create_two_pages()
  Fs.failing_changes = [each(0..16)]
  _ = fill([1, 2], 2) catch _ {}
  Fs.failing_changes = []
  expect fill([0], 3) is :copied
  expected = contents()
  Disk.restart(0)
  expect contents() == expected
}

test "a page that's changed or out of place is reported" {
  create_two_pages()
  position = each(0, 4, page_size - 1)
  Fs.files["store/pages"][position] ^= 1
  expect open("store", :read).read(0) fails Damaged { problem: "page 0 has the wrong checksum" }

  Fs.files["store/pages"] = copy Fs.files["store/pages"][page_size..]
  expect open("store", :read).read(0) fails Damaged { problem: "page 0 has the wrong checksum" }
}
