import system { FakeDisk }
import ./damage { Damaged }
import ./helpers { ample_file_size }
import ./page_file { contents, fill, leave_a_journal }

with Fs, Disk, FileInfo, FileControl = FakeDisk.new()

test "a journal that's changed or cut short is reported" {
  leave_a_journal()
  position = each(0, count_size, count_size + 4, count_size + record_size, 2 * record_size)
  if each(true, false) {
    Fs.files["store/journal"][position] ^= 1
  } else {
    Fs.files["store/journal"].truncate(position)
  }

  expect page_file.open("store", :read) fails Damaged { .. }
}

test "a journal that can't be saved leaves no file, and one that's read-only is replaced" {
  leave_a_journal()
  file_details.chmod("store/journal", 0o444)
  Fs.max_file_size = record_size
  expect fill([0], 3) fails io.Error { reason: :too_large, .. }
  expect io.list_names("store") == ["journal", "pages"]

  Fs.max_file_size = ample_file_size
  Fs.can_sync_folders = each(true, false)
  expect fill([0], 3) is :copied and contents() == [3, 2, 2]
}
