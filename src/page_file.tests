import file_details
import random
import system { FakeDisk }
import tasks
import unix
import ./damage { Damaged }

with Fs, Disk, FileInfo, FileControl = FakeDisk.new()

// Fills each of these pages with one byte.
fn fill(numbers: [PageNumber], byte: u8) -> Committed {
  open("store", :write).commit(Map.of(numbers, number => (number, List.filled(body_size, byte))))
}

// Returns the byte that fills each page, up to the first page that's missing.
fn contents() -> List<u8> {
  file = open("store", :read)
  var bytes = List<u8>()
  loop {
    body = file.read(u32(bytes.size)) catch Damaged(e) {
      expect e.problem == "page {bytes.size} is missing"
      return bytes
    }

    expect body == List.filled(body_size, body[0])
    bytes.push(body[0])
  }
}

fn create_two_pages() {
  io.make_folders("store")
  expect fill([0, 1], 1) is :copied
}

// Commits a change that there's room to journal, but not to copy.
fn leave_a_journal() {
  create_two_pages()
  Fs.max_file_size = count_size + 2 * record_size
  expect fill([1, 2], 2) is :only_journaled(_)
  Fs.max_file_size = 1 << 30
}

test "a commit replaces and adds pages, and leaves no journal" {
  io.make_folders("store")
  expect open("store", :read).is_empty()
  expect fill([0, 1], 1) is :copied and fill([2, 1], 2) is :copied
  expect contents() == [1, 2, 2] and not Fs.files.has("store/journal")
}

test "a journal that was left is read, and the next commit finishes it" {
  leave_a_journal()
  expect contents() == [1, 2, 2]
  expect fill([0], 3) is :copied
  expect contents() == [3, 2, 2] and not Fs.files.has("store/journal")
}

test "a power cut leaves the old pages or the new ones, and the new ones after a success" {
  create_two_pages()
  Disk.power_loss_after = each(0..16)
  is_done = {
    _ = fill([1, 2], 2)
    true
  } catch _ {
    false
  }

  Disk.restart(each(0..10))
  expect contents() == [1, 2, 2] or (contents() == [1, 1] and not is_done)
}

test "a power cut during recovery loses nothing" {
  leave_a_journal()
  Disk.power_loss_after = each(0..16)
  _ = fill([0], 3) catch _ {}
  Disk.restart(each(0..10))
  expect contents() == [1, 2, 2] or contents() == [3, 2, 2]
}

test "pages that a failed sync lost are written again" {
  create_two_pages()
  Fs.failing_changes = [each(0..16)]
  _ = fill([1, 2], 2) catch _ {}
  Fs.failing_changes = []
  expect fill([0], 3) is :copied
  expected = contents()
  Disk.restart(0)
  expect contents() == expected
}

test "a page that's changed or out of place is reported" {
  create_two_pages()
  position = each(0, 4, page_size - 1)
  Fs.files["store/pages"][position] ^= 1
  expect open("store", :read).read(0) fails Damaged { problem: "page 0 has the wrong checksum" }

  Fs.files["store/pages"] = copy Fs.files["store/pages"][page_size..]
  expect open("store", :read).read(0) fails Damaged { problem: "page 0 has the wrong checksum" }
}

test "a journal that's changed or cut short is reported" {
  leave_a_journal()
  position = each(0, count_size, count_size + 4, count_size + record_size, 2 * record_size)
  if each(true, false) {
    Fs.files["store/journal"][position] ^= 1
  } else {
    Fs.files["store/journal"].truncate(position)
  }

  expect open("store", :read) fails Damaged { .. }
}

data Visit { access: Access, waited: Duration, entered: MonotonicTime, left: MonotonicTime }

// Has the store open for a while.
fn visit(access: Access, stay: Duration) -> Visit {
  arrived = Clock.monotonic()
  file = open("store", access)
  entered = Clock.monotonic()
  _ = tasks.sleep(stay)
  left = Clock.monotonic()
  _ = take file
  Visit { access, waited: entered - arrived, entered, left }
}

test "a writer isn't kept out by two readers who take turns" {
  create_two_pages()
  _ = tasks.map([0s, 1s, 1.5s], delay => {
    _ = tasks.sleep(delay)
    if delay == 1.5s {
      expect visit(:write, 0s).waited < 2.5s
    } else {
      for _ in 0..30 { _ = visit(:read, 2s) }
    }
  })
}

test "how long anyone waits depends on the writers, and not on how many read" (seed: u64) {
  create_two_pages()
  var rng = random.new(seed)
  (writers, readers) = (rng.below(4), rng.below(6))
  plans = List.filled_by(writers + readers, _ => {
    (Duration.from_ms(rng.below(3000)), Duration.from_ms(500 + rng.below(500)))
  })

  visits = tasks
    .map_index(plans.size, i => {
      (delay, stay) = plans[i]
      _ = tasks.sleep(delay)
      if i < writers { [visit(:write, stay)] } else { List.filled_by(20, _ => visit(:read, stay)) }
    })
    .flat_map(own => own)

  for one in visits {
    // Each writer may take a second for the readers before it, and a second for itself.
    expect one.waited <= 2.2s * writers + 100ms
    if one.access is :write {
      expect visits.count(other => other.entered < one.left and one.entered < other.left) == 1
    }
  }
}

test "eight busy writers keep nobody waiting for more than a round of their turns" {
  create_two_pages()
  visits = tasks.map_index(9, i => {
    List.filled_by(10, _ => visit(if i < 8 { :write } else { :read }, 500ms))
  })

  expect visits.flat_map(own => own).map(one => one.waited).max() is some(longest)
    and longest < 8 * 550ms
}

// Each has a gap after the arrival before it, and a length of stay.
type Plans = List<(Access, u8, u8)> where it.size <= 12

test "a turn comes as soon as the earlier ones that it can't share with have ended" (plans: Plans) {
  create_two_pages()
  var arrivals = List<Duration>()
  for (_, gap, _) in plans { arrivals.push((arrivals.last() else 0s) + 501ms + 2ms * gap) }
  visits = tasks.map_index(plans.size, i => {
    (access, _, stay) = plans[i]
    _ = tasks.sleep(arrivals[i])
    visit(access, 20ms * stay)
  })

  for i, one in visits {
    var due = one.entered - one.waited
    for earlier in visits[..i] {
      if one.access is :write or earlier.access is :write { due = max(due, earlier.left) }
    }

    expect due <= one.entered <= due + 20ms
  }
}

fn journal_details() -> unix.Metadata {
  file_details.metadata("store/journal", follow: false) else panic("a journal was left")
}

test "a journal allows only what the pages did both when the turn came and at the commit" {
  create_two_pages()
  (first, second) = each((0o600, 0o644), (0o644, 0o600), (0o640, 0o604))
  file_details.chmod("store/pages", first)
  file = open("store", :write)
  file_details.chmod("store/pages", second)
  Fs.max_file_size = 2 * page_size
  expect file.commit(Map.of_pairs([(2, [])])) is :only_journaled(_)
  expect journal_details().mode == 0o600
}

test "a new journal doesn't take the pages' owners, and one that replaces another keeps its" {
  create_two_pages()
  file_details.chown("store/pages", 5, 6)
  Fs.max_file_size = count_size + 2 * record_size
  expect fill([2], 2) is :only_journaled(_)
  expect journal_details().user == Fs.user and journal_details().group == Fs.group

  file_details.chown("store/journal", 7, 8)
  expect fill([2], 3) is :only_journaled(_)
  expect journal_details().user == 7 and journal_details().group == 8
}

test "a journal that can't be saved leaves no file, and one that's read-only is replaced" {
  leave_a_journal()
  file_details.chmod("store/journal", 0o444)
  Fs.max_file_size = record_size
  expect fill([0], 3) fails io.Error { reason: :too_large, .. }
  expect io.list_names("store") == ["journal", "pages"]

  Fs.max_file_size = 1 << 30
  Fs.can_sync_folders = each(true, false)
  expect fill([0], 3) is :copied and contents() == [3, 2, 2]
}
