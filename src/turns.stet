// Commands take turns at a store in the order that they came.
//
// Each takes a numbered place, higher than any that's held, and waits for those with lower ones.
// It holds the place by a shared lock on the byte of the folder that has that number. A folder has
// no bytes, but they can be locked all the same. So the line needs no file and no permission to
// write, and the system frees the place of a command that's killed.
//
// The line only decides the order. What keeps commands apart is the lock on the whole folder, so
// two that join at the same moment can safely get the same place.
import io
import system

// Hears of a wait that's long enough for the user to wonder about it.
pub port Onlooker {
  note_long_wait()
}

type Nobody {}

Nobody is Onlooker {
  fn note_long_wait(self) {}
}

default Onlooker = Nobody {}

const long_wait = 10s

// Places start again from 0 whenever the line is empty.
const last_place = 1 << 48
type Place = Int where 0 <= it <= last_place

// Everyone holds their place in the first of these ranges, and a writer holds it in both.
table Line | first_byte: Int {
  everyone | 0
  writers  | last_place + 1
}

// Joins the line, and returns the folder's lock once the turn has come. A reader waits only for the
// writers before it. The place is held until `folder` is closed.
pub fn wait(folder: io.Folder, is_reader: Bool) -> io.Lock {
  started = Clock.monotonic()
  place = next_place(folder)
  if not is_reader { hold(folder, :writers, place) }
  hold(folder, :everyone, place)

  awaited: Line = if is_reader { :writers } else { :everyone }
  var is_noted = false
  loop {
    if not is_any_held(folder, awaited, 0, place) and try_lock(folder, is_reader) is some(lock) {
      return lock
    }

    waited = Clock.monotonic() - started
    if waited >= long_wait and not is_noted {
      Onlooker.note_long_wait()
      is_noted = true
    }

    _ = Timer.sleep(min(1ms + waited / 20, 10ms))
  }
}

// Returns a place above all those that are held throughout the search.
fn next_place(folder: io.Folder) -> Place {
  if not is_any_held(folder, :everyone, 0, last_place) { return 0 }

  var low: Place = 0, high: Place = last_place
  while low < high {
    middle = (low + high) / 2
    if is_any_held(folder, :everyone, middle, last_place) {
      low = middle + 1
    } else {
      high = middle
    }
  }

  high
}

fn hold(folder: io.Folder, line: Line, place: Place) {
  if Disk.lock(folder.handle, line.first_byte + place, 1, :shared) is :failed(reason) {
    fail folder.error("", reason)
  }
}

// Returns true if another command holds any of the places `start..end`.
fn is_any_held(folder: io.Folder, line: Line, start: Place, end: Place) -> Bool {
  if start >= end { return false }
  match Disk.is_locked(folder.handle, line.first_byte + start, end - start) {
    :locked => true
    :unlocked => false
    :failed(reason) => fail folder.error("", reason)
  }
}

// If std did the waiting, it would advise the user to end the command that has the lock.
fn try_lock(folder: io.Folder, is_shared: Bool) -> io.Lock? {
  some(folder.lock(wait: 0s, shared: is_shared)) catch io.Error { reason: :busy, .. } { none }
}
