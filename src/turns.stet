// Waiting for a turn at a store.
import io

// Hears of a wait that's long enough for the user to wonder about it.
pub port Onlooker {
  note_long_wait()
}

type Nobody {}

Nobody is Onlooker {
  fn note_long_wait(self) {}
}

default Onlooker = Nobody {}

const long_wait = 10s

// Repeats an attempt for as long as it fails with `busy`. The attempt mustn't wait for a lock
// itself, since std would then advise the user to end the command that has it.
pub fn keep_trying(attempt: fn() -> io.Lock fails io.Error) -> io.Lock {
  started = Clock.monotonic()
  var is_noted = false
  loop {
    { return attempt() } catch io.Error { reason: :busy, .. } {}

    waited = Clock.monotonic() - started
    if waited >= long_wait and not is_noted {
      Onlooker.note_long_wait()
      is_noted = true
    }

    _ = Timer.sleep(min(1ms + waited / 20, 10ms))
  }
}
