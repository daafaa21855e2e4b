// The line of commands. The tests `with page_file` open a store's files directly, and those
// `with scenarios` run the whole program. test/sharing.py lines up real processes.
import file_details
import random
import sim
import tasks
import server/scenarios { CommandResult, HostProcess, run_command, start_command }
import ./page_file { Access, create_two_pages }
import ./scenes/setup { at_each_file_operation, failure, with_site }

data Visit { access: Access, waited: Duration, entered: MonotonicTime, left: MonotonicTime }

// Has the store open for a while.
fn visit(access: Access, stay: Duration) -> Visit {
  arrived = Clock.monotonic()
  file = page_file.open("store", access)
  entered = Clock.monotonic()
  _ = tasks.sleep(stay)
  left = Clock.monotonic()
  _ = take file
  Visit { access, waited: entered - arrived, entered, left }
}

test "a writer isn't kept out by two readers who take turns" with page_file {
  create_two_pages()
  _ = tasks.map([0s, 1s, 1.5s], delay => {
    _ = tasks.sleep(delay)
    if delay == 1.5s {
      expect visit(:write, 0s).waited < 2.5s
    } else {
      for _ in 0..30 { _ = visit(:read, 2s) }
    }
  })
}

test "how long anyone waits depends on the writers, and not on how many read" (seed: u64)
    with page_file {
  create_two_pages()
  var rng = random.new(seed)
  (writers, readers) = (rng.below(4), rng.below(6))
  plans = List.filled_by(writers + readers, _ => {
    (Duration.from_ms(rng.below(3000)), Duration.from_ms(500 + rng.below(500)))
  })

  visits = tasks
    .map_index(plans.size, i => {
      (delay, stay) = plans[i]
      _ = tasks.sleep(delay)
      if i < writers { [visit(:write, stay)] } else { List.filled_by(20, _ => visit(:read, stay)) }
    })
    .flat_map(own => own)

  for one in visits {
    // Each writer may take a second for the readers before it, and a second for itself.
    expect one.waited <= 2.2s * writers + 100ms
    if one.access is :write {
      expect visits.count(other => other.entered < one.left and one.entered < other.left) == 1
    }
  }
}

test "eight busy writers keep nobody waiting for more than a round of their turns" with page_file {
  create_two_pages()
  visits = tasks.map_index(9, i => {
    List.filled_by(10, _ => visit(if i < 8 { :write } else { :read }, 500ms))
  })

  expect visits.flat_map(own => own).map(one => one.waited).max() is some(longest)
    and longest < 8 * 550ms
}

// Each has a gap after the arrival before it, and a length of stay.
type Plans = List<(Access, u8, u8)> where it.size <= 12

test "a turn comes as soon as the earlier ones that it can't share with have ended" (plans: Plans)
    with page_file {
  create_two_pages()
  var arrivals = List<Duration>()
  for (_, gap, _) in plans { arrivals.push((arrivals.last() else 0s) + 501ms + 2ms * gap) }
  visits = tasks.map_index(plans.size, i => {
    (access, _, stay) = plans[i]
    _ = tasks.sleep(arrivals[i])
    visit(access, 20ms * stay)
  })

  for i, one in visits {
    var due = one.entered - one.waited
    for earlier in visits[..i] {
      if one.access is :write or earlier.access is :write { due = max(due, earlier.left) }
    }

    expect due <= one.entered <= due + 20ms
  }
}

// Holds the store `db`, as a long command does, until the result is dropped.
fn hold_store(access: Access) -> page_file.PageFile { page_file.open("db", access) }

fn result_of(process: HostProcess) -> CommandResult {
  exit_code = process.wait_for_exit(1m) else panic("the command never got its turn")
  CommandResult { exit_code, stdout: process.stdout(), stderr: process.stderr() }
}

fn waiting_line(store: Str) -> Text {
  "surroundings: waiting for another command to finish with {store}\n"
}

test "a query that waits for a long edit says so, and gives no advice" with scenarios {
  with_site(() => {
    load = hold_store(:write)
    query_process = start_command("query db dialog")
    scenarios.wait(11s)
    _ = take load
    expect result_of(query_process)
      == CommandResult { stdout: "login\n", stderr: waiting_line("db") }
  })
}

// Each of these is followed by a store.
table Waiter | verb: Str | operands: Str {
  create     | "create"  | ""
  edit       | "edit"    | "site.txt"
  retype     | "retype"  | "dialog dialog"
  query      | "query"   | "dialog"
  find       | "find"    | "page ... form"
  groups     | "groups"  | ""
  check      | "check"   | ""
}

type Seconds = Int where 0 <= it <= 15

test "a wait only adds one line, once it has lasted 10 s in all" (
  waiter: Waiter,
  behind_waiter: Seconds,
  behind_holder: Seconds,
  spelling: u8,
) with scenarios {
  typed = ["db", "db/", "./db", "db/./", "/here/./db"][spelling % 5]
  command = "{waiter.verb} {typed} {waiter.operands}"
  with_site(() => {
    expect run_command("edit db site.txt") == CommandResult {}
    alone = run_command(command)

    load = hold_store(:write)
    earlier = start_command("edit db site.txt")
    scenarios.wait(1s)
    process = start_command(command)
    scenarios.wait(1s * behind_waiter)
    earlier.signal(:kill)
    scenarios.wait(1s * behind_holder + 500ms)
    notice = if behind_waiter + behind_holder >= 10 { waiting_line(typed) } else { "" }
    expect process.stderr() == notice

    _ = take load
    expect result_of(process) == CommandResult { ..alone, stderr: notice + alone.stderr }
  })
}

// Starts a command, and gives it a second to join the line.
fn arrive(command: Str, input: Str = "") -> HostProcess {
  process = start_command(command, piped_input: input.bytes)
  scenarios.wait(1s)
  process
}

test "a later query doesn't pass a waiting edit" with scenarios {
  first = each("query db form", "edit db site.txt")
  change = each("edit db", "retype db dialog menu")
  with_site(() => {
    load = hold_store(:write)
    earlier = [arrive(first), arrive(change, "put login menu")]
    last = arrive("query db menu")
    _ = take load
    expect result_of(last) == CommandResult { stdout: "login\n" }
    expect earlier.all(process => result_of(process).exit_code == 0)
  })
}

type Request = put | retype | query | find

// Each comes with whether it's killed.
type Requests = List<(Request, Bool)> where it.size <= 8

// Each change gives `login` a type of its own, so it only has its effect in its own place.
test "commands take effect in the order that they came, whichever are killed as they wait" (
  requests: Requests,
) with scenarios {
  with_site(() => {
    load = hold_store(each(:read, :write))
    var killed: List<HostProcess> = [arrive("edit db", "remove login")]
    var waiting = List<(HostProcess, Text)>(), kind = "dialog"
    for n, (request, is_killed) in requests {
      (process, answer) = match request {
        :put => (arrive("edit db", "put login t{n}"), "")
        :retype => (arrive("retype db {kind} t{n}"), "")
        :query => (arrive("query db {kind}"), "login\n")
        :find => (arrive("find db --starts {kind} form"), "login\n")
      }

      if is_killed {
        killed.push(process)
      } else {
        waiting.push((process, answer))
        if request is :put | :retype { kind = "t{n}" }
      }
    }

    for process in reverse killed { process.signal(:kill) }
    _ = take load
    for (process, answer) in waiting {
      ended = result_of(process)
      expect ended.exit_code == 0 and ended.stdout == answer
    }

    expect run_command("query db {kind}") == CommandResult { stdout: "login\n" }
  })
}

test "a user who may only read the store keeps a place in line, and can't edit" with scenarios {
  with_site(() => {
    load = hold_store(:write)
    earlier = arrive("edit db", "put m1 menu")
    file_details.chmod("db/pages", 0o444)
    file_details.chmod("db", 0o555)
    reader = arrive("query db menu")
    expect run_command("edit db site.txt") == failure(3, "\"db/pages\": access is denied")

    file_details.chmod("db", 0o755)
    file_details.chmod("db/pages", 0o644)
    later = arrive("edit db", "put m2 menu")
    _ = take load
    expect result_of(reader) == CommandResult { stdout: "m1\n" }
    expect [earlier, later].all(process => result_of(process) == CommandResult {})

    file_details.chmod("db/pages", 0o444)
    file_details.chmod("db", 0o555)
    expect run_command("query db menu") == CommandResult { stdout: "m1\nm2\n" }
  })
}

test "an edit that's still reading its input holds nobody up" with scenarios {
  with_site(() => {
    process = start_command("edit db")
    process.type_text("put nav menu\n")
    scenarios.wait(20s)
    expect run_command("query db menu") == CommandResult {}
    process.close_input()
    expect result_of(process) == CommandResult {}
  })
}

test "an edit that's killed at any point holds nobody up" with scenarios {
  with_site(() => {
    attempts = at_each_file_operation((edit pause) => {
      _ = pause.run("edit db site.txt", process => sim.kill(process))
      expect result_of(start_command("retype db form form")) == CommandResult {}
    })

    expect attempts > 10
  })
}
