// Commands that run at once, and a store that's replaced while a command runs. The order in which
// commands get their turns is tested in turns.tests.
import io
import server/scenarios { CommandResult, check_concurrent, run_command }
import ./setup {
  at_each_file_operation, dialog_query, leave_in_journal, page_search, state_commands, with_site,
}

table Concurrent | arguments: Str           | input: Str {
  unlink         | "edit db"                | "unlink login login-form\nlink home login-form"
  link           | "edit db"                | "link login search-form\nlink login login-form"
  remove         | "edit db"                | "remove login"
  rename         | "retype db dialog modal" | ""
  merge          | "retype db dialog form"  | ""
  query          | dialog_query             | ""
  find           | page_search              | ""
  create         | "create new"             | ""
}

test "two commands at once act as if one ran after the other" (
  first: Concurrent,
  second: Concurrent,
) with scenarios {
  with_site(
    () => check_concurrent(
      first.arguments,
      second.arguments,
      reads: state_commands,
      first_input: first.input,
      second_input: second.input,
    )
  )
}

test "a retype never brings back an element that's removed at the same time" with scenarios {
  to = each("modal", "form")
  with_site(() => {
    expect run_command("edit db", input: "put promo dialog") == CommandResult {}
    check_concurrent(
      "retype db dialog {to}",
      "edit db",
      reads: state_commands,
      second_input: "remove login",
    )
  })
}

// Keeps `db` as `moved`, and puts `spare` in its place, as a restore from a backup would.
fn replace_store() {
  io.rename("db", "moved")
  io.rename("spare", "db")
}

// Returns what a command did, and then what both stores hold.
fn outcome_with_spare(scene: fn() -> CommandResult) -> List<CommandResult> {
  for store in ["db", "spare"] {
    for folder in [store, "moved"] { io.remove_tree("./{folder}") }
    expect run_command("create {store}") == CommandResult {}
    expect run_command("edit {store} site.txt") == CommandResult {}
    leave_in_journal(store, "put only-in-{store} form")
  }

  [scene()] + ["db", "moved"].map(store => run_command("groups {store}"))
}

test "a command acts on just one store, whenever another takes its place" with scenarios {
  set_time_limit(120s)
  command =
    each("edit db late.txt", "retype db dialog form", "query db form", "find db --avoid menu form")
  with_site(() => {
    scenarios.write_file("late.txt", "put late form")
    on_first = outcome_with_spare(() => {
      answer = run_command(command)
      replace_store()
      answer
    })

    on_second = outcome_with_spare(() => {
      replace_store()
      run_command(command)
    })

    expect on_first != on_second and (on_first + on_second).all(answer => answer.exit_code == 0)

    attempts = at_each_file_operation((edit pause) => {
      outcome = outcome_with_spare(() => {
        answer = pause.run(command, _ => replace_store())
        if not pause.was_reached { replace_store() }
        answer
      })

      expect outcome == on_first or outcome == on_second
    })

    expect attempts > 5
  })
}
