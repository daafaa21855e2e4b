// Stores that earlier builds saved still work.
import server/scenarios { CommandResult, run_command }
import ./setup { Change, dialog_query, page_search, state_commands, with_site }

// Earlier builds saved the site in these, with and without a ledger. Don't make them again.
const saved_stores = embed "../golden/"

test "a store that an earlier build saved can be read and edited" with scenarios {
  (_, pages) = saved_stores[each(0..saved_stores.size)]
  with_site(() => {
    fresh = state_commands.map(command => run_command(command))
    scenarios.write_file("db/pages", pages)
    expect state_commands.map(command => run_command(command)) == fresh
    expect run_command(page_search) == CommandResult { stdout: "home\n" }

    expect run_command("edit db", input: Change.rejoin.edits) == CommandResult {}
    expect run_command(dialog_query) == CommandResult { stdout: "close\ngo\n" }
    expect run_command("check db").exit_code == 0
  })
}

test "a store that an earlier build saved can be retyped" with scenarios {
  (_, pages) = saved_stores[each(0..saved_stores.size)]
  command = "retype db dialog {each("modal", "page")}"
  with_site(() => {
    expect run_command(command) == CommandResult {}
    fresh = state_commands.map(read => run_command(read))
    scenarios.write_file("db/pages", pages)
    expect run_command(command) == CommandResult {}
    expect state_commands.map(read => run_command(read)) == fresh
  })
}
