// A change is saved whole or not at all, after a kill, a power cut or a disk that fails.
import io
import server/scenarios { CommandResult, check_all_or_nothing, run_command }
import ../helpers { ample_file_size }
import ../main { with_program }
import ../page_format { page_size }
import ./setup {
  Change, dialog_query, leave_in_journal, long_buttons, read_pages, state_commands, with_site,
}

test "whatever fails, an edit is saved whole or not at all" with scenarios {
  set_time_limit(120s)
  change = each(Change.all)
  with_site(() => {
    expect run_command("edit db", input: long_buttons("search-form", 8)) == CommandResult {}
    check_all_or_nothing("edit db", input: change.edits, reads: state_commands)
  })
}

test "whatever fails, a retype is saved whole or not at all" with scenarios {
  set_time_limit(120s)
  to = each("menu", "dialog", "'unlabeled button'")
  with_site(() => {
    expect run_command("edit db", input: long_buttons("search-form", 8)) == CommandResult {}
    check_all_or_nothing("retype db form {to}", reads: state_commands)
  })
}

test "whatever fails, a store is made whole or not at all" with scenarios {
  with_program(() => { check_all_or_nothing("create db", reads: ["check db"]) })
}

// The long name fills more than 500 pages, so the ledger has sheets that are saved with the rest.
test "whatever fails, the ledger is saved with the pages that it lists" with scenarios {
  set_time_limit(120s)
  with_site(() => {
    expect run_command("edit db", input: "put {"x".repeat(1_500_000)} filler") == CommandResult {}
    expect read_pages().size > 501 * page_size
    check_all_or_nothing("edit db", input: Change.grow.edits, reads: ["check db", dialog_query])
  })
}

test "a retype that can't be copied into the pages is saved, with the journal before it"
    with scenarios {
  with_site(() => {
    leave_in_journal("db", "put late form")
    scenarios.main_host().edit_disk(disk => { disk.max_file_size = 7 * page_size })
    answer = run_command("retype db form menu")
    expect answer.exit_code == 0 and answer.stderr.contains("saved in the journal")

    scenarios.main_host().edit_disk(disk => { disk.max_file_size = ample_file_size })
    expect run_command("retype db menu panel") == CommandResult {}
    expect not io.exists("db/journal") and run_command("check db").exit_code == 0
    expect run_command("query db panel").stdout == "late\nlogin-form\nsearch-form\n"
  })
}
