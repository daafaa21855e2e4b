// A store whose pages were changed, cut short or put back never gives a wrong answer.
import random
import server/scenarios { CommandResult, run_command }
import ../main { with_program }
import ../page_format { page_size }
import ./setup {
  Change, dialog_query, failure, leave_in_journal, long_buttons, page_search, read_pages,
  state_commands, with_site,
}

// A read has to give the answer that it gave before the damage, or none at all.
fn expect_right_or_reported(command: Str, right: CommandResult) {
  answer = run_command(command)
  expect answer == right or (answer.exit_code == 4 and answer.stdout == "")
}

test "a damaged page is reported, or makes no difference to the answer" (position: u16, flip: u8)
    with scenarios {
  with_site(() => {
    expect run_command("edit db", input: long_buttons("search-form", 8)) == CommandResult {}
    var pages = read_pages()
    pages[Int(position) % pages.size] ^= max(flip, 1)
    scenarios.write_file("db/pages", pages)

    expect run_command("check db").exit_code == 4
    expect_right_or_reported(dialog_query, CommandResult { stdout: "close\n" })
    expect_right_or_reported(page_search, CommandResult { stdout: "home\n" })
  })
}

test "a retype reports a damaged page and writes nothing, or doesn't need that page"
    with scenarios {
  to = each("menu", "form")
  with_site(() => {
    expect run_command("edit db", input: long_buttons("search-form", 8)) == CommandResult {}
    (command, sound) = ("retype db 'unlabeled button' {to}", read_pages())
    expect run_command(command) == CommandResult {}
    right = run_command("groups db")

    for at in 100..sound.size by page_size {
      var pages = copy sound
      pages[at] ^= 1
      scenarios.write_file("db/pages", pages)
      answer = run_command(command)
      expect answer == CommandResult {} or (answer.exit_code == 4 and read_pages() == pages)
      expect run_command("check db").exit_code == 4
      expect_right_or_reported("groups db", right)
    }
  })
}

test "a store whose pages were emptied is damaged, and isn't made again" with scenarios {
  with_site(() => {
    scenarios.write_file("db/pages", "")
    expect run_command("check db") == failure(4, "the store is damaged: page 0 is missing")
    expect run_command("create db") == failure(1, "there's already a store in that folder")
  })
}

test "a store that has lost any part of its pages never passes for a new one" with scenarios {
  has_journal = each(false, true)
  with_site(() => {
    leave_in_journal("db", "put late form")
    if not has_journal { expect run_command("edit db") == CommandResult {} }
    (pages, right) = (read_pages(), run_command(dialog_query))

    // Without either file, nothing is left of the store.
    if has_journal and each(false, true) {
      scenarios.remove_file("db/pages")
    } else {
      scenarios.write_file(
        "db/pages",
        pages[..each(0, 1, page_size - 1, page_size, 2 * page_size, pages.size / 2)],
      )
    }

    expect run_command("check db").exit_code == 4
    expect_right_or_reported(dialog_query, right)
    damaged = scenarios.read_file_bytes("db/pages")
    expect run_command("create db") == failure(1, "there's already a store in that folder")
    expect scenarios.read_file_bytes("db/pages") == damaged
  })
}

fn buttons(count: Int, kind: Str) -> Text {
  List.filled_by(count, n => "put b{n} {kind}\n").join("")
}

test "an older copy of any page is reported, or makes no difference to the answer" with scenarios {
  set_time_limit(120s)
  with_program(() => {
    expect run_command("create db --depth 1") == CommandResult {}
    expect run_command("edit db", input: buttons(3000, "unlabeled button")) == CommandResult {}
    older = read_pages()
    expect run_command("edit db", input: buttons(1500, "button")) == CommandResult {}
    newer = read_pages()
    reads = ["query db button", "query db 'unlabeled button'", "find db --avoid button '*'"]
    answers = reads.map(command => run_command(command))
    expect answers.all(answer => answer.stdout.lines().size == 1500)

    var tried = 0
    for at in 0..older.size by page_size {
      if older[at..at + page_size] == newer[at..at + page_size] { continue }
      scenarios.write_file("db/pages", concat([
        newer[..at],
        older[at..at + page_size],
        newer[at + page_size..],
      ]))
      expect run_command("check db").exit_code == 4
      for i, command in reads { expect_right_or_reported(command, answers[i]) }
      tried += 1
    }

    expect tried > 30
  })
}

// With an older header, the store may pass for an older copy of itself, as NOTES.md says.
test "older copies of many pages never give a mix of two answers" (seed: u64) with scenarios {
  with_site(() => {
    var rng = random.new(seed)
    expect run_command("edit db", input: long_buttons("search-form", 8)) == CommandResult {}
    older = read_pages()
    older_answers = state_commands.map(command => run_command(command))
    expect run_command("edit db", input: Change.all[rng.below(4)].edits) == CommandResult {}
    var pages = read_pages()
    newer_answers = state_commands.map(command => run_command(command))

    percent = rng.below(101)
    for at in 0..older.size by page_size {
      if rng.below(100) < percent {
        pages[at..at + page_size].copy_from(older[at..at + page_size])
      }
    }

    scenarios.write_file("db/pages", pages)
    answers = if pages[..page_size] == older[..page_size] { older_answers } else { newer_answers }
    for i, command in state_commands { expect_right_or_reported(command, answers[i]) }
  })
}
