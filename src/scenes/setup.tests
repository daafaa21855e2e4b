// The sites, commands and helpers that the tests of the whole program share.
import sim
import server/scenarios { CommandResult, run_command }
import ../helpers { ample_file_size }
import ../main { with_program }
import ../page_format { page_size }

const site = """
  # Two forms, of which one is in a dialog.
  put home page
  put login dialog
  put login-form form
  put search-form form
  put close unlabeled button
  put go unlabeled button
  link home login
  link home search-form
  link login login-form
  link login-form close
  link search-form go
  """

// Runs a test's commands beside the store `db`, which holds the site.
pub fn with_site(scene: fn()) {
  with_program(() => {
    scenarios.write_file("site.txt", site)
    expect run_command("create db --depth 2") == CommandResult {}
    expect run_command("edit db site.txt") == CommandResult {}
    scene()
  })
}

pub fn failure(exit_code: Int, message: Str) -> CommandResult {
  CommandResult { exit_code, stderr: "surroundings: {message}\n" }
}

pub const dialog_query = "query db dialog form 'unlabeled button'"
pub const page_search = "find db --starts page ... dialog ... 'unlabeled button'"

const wrapped_site = """
  put /shop page
  put /home page
  put /help page
  put promo dialog
  put login dialog
  put off hidden
  put wrap div
  put row div
  put signin form
  put search form
  put close unlabeled button
  put go unlabeled button
  put email unlabeled input
  put star *
  link /shop promo
  link /shop search
  link /home login
  link /home search
  link /help off
  link off login
  link promo signin
  link login wrap
  link wrap signin
  link signin row
  link signin email
  link row close
  link row wrap
  link search go
  link search star
  """

// Runs a test's commands beside a store that holds the site with wrappers, at each of some depths.
pub fn with_wrapped_site(scene: fn()) {
  depth = each(0, 1, 3)
  with_program(() => {
    expect run_command("create db --depth {depth}") == CommandResult {}
    expect run_command("edit db", input: wrapped_site) == CommandResult {}
    scene()
  })
}

pub fn warnings(types: [Text]) -> Text {
  types.map(kind => "surroundings: warning: no element has the type \"{kind}\"\n").join("")
}

pub fn read_pages() -> List<u8> {
  scenarios.read_file_bytes("db/pages") else panic("the store was made")
}

// Adds buttons to a form. Their long names spread the store over several pages.
pub fn long_buttons(form: Str, count: Int) -> Text {
  List
    .filled_by(count, n => {
      name = "{form}-{n}-{"x".repeat(600)}"
      "put {name} unlabeled button\nlink {form} {name}\n"
    })
    .join("")
}

pub const state_commands: List<Text> = [
  "check db",
  "groups db",
  "groups db --level 1",
  dialog_query,
]

// Edits that split groups, rejoin them, add pages and free pages.
pub table Change | edits: Text {
  split          | "unlink login login-form\nput nav menu\nlink nav search-form"
  rejoin         | "unlink home search-form\nlink login search-form"
  grow           | long_buttons("login-form", 8)
  shrink         | long_buttons("search-form", 8).lines().filter_map(removal).join("\n")
}

fn removal(line: Str) -> Text? { "remove {try line.strip_prefix("link search-form ")}" }

// Saves an edit that there's room to journal, but not to copy into the pages.
pub fn leave_in_journal(store: Str, edits: Str) {
  expect run_command("edit {store}", input: long_buttons("search-form", 30)) == CommandResult {}
  scenarios.main_host().edit_disk(disk => { disk.max_file_size = 7 * page_size })
  expect run_command("edit {store}", input: edits).stderr.contains("saved in the journal")
  scenarios.main_host().edit_disk(disk => { disk.max_file_size = ample_file_size })
}

// A place to stop a command: just before its file operation of this number.
pub type Pause { operation: Int, pub readonly was_reached: Bool = false }

// Runs a command, and calls `meanwhile` with its process during the pause, if it gets that far.
pub fn Pause.run(edit self, command: Str, meanwhile: concurrent fn(Int)) -> CommandResult {
  (answer, paused) =
    sim.pause_at_file_operation(@operation, 1m, () => run_command(command), meanwhile)
  @was_reached = paused is not none
  answer
}

// Calls `attempt` with one pause after another, until its command ends without reaching the pause.
// Returns the number of attempts.
pub fn at_each_file_operation(attempt: fn(edit Pause)) -> Int {
  var pause = Pause { operation: 1 }
  loop {
    attempt(edit pause)
    if not pause.was_reached { return pause.operation }
    pause = Pause { operation: pause.operation + 1 }
  }
}
