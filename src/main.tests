// These tests run the real main on a simulated machine, for `create`, `edit`, `query`, `groups` and
// `check`. scenes/ has the other tests of the whole program, a file for each subject, except for
// those in turns.tests and permissions.tests.
import server/scenarios { CommandResult, run_command, start_command }
import ./scenes/setup { dialog_query, failure, with_site }

// Runs a test's commands on a simulated machine that has the program, and no files yet.
pub fn with_program(scene: fn()) { scenarios.run(main, autostart: false, scene) }

test "a query follows the edits" with scenarios {
  with_site(() => {
    expect run_command(dialog_query) == CommandResult { stdout: "close\n" }
    expect run_command("edit db", input: "link login search-form\r\n") == CommandResult {}
    expect run_command(dialog_query) == CommandResult { stdout: "close\ngo\n" }
    expect run_command("edit db", input: "put close button") == CommandResult {}
    expect run_command("query db page dialog form button") == CommandResult { stdout: "close\n" }
    expect run_command("query db form dialog") == CommandResult {}
  })
}

test "groups are listed for any level within the depth" with scenarios {
  with_site(() => {
    expect run_command("groups db --level 0").stdout
      == "unlabeled button\tclose go\npage\thome\ndialog\tlogin\nform\tlogin-form search-form\n"
    expect run_command("groups db --level 1").stdout.starts_with("unlabeled button\tclose go\n")
    expect run_command("groups db").stdout.starts_with("unlabeled button\tclose\n")
    expect run_command("groups db --level 3") == failure(1, "the store's deepest level is 2")
  })
}

test "check counts what the store holds" with scenarios {
  with_site(() => {
    expect run_command("check db").stdout.lines() == [
      "elements: 6",
      "links: 5",
      "groups at level 0: 4",
      "groups at level 1: 5",
      "groups at level 2: 6",
      "pages: 2 (0 free)",
    ]
  })
}

const edited_site = "# Two pages, each with a dialog.\r\nput /a page\r\nput /b page\r\n" + """
  put login dialog
  put promo dialog
  put signin form
  put search form
  put ok button
  put go link
  put old banner

  link /a login
  link /b promo
  link login signin
  link promo search
  link signin ok
  link search go
  link ok /a
  link old search
  link /b search
  unlink /b search
  remove old
  put go button

  """

test "a file with every kind of line is loaded at the default depth" with scenarios {
  with_program(() => {
    scenarios.write_file("site.txt", edited_site)
    expect run_command("create db") == CommandResult {}
    expect run_command("edit db site.txt") == CommandResult {}
    expect run_command("groups db --level 2") == CommandResult {
      stdout: "page\t/a\npage\t/b\nbutton\tgo ok\ndialog\tlogin\ndialog\tpromo\nform\tsearch signin\n",
    }

    expect run_command("query db button page dialog form button")
      == CommandResult { stdout: "ok\n" }

    // Neither of these changes what `check` counts.
    expect run_command("edit db", input: "remove go\nput ok icon\tbutton\n")
      == failure(1, "line 2: names and types can't have control characters")
    expect run_command("retype db button 'icon\tbutton'")
      == failure(2, "a type can't have control characters")
    expect run_command("check db") == CommandResult {
      stdout: "elements: 8\nlinks: 7\ngroups at level 0: 4\ngroups at level 1: 5\n"
        + "groups at level 2: 6\ngroups at level 3: 7\npages: 2 (0 free)\n",
    }

    scenarios.write_file("db/pages", "not a store\n")
    expect run_command("query db form") == failure(4, "the store is damaged: page 0 is missing")
  })
}

test "one bad line refuses the whole batch" with scenarios {
  with_site(() => {
    expect run_command("edit db", input: "remove close\n\nlink home nav\n")
      == failure(1, "line 3: no element is named nav")
    expect run_command("edit db", input: "remove close\nlink home\n")
      == failure(1, "line 2: {edit_lines.Problem.not_an_edit.message}")
    expect run_command(dialog_query) == CommandResult { stdout: "close\n" }
  })
}

test "a comment doesn't swallow the edits after it when lines end in CR alone" with scenarios {
  with_site(() => {
    expect run_command("edit db", input: "put nav menu\n# It's labeled now.\rput close button\r")
      == failure(1, "line 2: a line has to end in LF or CR LF")
    expect run_command("query db menu") == CommandResult {}
  })
}

type Line = an_edit | comment | blank

table LineEnd | text: Str | is_usual: Bool {
  lf          | "\n"      | true
  cr_lf       | "\r\n"    | true
  cr          | "\r"      | false
  lf_cr       | "\n\r"    | false
  cr_cr_lf    | "\r\r\n"  | false
}

test "however its lines end, a batch is saved whole or refused" (lines: List<(Line, LineEnd)>)
    with scenarios {
  var input = "", names = List<Text>()
  for n, (line, end) in lines {
    match line {
      :an_edit => {
        input.add("put m{n} menu")
        names.push("m{n}")
      }
      :comment => input.add("# put c{n} menu")
      :blank => {}
    }

    input.add(end.text)
  }

  with_site(() => {
    exit_code = run_command("edit db", input: input).exit_code
    saved = run_command("query db menu").stdout
    if exit_code == 0 {
      expect saved == names.sorted().map(name => "{name}\n").join("")
    } else {
      expect exit_code == 1 and saved == "" and lines.any(((_, end)) => not end.is_usual)
    }
  })
}

test "each kind of failure has its exit code" with scenarios {
  with_site(() => {
    expect run_command("create db") == failure(1, "there's already a store in that folder")
    expect run_command("query other form") == failure(1, "there's no store in that folder")
    expect run_command("edit other site.txt") == failure(1, "there's no store in that folder")
    expect run_command("create other --depth -1").exit_code == 2
    expect run_command("query db").exit_code == 2
    expect run_command("edit db x") == failure(3, "\"x\": no such file or folder")

    scenarios.write_file("db/pages", "not a store")
    expect run_command("query db form") == failure(4, "the store is damaged: page 0 is missing")
    expect run_command("find db form") == failure(4, "the store is damaged: page 0 is missing")
    expect run_command("retype db form menu")
      == failure(4, "the store is damaged: page 0 is missing")
  })
}

test "a reader that goes away ends the tool with 141" with scenarios {
  with_site(() => {
    process = start_command("query db form")
    process.close_output()
    expect process.wait_for_exit(1m) == 141
  })
}
