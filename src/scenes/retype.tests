// `retype`, from its command line to what the store then answers.
import io
import server/scenarios { CommandResult, run_command }
import ../main { with_program }
import ./setup { failure, read_pages, warnings, with_site, with_wrapped_site }

const misspelled_site = """
  put /home page
  put login dialog
  put signin form
  put search form
  put close unlabelled button
  put help unlabelled button
  put go unlabelled button
  put menu Unlabelled button
  link /home login
  link /home search
  link login signin
  link login help
  link signin close
  link signin menu
  link search go
  """

test "retype renames a type everywhere, and the old one is then unknown" with scenarios {
  with_program(() => {
    expect run_command("create db --depth 1") == CommandResult {}
    expect run_command("edit db", input: misspelled_site) == CommandResult {}
    expect run_command("retype db 'unlabelled button' 'unlabeled button'") == CommandResult {}
    expect run_command("groups db") == CommandResult {
      stdout: "page\t/home\nunlabeled button\tclose go\nunlabeled button\thelp\ndialog\tlogin\n"
        + "Unlabelled button\tmenu\nform\tsearch\nform\tsignin\n",
    }

    expect run_command("query db page dialog form 'unlabeled button'")
      == CommandResult { stdout: "close\n" }
    expect run_command("retype db 'unlabelled button' icon")
      == failure(1, "no element has the type \"unlabelled button\"")
    expect run_command("retype db form 'web form '")
      == failure(2, "a type can't begin or end with a space")
    expect run_command("find db form 'unlabeled button|unlabelled button'")
      == CommandResult { stdout: "close\ngo\n", stderr: warnings(["unlabelled button"]) }

    expect run_command("edit db", input: "put go unlabelled button") == CommandResult {}
    expect run_command("query db form 'unlabelled button'") == CommandResult { stdout: "go\n" }
  })
}

test "retype to a type that's in use makes the two one" with scenarios {
  with_wrapped_site(() => {
    expect run_command("retype db hidden page") == CommandResult {}
    expect run_command("retype db 'unlabeled button' 'unlabeled input'") == CommandResult {}
    expect run_command(
      "find db --avoid hidden --avoid 'unlabeled button' form ... 'unlabeled input'"
    )
      == CommandResult {
        stdout: "close\nemail\ngo\n",
        stderr: warnings(["hidden", "unlabeled button"]),
      }

    expect run_command("query db page page dialog") == CommandResult { stdout: "login\n" }
    expect run_command("check db").exit_code == 0
  })
}

test "retype takes its types as written" with scenarios {
  with_wrapped_site(() => {
    for kind in ["form|div", "...", "Form", "form ", `\*`, ""] {
      expect run_command("retype db '{kind}' x") == failure(1, "no element has the type \"{kind}\"")
    }

    var from = "*"
    for to in ["form|div", `a\b\`, "...", "-x", "# é  b"] {
      expect run_command("retype db -- '{from}' '{to}'") == CommandResult {}
      expect run_command("query db -- '{to}'") == CommandResult { stdout: "star\n" }
      from = to
    }
  })
}

test "a type that looks like a request for help goes after two dashes" with scenarios {
  with_program(() => {
    edits = "put login dialog\nput signin form\nput search form\nput close unlabeled\n"
      + "link login signin\nlink login close\n"
    expect run_command("create db --depth 1") == CommandResult {}
    expect run_command("edit db", input: edits) == CommandResult {}
    expect run_command("edit db", input: "put late form\nlink late nobody\n")
      == failure(1, "line 2: no element is named nobody")

    for flag in ["-h", "--help"] {
      help = run_command("retype db form {flag}")
      expect help.exit_code == 0 and help == run_command("retype --help")
    }

    expect run_command("retype db -- form --help") == CommandResult {}
    expect run_command("query db -- --help") == CommandResult { stdout: "search\nsignin\n" }
    expect run_command("retype db -- --help unlabeled") == CommandResult {}
    expect run_command("groups db")
      == CommandResult { stdout: "unlabeled\tclose signin\ndialog\tlogin\nunlabeled\tsearch\n" }
    expect run_command("find db --routes dialog ... unlabeled")
      == CommandResult { stdout: "close\tlogin close\nsignin\tlogin signin\n" }
  })
}

test "a wrong new type is refused before the store is opened" with scenarios {
  with_program(() => {
    expect run_command("retype db form ''") == failure(2, "a type can't be empty")
    expect run_command("retype db ' a' ' a'")
      == failure(2, "a type can't begin or end with a space")
    expect run_command("retype db form 'a\tb'")
      == failure(2, "a type can't have control characters")
    expect run_command("retype db form").exit_code == 2
    expect run_command("retype db form menu") == failure(1, "there's no store in that folder")
  })
}

test "a retype with nothing to do writes nothing" with scenarios {
  with_site(() => {
    before = read_pages()
    expect run_command("retype db form form") == CommandResult {}
    for to in ["menu", "form", "icon"] {
      expect run_command("retype db menu {to}") == failure(1, "no element has the type \"menu\"")
    }

    expect read_pages() == before and not io.exists("db/journal")
  })
}
