// `find`, from its command line to what it prints.
import server/scenarios { CommandResult, run_command }
import ../main { with_program }
import ./setup { failure, warnings, with_wrapped_site }

test "find looks through wrappers" with scenarios {
  with_wrapped_site(() => {
    expect run_command("find db dialog ... form ... 'unlabeled button|unlabeled input|buton'")
      == CommandResult { stdout: "close\nemail\n", stderr: warnings(["buton"]) }
    expect run_command("find db form ... dialog") == CommandResult {}
  })
}

test "find lists the pages that reach a match without an avoided type" with scenarios {
  with_wrapped_site(() => {
    steps = "page ... dialog ... 'unlabeled button'"
    expect run_command("find db --starts {steps}")
      == CommandResult { stdout: "/help\n/home\n/shop\n" }
    expect run_command("find db --avoid hidden --starts {steps}")
      == CommandResult { stdout: "/home\n/shop\n" }
    expect run_command("find db --avoid hidden {steps}") == CommandResult { stdout: "close\n" }
    for kind in ["page", "div", "'unlabeled button'"] {
      expect run_command("find db --avoid {kind} --avoid hidden {steps}") == CommandResult {}
    }
  })
}

test "find shows a shortest route for each match" with scenarios {
  with_wrapped_site(() => {
    expect run_command(`find db --routes page ... form ... 'unlabeled button|\*'`)
      == CommandResult {
        stdout: "close\t/shop promo signin row close\ngo\t/home search go\nstar\t/home search star\n",
      }

    expect run_command("find db --starts --routes page '*' ... 'unlabeled input'")
      == CommandResult {
        stdout: "/help\t/help off login wrap signin email\n/home\t/home login wrap signin email\n"
          + "/shop\t/shop promo signin email\n",
      }

    expect run_command("find db --routes form ... form")
      == CommandResult { stdout: "signin\tsignin row wrap signin\n" }
    expect run_command("find db --routes 'hidden|typo'")
      == CommandResult { stdout: "off\toff\n", stderr: warnings(["typo"]) }
  })
}

test "a star is only special as a whole step of find" with scenarios {
  with_wrapped_site(() => {
    expect run_command("find db form '*'") == CommandResult { stdout: "email\ngo\nrow\nstar\n" }
    for command in [`find db form '\*'`, "find db form '*|page'", "query db form '*'"] {
      expect run_command(command) == CommandResult { stdout: "star\n" }
    }

    expect run_command("find db --avoid '*' form '*'")
      == CommandResult { stdout: "email\ngo\nrow\n" }
  })
}

test "find names each unknown type once, even if nothing can match" with scenarios {
  with_wrapped_site(() => {
    expect run_command(`find db --avoid x --avoid 'div|\*' --avoid '' --avoid=-v x 'y|x' ... '\-z'`)
      == CommandResult { stderr: warnings(["x", "y", "-z", `div|\*`, "", "-v"]) }
    expect run_command("edit db", input: "remove off") == CommandResult {}
    expect run_command("find db --avoid hidden dialog")
      == CommandResult { stdout: "login\npromo\n", stderr: warnings(["hidden"]) }
  })
}

test "a wrong pattern is refused before the store is opened" with scenarios {
  with_program(() => {
    expect run_command("find db") == failure(2, "a pattern needs at least one step")
    expect run_command("find db form ''") == failure(2, "a step has an empty type")
    expect run_command(`find db 'form\'`) == failure(2, "a step ends in a lone backslash")
    expect run_command("find db ... form") == failure(2, "a pattern can't begin with ...")
    expect run_command("find db dialog ...") == failure(2, "a pattern can't end with ...")
    expect run_command("find db a ... ... b")
      == failure(2, "a pattern can't have ... twice in a row")
    expect run_command("find db form") == failure(1, "there's no store in that folder")
  })
}
