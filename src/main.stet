// The command that drives the engine. README.md describes it.
import cli
import io
import system
import ./damage { Damaged }
import ./edit_lines
import ./find
import ./page_file { Committed }
import ./pattern { Search }
import ./query
import ./signature { Level }
import ./spelling
import ./store { Edit, OpenError }
import ./turns { Onlooker }
import ./verify
import ./pager

// Keeps a graph of elements, grouped by their surroundings, and answers path queries.
type Command =
  | create(store: cli.File, CreateOptions)  // make an empty store in a folder
  // apply the edits in a file or standard input, all or none
  | edit(store: cli.File, file: cli.File?)
  | retype(store: cli.File, old: Text, new: Text)  // give every element of type OLD the type NEW
  | query(store: cli.File, types: Types)  // list the elements at the end of a path of types
  // list the ends of the routes that match a pattern, whose steps are TYPE, TYPE|TYPE, * or ...
  | find(store: cli.File, steps: List<Text>, FindOptions)
  | groups(store: cli.File, GroupsOptions)  // list each group's type and members
  | check(store: cli.File)                  // verify the whole store, and count what it holds

data CreateOptions {
  depth: Level = 3,  // how many links up the grouping looks
}

data FindOptions {
  avoid: List<Text>,  // rule out routes that have an element of this type
  starts: Bool,       // list the routes' first elements instead
  routes: Bool,       // follow each name with a shortest route
}

data GroupsOptions {
  level: Level?,  // the level to list, if not the deepest
}

type Types = List<Text> where it.size > 0

Command is cli.Cli
CreateOptions is cli.Cli { depth as "--depth LINKS" }
FindOptions is cli.Cli { avoid as "--avoid TYPE" }
GroupsOptions is cli.Cli { level as "--level LINKS" }

fn Command.store(self) -> read cli.File {
  match self {
    :create(folder, _) | :edit(folder, _) | :retype(folder, _, _) | :query(folder, _) => folder
    :find(folder, _, _) | :groups(folder, _) | :check(folder) => folder
  }
}

// The store is as it was typed, which its Path may not be.
type WaitNotice { store: Text }

WaitNotice is Onlooker {
  fn note_long_wait(self) {
    _ = report(0, "waiting for another command to finish with {@store}")
  }
}

// A request that's wrong, and has changed nothing.
data Refused { message: Text }

// Nothing but a journaled commit changes a store's contents.
claim never uses files except [
  files.read,
  Disk.lock,
  io.Folder.lock,
  io.Folder.open_to_edit,
  io.Folder.open_to_write,
  io.make_folders,
  page_file.PageFile.commit,
]

// Only these two commit, and each claims that the groups it saves are exact.
claim never uses page_file.PageFile.commit except [store.create, store.Batch.commit]

// Pages are read against the ledger, except for the header, and to make an older store's ledger.
claim never uses page_file.PageFile.read except [
  pager.Pager.read_body,
  pager.Pager.ledger_pages,
  pager.Pager.commit,
  pager.open,
]

fn main() -> u8 {
  command = cli.read<Command>("surroundings") catch e { return cli.report(e) }
  {
    with Onlooker = WaitNotice { store: command.store().text() } { run(command) }
  } catch failure {
    return match failure {
      Refused(refused) => report(1, refused.message)
      store.UnknownType(unknown) => report(1, no_element_has(unknown.name))
      OpenError(reason) => report(1, reason.message)
      pattern.Problem(problem) => report(2, problem.message)
      spelling.TypeProblem(problem) => report(2, problem.message)
      io.Error(error) => report(3, "{error}")
      Damaged(damage) => report(4, "the store is damaged: {damage.problem}")
    }
  }

  0
}

fn run(command: Command) {
  claim if command is :query(_, _) | :find(_, _, _) | :groups(_, _) | :check(_) {
    page_file.PageFile.commit never called
  }

  match command {
    :create(folder, options) => warn_unless_copied(store.create(folder.path(), options.depth))
    :edit(folder, file) => edit_store(folder.path(), file?.path())
    :retype(folder, from, to) => retype(folder.path(), from, to)
    :query(folder, types) => print_lines(matches(folder.path(), types))
    :find(folder, steps, options) => print_found(folder.path(), steps, options)
    :groups(folder, options) => print_lines(group_lines(folder.path(), options.level))
    :check(folder) => print_lines(census_lines(folder.path()))
  }
}

// The input is read before the store is locked, and output is printed after it's unlocked. So a
// query can be piped into an edit of the same store, and a slow pipe holds nobody up.
fn edit_store(folder: Path, file: Path?) {
  // A batch is one commit, which isn't made if any line was refused.
  claim page_file.PageFile.commit.calls.size <= 1
  claim before page_file.PageFile.commit(_, _) {
    not edit_lines.parse failed _ and not store.Batch.apply failed _
  }

  claim if succeeds { page_file.PageFile.commit returned _ }

  edits = read_edits(file)
  var batch = store.begin(folder)
  for (line_number, change) in take edits {
    invariant batch.is_sound()

    batch.apply(change) catch store.UnknownElement(unknown) {
      fail Refused { message: "line {line_number}: no element is named {unknown.name}" }
    }
  }

  warn_unless_copied(batch.commit())
}

fn read_edits(file: Path?) -> List<(Int, Edit)> {
  var edits = List<(Int, Edit)>(), line_number = 0
  io.reader_or_stdin(file).each_line(line => {
    line_number += 1
    parsed = edit_lines.parse(line) catch problem {
      fail Refused { message: "line {line_number}: {problem.message}" }
    }

    if parsed is some(change) { edits.push((line_number, change)) }
  })

  edits
}

fn retype(folder: Path, from: Text, to: Text) {
  claim before page_file.open(_, _) { spelling.check_type(kind: to) returned _ }
  claim if succeeds { store.retype returned _ }

  spelling.check_type(to)
  if store.retype(folder, from, to) is some(committed) { warn_unless_copied(committed) }
}

fn matches(folder: Path, types: Types) -> List<Text> {
  var opened = store.open_to_read(folder)
  query.run(edit opened, types)
}

fn print_found(folder: Path, steps: [Text], options: FindOptions) {
  claim before page_file.open(_, _) { pattern.parse returned _ }

  search = Search {
    pattern: pattern.parse(steps),
    avoided: options.avoid,
    listed: if options.starts { :first } else { :last },
  }

  (unknown, found) = run_search(folder, search, options.routes)
  for kind in unknown { _ = report(0, "warning: {no_element_has(kind)}") }
  match found {
    :names(names) => print_lines(names)
    :routes(routed) => print_routes(routed)
  }
}

type Found = names(List<Text>) | routes(find.Routed)

fn run_search(folder: Path, search: Search, wants_routes: Bool) -> (List<Text>, Found) {
  var opened = store.open_to_read(folder)
  unknown = find.unknown_types(edit opened, search)
  if wants_routes { return (unknown, :routes(find.routes(edit opened, search))) }
  (unknown, :names(find.names(edit opened, search)))
}

fn print_routes(routed: find.Routed) {
  io.with_stdout(
    print => for at, name in routed.names {
      if routed.route(at) is some(route) { print("{name}\t{route.join(" ")}\n") }
    }
  )
}

fn group_lines(folder: Path, chosen: Level?) -> List<Text> {
  var opened = store.open_to_read(folder)
  level = chosen else opened.depth
  if level > opened.depth {
    fail Refused { message: "the store's deepest level is {opened.depth}" }
  }

  opened.list_groups(level).map(group => "{group.kind}\t{group.members.join(" ")}")
}

fn census_lines(folder: Path) -> List<Text> {
  var opened = store.open_to_read(folder)
  census = verify.run(edit opened)
  var lines: List<Text> = ["elements: {census.elements}", "links: {census.links}"]
  for level, count in census.groups { lines.push("groups at level {level}: {count}") }
  lines.push("pages: {census.pages.total} ({census.pages.free} free)")
  lines
}

fn no_element_has(kind: Str) -> Text { "no element has the type \"{kind}\"" }

fn warn_unless_copied(committed: Committed) {
  if committed is :only_journaled(error) {
    _ = report(0, "the change is saved in the journal, and the next edit will finish it: {error}")
  }
}

fn print_lines(lines: [Text]) {
  io.with_stdout(print => for line in lines { print("{line}\n") })
}

fn report(exit_code: u8, message: Str) -> u8 {
  io.report(exit_code, "surroundings: {system.unquoted_line(message)}")
}
