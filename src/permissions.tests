// Who may read the files that an edit writes. The tests `with page_file` open a store's files
// directly, and those `with scenarios` run the whole program. test/access_lists.py uses a real
// disk.
import server/scenarios { CommandResult }
import ./journal { count_size, record_size }
import ./page_file { create_two_pages, fill }
import ./page_format { page_size }
import ./scenes/setup { at_each_file_operation, leave_in_journal, read_pages, with_site }

test with_group_limited_to_others {
  0o640 => 0o600
  0o664 => 0o644
  0o666 => 0o666
  0o606 => 0o606
  0o462 => 0o422
}

fn journal_details() -> unix.Metadata {
  file_details.metadata("store/journal", follow: false) else panic("a journal was left")
}

test "a journal allows only what the pages did both when the turn came and at the commit"
    with page_file {
  create_two_pages()
  (first, second) = each((0o600, 0o644), (0o644, 0o600), (0o640, 0o604))
  file_details.chmod("store/pages", first)
  file = page_file.open("store", :write)
  file_details.chmod("store/pages", second)
  Fs.max_file_size = 2 * page_size
  expect file.commit(Map.of_pairs([(2, [])])) is :only_journaled(_)
  expect journal_details().mode == 0o600
}

test "a new journal doesn't take the pages' owners, and one that replaces another keeps its"
    with page_file {
  create_two_pages()
  file_details.chown("store/pages", 5, 6)
  Fs.max_file_size = count_size + 2 * record_size
  expect fill([2], 2) is :only_journaled(_)
  expect journal_details().user == Fs.user and journal_details().group == Fs.group

  file_details.chown("store/journal", 7, 8)
  expect fill([2], 3) is :only_journaled(_)
  expect journal_details().user == 7 and journal_details().group == 8
}

fn details(name: Str) -> unix.Metadata {
  file_details.metadata("db/{name}", follow: false) else panic("the file is there")
}

test "the journal of a private store is private" with scenarios {
  with_site(() => {
    file_details.chmod("db/pages", 0o600)
    leave_in_journal("db", "put secret form")
    expect details("journal").mode == 0o600
  })
}

// What an earlier command left: a journal may be beside the pages, or all there is of a new store.
type Leftover = nothing | journal | only_journal

test "at no moment has a file that an edit writes a permission that the store lacked" (
  mode: Mode,
  umask: Mode,
) with scenarios {
  set_time_limit(120s)
  (leftover, command) = (each(Leftover.all), each("edit db site.txt", "retype db form menu"))
  with_site(() => {
    pages = read_pages()
    scenarios.main_host().edit_disk(disk => { disk.ignores_modes = true })

    attempts = at_each_file_operation((edit pause) => {
      scenarios.main_host().edit_disk(disk => { disk.default_umask = 0o022 })
      io.remove_tree("db")
      io.make_folders("db")
      if leftover is not :nothing { io.save("db/journal", journal_of(pages)) }
      if leftover is not :only_journal { io.save("db/pages", pages) }
      file_details.chmod(if leftover is :only_journal { "db/journal" } else { "db/pages" }, mode)

      scenarios.main_host().edit_disk(disk => { disk.default_umask = umask })
      earlier = io.list_names("db").map(name => details(name))
      answer = pause.run(command, _ => expect_new_files_have(mode & ~umask & 0o666, earlier))
      expect answer == CommandResult {}
      expect_new_files_have(mode & ~umask & 0o666, earlier)
    })

    expect attempts > 10
  })
}

fn journal_of(pages: [u8]) -> List<u8> {
  count = pages.size / page_size
  var journal = concat([u32(count).le_bytes()])
  for n in 0..count {
    journal.append(concat([u32(n).le_bytes(), pages[n * page_size..][..page_size]]))
  }

  journal
}

fn expect_new_files_have(mode: Int, earlier: [unix.Metadata]) {
  for name in io.list_names("db") {
    file = details(name)
    expect earlier.any(other => other.is_same_file(file)) or file.mode == mode
  }
}
