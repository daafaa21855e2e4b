// A store's folder, seen as numbered pages that change together or not at all.
//
// A commit first saves its pages as the file `journal`, which appears whole or not at all. That's
// the moment it takes effect. It then copies them into the file `pages`, and removes the journal.
// A journal that a crash left behind is read in place of the pages that it covers, and the next
// commit carries it along. So recovery has no steps of its own, and a reader never writes.
import file_details
import io
import ./damage { damaged }
import ./journal
import ./page_format { PageNumber, checksum, checksum_size, is_intact, is_sealed, page_size, seal }
import ./permissions { Permissions, is_within }
import ./turns

pub type Access = read | write

pub type PageFile {
  // It's kept open, since it holds the place in line, and its path may come to name another store.
  folder: io.Folder,
  lock: io.Lock,
  file: io.File?,                        // The first commit makes it, once its journal is saved.
  journaled: Map<PageNumber, List<u8>>,  // the pages of a commit that may not be in `file` yet
  allowed: Permissions,                  // the store's, when the turn came
}

// Waits for the writers that came earlier to close the store, and a writer for the readers too.
pub fn open(path: Path, access: Access) -> PageFile {
  // The journal isn't read until the store is locked, and a writer's lock isn't shared.
  claim before journal.read(_) { io.Folder.lock returned _ }
  claim if succeeds and access is :write { io.Folder.lock(shared: false) returned _ }
  claim if access is :read { io.Folder.open_to_write never called }

  // The pages may have been replaced during the wait. So the file that's kept was opened after it,
  // or found to be missing after it, and the one that was opened before it is never read or
  // written.
  claim if succeeds { io.Folder.lock returned _ }
  claim if succeeds {
    after io.Folder.lock(_, _, _) returned _ { was_opened(result.file) }
  }

  claim before io.Folder.lock(_, _, _) { not io.Folder.lock returned _ }
  claim never uses files except [
    Disk.is_locked,
    Disk.lock,
    FileInfo.get_attribute,
    file_details.metadata_of,
    io.Folder.lock,
    io.Folder.open,
    io.Folder.open_to_edit,
    io.Folder.open_to_read,
    io.Folder.open_to_write,
    io.Folder.read,
  ]

  claim before permissions.of_file(_, _) { io.Folder.lock returned _ }

  // Only a commit makes the file.
  claim before io.Folder.open_to_write(_, _, create, _, _) { not create }

  claim if succeeds {
    any journal.read(_) returned pages { identical(pages, result.journaled) }
  }

  folder = match access {
    :read => io.Folder.open_to_read(path)
    :write => io.Folder.open_to_edit(path)
  }

  // A command that may not open the pages fails at once, and holds nobody up.
  _ = open_pages(folder, access)

  lock = turns.wait(folder, access is :read)
  file = open_pages(folder, access)
  allowed = permissions.of_store(folder, file)
  journaled = journal.read(folder)
  PageFile { folder, lock, file, journaled, allowed }
}

// This is what came of an attempt to open the pages.
spec fn was_opened(pages: io.File?) -> Bool {
  if pages is some(file) {
    (any io.Folder.open(_, name) returned opened { name == "pages" and identical(opened, file) })
      or any io.Folder.open_to_write(_, name, _, _, _) returned opened {
        name == "pages" and identical(opened, file)
      }
  } else {
    io.Folder.open failed io.Error { reason: :missing, .. }
      or io.Folder.open_to_write failed io.Error { reason: :missing, .. }
  }
}

fn open_pages(folder: io.Folder, access: Access) -> io.File? {
  {
    match access {
      :read => some(folder.open("pages"))
      :write => some(folder.open_to_write("pages", create: false))
    }
  } catch io.Error { reason: :missing, .. } {
    none
  }
}

// Returns true if nothing has ever been committed.
pub fn PageFile.is_empty(self) -> Bool { @journaled.is_empty() and @file is none }

// Counts the pages in the file itself, which may not have all of the journal's yet.
pub fn PageFile.page_count(self) -> Int {
  if @file is some(file) { file.size().ceil_div(page_size) } else { 0 }
}

// Returns a page's body, padded with zeros. If a checksum is expected, the page has to have it.
pub fn PageFile.read(self, number: PageNumber, expected: u32? = none) -> List<u8> {
  claim if succeeds and expected is some(latest) { checksum(number, result) == latest }

  // The journal's copy of a page always wins.
  claim if succeeds and @journaled.get(number) is some(page) {
    page.size == page_size and result == page[checksum_size..]
  }

  page = if @journaled.get(number) is some(journaled) {
    copy journaled
  } else {
    @read_from_file(number) else fail damaged("page {number} is missing")
  }

  if not is_intact(number, page) { fail damaged("page {number} has the wrong checksum") }
  if expected is some(latest) and page.load_le32(0) != latest {
    fail damaged("page {number} isn't the copy that was last written")
  }

  copy page[checksum_size..]
}

// Returns the body that the journal stands in for, if the file has a whole one.
pub fn PageFile.read_superseded(self, number: PageNumber) -> List<u8>? {
  if not @journaled.has(number) { return none }
  page = try @read_from_file(number)
  if is_intact(number, page) { some(copy page[checksum_size..]) } else { none }
}

fn PageFile.read_from_file(self, number: PageNumber) -> List<u8>? {
  if @file is some(file) { file.read_exact(offset(number), page_size) } else { none }
}

// What became of a commit that has taken effect.
pub type Committed = copied | only_journaled(io.Error)

// Replaces or adds these pages. Pages that are added have to follow the last one without a gap.
// If it fails, the commit has either taken effect in full or not at all.
pub fn PageFile.commit(take self, take bodies: Map<PageNumber, List<u8>>) -> Committed {
  // Success means that the journal reached the disk, and no page is touched until it has.
  claim if succeeds { journal.save returned _ }
  claim before io.File.write_at(_, _, _) { journal.save returned _ }
  claim before cut_journaled_tail(_, _) { journal.save returned _ }
  claim never uses io.File.resize except [journal.save, cut_journaled_tail]

  // The file isn't made before then either, so one that's empty and has no journal is damaged.
  claim before io.Folder.open_to_write(_, _, _, _, _) { journal.save returned _ }

  // No file is made with a permission that the store lacked when the turn came.
  claim before Permissions.draft(given) { is_within(given.mode, old @allowed.mode) }
  claim before Permissions.create(given) { is_within(given.mode, old @allowed.mode) }
  claim never uses Disk.draft except [Permissions.draft]
  claim never uses io.Folder.open_to_write except [Permissions.create]

  // The journal holds the new pages and those of any journal that it replaces, and no others.
  claim before journal.save(_, saved, _) {
    every number: PageNumber {
      if (old bodies).get(number) is some(body) {
        saved.get(number) is some(page) and is_sealed(number, body, page)
      } else {
        saved.get(number) == (old @journaled).get(number)
      }
    }
  }

  // Nothing is written but the journal's pages, each in its place, and all of them before the sync.
  claim journal.save.calls.size <= 1
  claim before io.File.write_at(_, at, page) {
    any journal.save(_, saved, _) returned _ {
      any number, journaled in saved { at == Int(number) * page_size and page == journaled }
    }
  }

  claim before io.File.sync(_) {
    every journal.save(_, saved, _) returned _ {
      every number, page in saved { is_written(number, page) }
    }
  }

  // The journal is only removed once all that was written to the pages has been synced.
  claim before io.Folder.remove(_, _, _) { io.File.sync returned _ }
  claim before io.File.write_at(_, _, _) { not io.File.sync called }
  claim before io.File.resize(_, _) { not io.File.sync called }

  var pages = take @journaled
  is_recovering = not pages.is_empty()
  for number, body in take bodies { pages[number] = seal(number, body) }

  // The store may have been made more private during the turn.
  allowed = @allowed.common(permissions.of_store(@folder, @file))
  journal.save(@folder, pages, allowed)
  {
    file = take @file else allowed.create(@folder, "pages")
    if is_recovering { cut_journaled_tail(file, pages) }
    numbers = pages.keys().sorted()
    for at, number in numbers {
      invariant every i in 0..at {
        pages.has(numbers[i]) and is_written(numbers[i], pages[numbers[i]])
      }

      file.write_at(offset(number), pages[number])
    }

    file.sync()

    // If a power cut brings this journal back, it only repeats what the pages hold.
    @folder.remove(journal.file_name, durable: false)
  } catch e {
    return :only_journaled(e)
  }

  :copied
}

spec fn is_written(number: PageNumber, page: [u8]) -> Bool {
  any io.File.write_at(_, at, written) returned _ {
    at == Int(number) * page_size and written == page
  }
}

// Blocks that were added to a file before a failed sync may never reach the disk, even if they're
// written again. So this cuts off the end of the file, as far as the journal can put it back.
fn cut_journaled_tail(file: io.File, pages: Map<PageNumber, List<u8>>) {
  claim before io.File.resize(_, end) {
    any io.File.size(_) returned size {
      every number: PageNumber {
        if end < (Int(number) + 1) * page_size and Int(number) * page_size < size {
          pages.has(number)
        }
      }
    }
  }

  var kept = u32(file.size().ceil_div(page_size))
  while kept > 0 and pages.has(kept - 1) { kept -= 1 }
  file.resize(offset(kept))
}

fn offset(number: PageNumber) -> Int { Int(number) * page_size }
