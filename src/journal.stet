// The journal: a file with all the pages of one commit, which appears whole or not at all.
part proofs/journal

import file_changes
import file_details
import io
import ./damage { damaged }
import ./page_format { PageNumber, is_intact, page_size }
import ./permissions { Permissions }

pub const file_name = "journal"

// A journal is a count, and then that many records. Each is a page's number and the page.
pub const count_size = 4
pub const record_size = 4 + page_size

// Saves a journal whole and durably, in place of any that's there. Every commit rests on this.
//
// `io.Folder.save_with` won't do, since it keeps the permissions of a file that it replaces,
// however wide, and can't give a mode of 0.
pub fn save(folder: io.Folder, pages: Map<PageNumber, List<u8>>, allowed: Permissions) {
  // The file is synced before it gets its name, and nothing is added to it after that sync.
  claim before Disk.publish(_, _, _) { file_changes.Writer.sync returned _ }
  claim before file_changes.Writer.add(_, _) { not file_changes.Writer.sync called }

  // Success means that it got its name, and that the name was synced too.
  claim if succeeds { Disk.publish returned :done }
  claim if succeeds {
    after Disk.publish(_, _, _) returned _ { io.Folder.sync(path: "") returned _ }
  }

  // It keeps the mode that it began with.
  claim before file_details.set_metadata<io.File>(_, _, mode) { mode is none }

  draft = allowed.draft(folder, file_name)
  {
    file_changes.write_from(draft, 0, out => {
      encode(pages, piece => out.add(piece))
      out.sync()
    })

    match Disk.publish(draft.handle, even_if_canceled: false, stays_open: false) {
      :done => {}
      :failed(reason) => fail draft.error(reason)
      else => fail draft.error(:other)
    }
  } catch e {
    _ = Disk.unlink(draft.handle)
    fail e
  }

  folder.sync()
}

// Returns the journal's pages, or no pages if there's no journal.
pub fn read(folder: io.Folder) -> Map<PageNumber, List<u8>> {
  // A journal is only passed over if it's missing, and not if it can't be read.
  claim if succeeds {
    decode returned _ or io.Folder.read failed io.Error { reason: :missing, .. }
  }

  claim if succeeds {
    every decode(_) returned pages { identical(pages, result) }
  }

  journal = folder.read(file_name) catch io.Error { reason: :missing, .. } { return Map() }
  decode(journal)
}

fn encode<E>(pages: Map<PageNumber, List<u8>>, add: fn([u8]) fails E) {
  add(u32(pages.size).le_bytes())
  for number, page in pages {
    add(number.le_bytes())
    add(page)
  }
}

// These bytes are a journal of these pages, and the pages are whole.
spec fn is_journal_of(journal: [u8], pages: Map<PageNumber, List<u8>>) -> Bool {
  journal.size == count_size + pages.size * record_size
    and journal.load_le32(0) == pages.size
    and every i, entry in pages.entry_list() {
      at = count_size + i * record_size
      journal.load_le32(at) == entry.key and journal[at + 4..at + record_size] == entry.value
    }
}

spec fn are_whole(pages: Map<PageNumber, List<u8>>) -> Bool {
  every number, page in pages { page.size == page_size and is_intact(number, page) }
}

// A crash can't leave part of a journal, so one that doesn't add up has been damaged since.
fn decode(journal: [u8]) -> Map<PageNumber, List<u8>> {
  claim if succeeds { are_whole(result) }
  claim every saved: Map<PageNumber, List<u8>> {
    if are_whole(saved) and is_journal_of(journal, saved) {
      succeeds and result.entry_list() == saved.entry_list()
    }
  }

  var pages = Map<PageNumber, List<u8>>()
  count = journal.le32(0) else fail damaged("the journal has the wrong size")
  if journal.size != count_size + Int(count) * record_size {
    fail damaged("the journal has the wrong size")
  }

  for i in 0..Int(count) {
    invariant every saved: Map<PageNumber, List<u8>> {
      if are_whole(saved) and is_journal_of(journal, saved) {
        pages.entry_list() == saved.entry_list()[..i]
      }
    }

    record = journal[count_size + i * record_size..][..record_size]
    number = record.load_le32(0)
    if not is_intact(number, record[4..]) { fail damaged("the journal has a wrong checksum") }
    pages[number] = copy record[4..]
  }

  pages
}
