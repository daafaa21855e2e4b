// The checksum that each page was last written with. A page's own checksum shows that it's whole,
// but an older copy of it is whole too, and only the ledger can tell the two apart.
//
// The ledger is a tree of sheets, indexed by page number. An entry is a page's number and its
// checksum. Those in the lowest sheets are for the store's pages, and the others are for the pages
// that hold the sheets below. The top sheet is in the header, so that vouches for the whole file.
import ./damage { damaged }
import ./page_file { PageFile }
import ./page_format { PageNumber }

const entries_per_sheet = 500  // This leaves room in the header for its other fields.
const entry_size = 8
const sheet_size = entries_per_sheet * entry_size

const sheet_tag = 'L'

pub data Entry { page: PageNumber, checksum: u32 }

pub fn Entry.of(page: PageNumber, body: [u8]) -> Entry {
  Entry { page, checksum: page_format.checksum_of(page, body) }
}

// An unused entry is all zeros. It can't be mistaken for a used one, since page 0 is the header.
fn Entry.is_blank(self) -> Bool { @page == 0 }

type Sheet = List<u8> where it.size == sheet_size

fn blank_sheet() -> Sheet { List.filled(sheet_size, u8(0)) }

fn entry_at(sheet: Sheet, slot: Int) -> Entry {
  at = slot * entry_size
  Entry { page: sheet.load_le32(at), checksum: sheet.load_le32(at + 4) }
}

fn with_entry(take sheet: Sheet, slot: Int, entry: Entry) -> Sheet {
  sheet.store_le32(slot * entry_size, entry.page)
  sheet.store_le32(slot * entry_size + 4, entry.checksum)
  sheet
}

// How many levels of sheets lie below one. Three are enough for every page number.
type Height = u8 where it <= 3

// Returns the slot that leads to a page, in a sheet at this height.
fn slot_for(page: PageNumber, height: Height) -> Int {
  Int(page) / entries_per_sheet.pow(height) % entries_per_sheet
}

// The part of the ledger that the header holds.
pub data Top { height: Height = 0, sheet: Sheet = blank_sheet() }

pub type Ledger {
  pub readonly top: Top,
  sheets: Map<PageNumber, Sheet> = Map(),  // those that have been read or written, by their page
}

pub fn Ledger.new(take top: Top) -> Ledger { Ledger { top } }

// Returns a page's body, if it's the copy that was recorded last.
pub fn Ledger.read(edit self, file: PageFile, page: PageNumber) -> List<u8> {
  file.read(page, expected: @checksum_of(file, page))
}

fn Ledger.checksum_of(edit self, file: PageFile, page: PageNumber) -> u32 {
  var entry = entry_at(@top.sheet, slot_for(page, @top.height))
  for height in reverse 0..@top.height {
    if entry.is_blank() { break }
    @load(file, entry)
    entry = entry_at(@sheets[entry.page], slot_for(page, height))
  }

  if entry.is_blank() or entry.page != page { fail damaged("page {page} isn't in the ledger") }
  entry.checksum
}

fn Ledger.load(edit self, file: PageFile, entry: Entry) {
  if @sheets.has(entry.page) { return }
  body = file.read(entry.page, expected: entry.checksum)
  @sheets[entry.page] = body[1..1 + sheet_size]
}

// The pages that a commit writes, and how many the file has with them.
pub data Writes { bodies: Map<PageNumber, List<u8>>, page_count: u32 }

pub spec fn Writes.has_all_of(self, before: Writes) -> Bool {
  every page, _ in before.bodies { @bodies.has(page) }
}

// Records new checksums, and adds the sheets that change to `writes`. A new sheet goes in a new
// page at the end of the file, and stays there.
pub fn Ledger.record(edit self, file: PageFile, take entries: List<Entry>, edit writes: Writes) {
  claim writes.has_all_of(old writes)

  entries.sort_by_int(entry => entry.page)
  last = entries.last() else return
  while last.page >= entries_per_sheet.pow(@top.height + 1) {
    lowered = @write(Entry { page: 0, checksum: 0 }, @top.sheet, edit writes)
    @top = Top { height: @top.height + 1, sheet: with_entry(blank_sheet(), 0, lowered) }
  }

  @top.sheet = @updated(file, copy @top.sheet, @top.height, entries, edit writes)
}

// Returns a sheet with these entries in it or below it. They have to be in order.
fn Ledger.updated(
  edit self,
  file: PageFile,
  take sheet: Sheet,
  height: Height,
  entries: [Entry],
  edit writes: Writes,
) -> Sheet {
  claim writes.has_all_of(old writes)
  claim before PageFile.read(_, _, expected) { expected is not none }

  for run in entries.chunks_by(entry => slot_for(entry.page, height)) {
    slot = slot_for(run[0].page, height)
    entry = if height == 0 {
      run[0]
    } else {
      earlier = entry_at(sheet, slot)
      below = @updated(file, @sheet_at(file, earlier), height - 1, run, edit writes)
      @write(earlier, below, edit writes)
    }

    sheet = with_entry(sheet, slot, entry)
  }

  sheet
}

fn Ledger.sheet_at(edit self, file: PageFile, entry: Entry) -> Sheet {
  if entry.is_blank() { return blank_sheet() }
  @load(file, entry)
  @sheets[entry.page]
}

// Puts a sheet in the page that its earlier entry names, or else in a new one.
fn Ledger.write(edit self, earlier: Entry, take sheet: Sheet, edit writes: Writes) -> Entry {
  claim writes.has_all_of(old writes)

  var page = earlier.page
  if earlier.is_blank() {
    page = writes.page_count
    writes.page_count += 1
  }

  writes.bodies[page] = concat([[sheet_tag], sheet])
  @sheets[page] = sheet
  Entry.of(page, writes.bodies[page])
}

// Reads every sheet, and returns the pages that hold them.
pub fn Ledger.own_pages(edit self, file: PageFile) -> List<PageNumber> {
  var pages = List<PageNumber>(), level: List<Sheet> = [@top.sheet]
  for _ in 0..@top.height {
    entries = level
      .flat_map(sheet => List.filled_by(entries_per_sheet, slot => entry_at(sheet, slot)))
      .filter(entry => not entry.is_blank())
    pages.append(entries.map(entry => entry.page))
    level = entries.map(entry => @sheet_at(file, entry))
  }

  pages
}
