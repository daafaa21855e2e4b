import io
import random
import system { FakeDisk }
import ./damage { Damaged }
import ./page_format { page_size }

with Fs, Disk, FileInfo, FileControl = FakeDisk.new()

// A file that holds nothing but a ledger's sheets, so that the ledger can list any page numbers.
type Book { top: Top = Top {}, page_count: u32 = 1 }

fn new_book() -> Book {
  io.make_folders("store")
  expect page_file.open("store", :write).commit(Map.of_pairs([(u32(0), List<u8>())])) is :copied
  Book {}
}

fn Book.record(edit self, entries: List<Entry>) {
  file = page_file.open("store", :write)
  var ledger = Ledger.new(@top), writes = Writes { bodies: Map(), page_count: @page_count }
  ledger.record(file, entries, edit writes)
  expect file.commit(writes.bodies) is :copied
  self = Book { top: ledger.top, page_count: writes.page_count }
}

fn Book.checksum_of(self, page: PageNumber) -> u32 {
  var ledger = Ledger.new(@top)
  ledger.checksum_of(page_file.open("store", :read), page)
}

// These lie on each side of the limits of a sheet at every height.
const edge_pages: List<PageNumber> = [
  1, 2, 499, 500, 501, 1000, 249_999, 250_000, 250_001, 250_500, 124_999_999, 125_000_000,
  125_000_001, 4_294_967_295,
]

test "a ledger agrees with a Map as it grows to every height" (seed: u64) {
  var rng = random.new(seed), book = new_book(), model = Map<PageNumber, u32>()
  for _ in 0..5 {
    pages = edge_pages[..rng.below(edge_pages.size + 1)].filter(_ => rng.below(2) == 0)
    for page in pages { model[page] = u32(rng.below(1 << 32)) }
    book.record(pages.reversed().map(page => Entry { page, checksum: model[page] }))

    for page in edge_pages {
      if model.get(page) is some(checksum) {
        expect book.checksum_of(page) == checksum
      } else {
        expect book.checksum_of(page) fails Damaged(e) and e.problem.ends_with("in the ledger")
      }
    }

    var ledger = Ledger.new(book.top)
    expect ledger.own_pages(page_file.open("store", :read)).sorted()
      == List.filled_by(book.page_count - 1, i => u32(i + 1))
  }
}

test "an older copy of a sheet is reported, at any height" {
  var book = new_book()
  book.record([Entry { page: 125_000_000, checksum: 1 }])
  older = copy Fs.files["store/pages"]
  book.record([Entry { page: 125_000_000, checksum: 2 }])
  expect book.checksum_of(125_000_000) == 2

  // The first three sheets were the top, and lead to no entry.
  page = each(4..7)
  at = page * page_size
  Fs.files["store/pages"][at..at + page_size].copy_from(older[at..at + page_size])
  expect book.checksum_of(125_000_000) fails Damaged(e)
    and e.problem == "page {page} isn't the copy that was last written"
}
