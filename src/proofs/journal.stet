// A proof that a journal is read back as the pages that were saved in it.
part of journal

pub fn journal_reads_back(pages: Map<PageNumber, List<u8>>) -> Bool {
  proved require are_whole(pages)
  claim succeeds and result

  var journal = List<u8>()
  encode(pages, piece => journal.extend(piece))
  prove is_journal_of(journal, pages)
  decode(journal) == pages
}
