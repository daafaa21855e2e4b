// A page as it's stored: a checksum, and then a body that's padded with zeros.
import crc

pub type PageNumber = u32

pub const page_size = 4096
pub const checksum_size = 4

// The room in a page after its checksum.
pub const body_size = page_size - checksum_size

// The checksum covers the number too, so that a page in the wrong place is noticed.
pub fn checksum(number: PageNumber, body: [u8]) -> u32 {
  crc.crc32c(crc.crc32c(0, number.le_bytes()), body)
}

// The page has this body, padded with zeros, and a checksum that passes.
pub spec fn is_sealed(number: PageNumber, body: [u8], page: List<u8>) -> Bool {
  page.size == page_size
    and body.size <= body_size
    and is_intact(number, page)
    and page[checksum_size..checksum_size + body.size] == body
    and every i in checksum_size + body.size..page_size { page[i] == 0 }
}

pub fn seal(number: PageNumber, body: [u8]) -> List<u8> {
  require body.size <= body_size
  claim is_sealed(number, body, result)

  var page = List.filled(page_size, u8(0))
  page[checksum_size..checksum_size + body.size].copy_from(body)
  page.store_le32(0, checksum(number, page[checksum_size..]))
  page
}

// Returns the checksum that a page will have once this body is committed to it.
pub fn checksum_of(number: PageNumber, body: [u8]) -> u32 { seal(number, body).load_le32(0) }

pub fn is_intact(number: PageNumber, page: [u8]) -> Bool {
  require page.size == page_size
  claim never panics

  page.load_le32(0) == checksum(number, page[checksum_size..])
}
