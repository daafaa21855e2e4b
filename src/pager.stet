// Keeps tree nodes in pages: a cache of those that were read, the changes that aren't committed
// yet, and a list of free pages to use again. Dropping a Pager forgets its changes.
import bytes { Bytes }
import io
import lru { Lru }
import ./damage { Damaged, damaged }
import ./ledger { Entry, Ledger, Top, Writes }
import ./node { Node }
import ./page_file { Committed, PageFile }
import ./page_format { PageNumber }

const cache_pages = 16_384  // 64 MiB

const header_page: PageNumber = 0
pub const root_page: PageNumber = 1

// The first byte of each page says what the rest holds. The ledger has a tag of its own.
const header_tag = 'H'
const node_tag = 'N'
const free_tag = 'F'  // the number of the next free page

// The header is never free, so its number ends the free list.
data Header {
  page_count: u32,
  first_free: PageNumber = header_page,
  ledger: Top? = none,  // A store from before there were ledgers gets one at its next commit.
  commit_count: Int = 0,
}

Header is Bytes { is_saved = true }

pub type Pager {
  file: PageFile,
  header: Header,
  ledger: Ledger?,
  cached: Lru<PageNumber, Node> = Lru.new(cache_pages, cache_pages),
  changed: Map<PageNumber, Node> = Map(),
  freed: Map<PageNumber, PageNumber> = Map(),  // each newly free page, and the next on the list
}

// Starts a new file, whose root is an empty leaf.
pub fn create(take file: PageFile) -> Pager {
  var pager = Pager {
    file,
    header: Header { page_count: root_page + 1 },
    ledger: Ledger.new(Top {}),
  }

  pager.changed[root_page] = Node.new(0)
  pager
}

pub fn open(take file: PageFile) -> Pager {
  claim before PageFile.read(_, number, _) { number == header_page }
  claim if succeeds { (result.ledger is none) == (result.header.ledger is none) }

  header = decode_header(file.read(header_page))

  // The file never shrinks, so this is an older copy of the header. It may be one with no ledger.
  if file.page_count() > header.page_count { fail damaged("the header is older than the file") }
  if file.read_superseded(header_page) is some(body)
      and decode_header(body).commit_count > header.commit_count {
    fail damaged("the journal is older than the pages")
  }

  Pager { file, ledger: header.ledger.map(top => Ledger.new(top)), header }
}

fn decode_header(body: [u8]) -> Header {
  var at = 0
  bytes.try_decode_at<Header>(untagged(header_page, body, header_tag), edit at)
    else fail damaged("the header can't be read")
}

pub fn Pager.page_count(self) -> Int { @header.page_count }

// Returns what `look` makes of a node.
pub fn Pager.read<T: Owned, E>(edit self, number: PageNumber, look: fn(Node) -> T fails E) -> T {
  if @changed.get(number) is some(node) { return look(node) }
  if @cached.lookup(number) is some(node) { return look(node) }

  node = @read_node(number)
  seen = look(node)
  _ = @cached.put(number, node, weight: 1)
  seen
}

pub fn Pager.copy_node(edit self, number: PageNumber) -> Node { @read(number, node => copy node) }

// Returns a node to change. The next commit saves it.
pub fn Pager.edit_node(edit self, number: PageNumber) -> edit Node fails Damaged | io.Error {
  if not @changed.has(number) {
    @changed[number] = @copy_node(number)
    @cached.remove(number)
  }

  @changed[number]
}

// Puts a node in a free page, or in a new one if none is free.
pub fn Pager.allocate(edit self, take node: Node) -> PageNumber {
  var number = @header.first_free
  if number == header_page {
    number = @header.page_count
    @header.page_count += 1
  } else {
    @header.first_free = @next_free(number)
    _ = @freed.swap_remove(number)
  }

  @changed[number] = node
  number
}

// Frees a page, and returns the node that it held.
pub fn Pager.release(edit self, number: PageNumber) -> Node {
  node = @changed.swap_remove(number) else @copy_node(number)
  @cached.remove(number)
  @freed[number] = @header.first_free
  @header.first_free = number
  node
}

fn Pager.next_free(edit self, number: PageNumber) -> PageNumber {
  @freed.get(number) else untagged(number, @read_body(number), free_tag).load_le32(0)
}

pub fn Pager.free_pages(edit self) -> List<PageNumber> {
  var pages = List<PageNumber>(), number = @header.first_free
  while number != header_page {
    if pages.size == @page_count() { fail damaged("the list of free pages has a cycle") }
    pages.push(number)
    number = @next_free(number)
  }

  pages
}

pub fn Pager.ledger_pages(edit self) -> List<PageNumber> {
  if edit @ledger is some(ledger) { ledger.own_pages(@file) } else { [] }
}

pub fn Pager.commit(take self) -> Committed {
  claim before PageFile.read(_, _, expected) { expected is not none or old @ledger is none }

  // The header, and every page that was changed or freed, is part of the commit.
  claim before PageFile.commit(_, bodies) {
    bodies.has(header_page) and every number: PageNumber {
      if (old @changed).has(number) or (old @freed).has(number) { bodies.has(number) }
    }
  }

  var writes = Writes { bodies: Map(), page_count: @header.page_count }
  for number, next in @freed {
    invariant every page, _ in @freed { _rest.has(page) or writes.bodies.has(page) }

    writes.bodies[number] = concat([[free_tag], next.le_bytes()])
  }

  spec (freed, changed) = (@freed, @changed.keys())
  spec var done = 0
  for number, node in take @changed {
    invariant (every page, _ in freed { writes.bodies.has(page) })
      and done <= changed.size
      and every page in changed[..done] { writes.bodies.has(page) }

    spec done += 1
    var body: List<u8> = [node_tag]
    node.encode(edit body)
    writes.bodies[number] = body
  }

  var entries = writes.bodies.map((number, body) => Entry.of(number, body))
  if @ledger is none {
    for number in root_page..writes.page_count {
      if not writes.bodies.has(number) { entries.push(Entry.of(number, @file.read(number))) }
    }
  }

  var ledger = take @ledger else Ledger.new(Top {})
  ledger.record(@file, entries, edit writes)
  header = Header {
    page_count: writes.page_count,
    first_free: @header.first_free,
    ledger: ledger.top,
    commit_count: @header.commit_count + 1,
  }

  writes.bodies[header_page] = concat([[header_tag], bytes.encode(header)])
  @file.commit(writes.bodies)
}

fn Pager.read_body(edit self, number: PageNumber) -> List<u8> {
  // If there's a ledger, no page or sheet is read without a checksum to compare with.
  claim before PageFile.read(_, _, expected) { expected is not none or old @ledger is none }

  if edit @ledger is some(ledger) { ledger.read(@file, number) } else { @file.read(number) }
}

fn Pager.read_node(edit self, number: PageNumber) -> Node {
  node.decode(untagged(number, @read_body(number), node_tag))
    else fail damaged("page {number} isn't a node")
}

fn untagged(number: PageNumber, body: [u8], tag: u8) -> [u8] {
  body.strip_prefix([tag]) else fail damaged("page {number} is of the wrong kind")
}
