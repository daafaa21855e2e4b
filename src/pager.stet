// Keeps tree nodes in pages: a cache of those that were read, the changes that aren't committed
// yet, and a list of free pages to use again. Dropping a Pager forgets its changes.
import bytes { Bytes }
import io
import lru { Lru }
import ./damage { Damaged, damaged }
import ./node { Node }
import ./page_file { Committed, PageFile, PageNumber }

const cache_pages = 16_384  // 64 MiB

const header_page: PageNumber = 0
pub const root_page: PageNumber = 1

// The first byte of each page says what the rest holds.
const header_tag = 'H'
const node_tag = 'N'
const free_tag = 'F'  // the number of the next free page

// The header is never free, so its number ends the free list.
data Header { page_count: u32, first_free: PageNumber = header_page }

Header is Bytes { is_saved = true }

pub type Pager {
  file: PageFile,
  header: Header,
  cached: Lru<PageNumber, Node> = Lru.new(cache_pages, cache_pages),
  changed: Map<PageNumber, Node> = Map(),
  freed: Map<PageNumber, PageNumber> = Map(),  // each newly free page, and the next on the list
}

// Starts a new file, whose root is an empty leaf.
pub fn create(take file: PageFile) -> Pager {
  var pager = Pager { file, header: Header { page_count: root_page + 1 } }
  pager.changed[root_page] = Node.new(0)
  pager
}

pub fn open(take file: PageFile) -> Pager {
  var at = 0
  header = bytes.try_decode_at<Header>(read_tagged(file, header_page, header_tag), edit at)
    else fail damaged("the header can't be read")
  Pager { file, header }
}

pub fn Pager.page_count(self) -> Int { @header.page_count }

// Returns what `look` makes of a node.
pub fn Pager.read<T: Owned, E>(edit self, number: PageNumber, look: fn(Node) -> T fails E) -> T {
  if @changed.get(number) is some(node) { return look(node) }
  if @cached.lookup(number) is some(node) { return look(node) }

  node = read_node(@file, number)
  seen = look(node)
  _ = @cached.put(number, node, weight: 1)
  seen
}

pub fn Pager.copy_node(edit self, number: PageNumber) -> Node { @read(number, node => copy node) }

// Returns a node to change. The next commit saves it.
pub fn Pager.edit_node(edit self, number: PageNumber) -> edit Node fails Damaged | io.Error {
  if not @changed.has(number) {
    @changed[number] = @copy_node(number)
    @cached.remove(number)
  }

  @changed[number]
}

// Puts a node in a free page, or in a new one if none is free.
pub fn Pager.allocate(edit self, take node: Node) -> PageNumber {
  var number = @header.first_free
  if number == header_page {
    number = @header.page_count
    @header.page_count += 1
  } else {
    @header.first_free = @next_free(number)
    _ = @freed.swap_remove(number)
  }

  @changed[number] = node
  number
}

// Frees a page, and returns the node that it held.
pub fn Pager.release(edit self, number: PageNumber) -> Node {
  node = @changed.swap_remove(number) else @copy_node(number)
  @cached.remove(number)
  @freed[number] = @header.first_free
  @header.first_free = number
  node
}

fn Pager.next_free(self, number: PageNumber) -> PageNumber {
  @freed.get(number) else read_tagged(@file, number, free_tag).load_le32(0)
}

pub fn Pager.free_pages(self) -> List<PageNumber> {
  var pages = List<PageNumber>(), number = @header.first_free
  while number != header_page {
    if pages.size == @page_count() { fail damaged("the list of free pages has a cycle") }
    pages.push(number)
    number = @next_free(number)
  }

  pages
}

pub fn Pager.commit(take self) -> Committed {
  var bodies = Map<PageNumber, List<u8>>()
  bodies[header_page] = concat([[header_tag], bytes.encode(@header)])
  for number, next in @freed { bodies[number] = concat([[free_tag], next.le_bytes()]) }
  for number, node in take @changed {
    var body: List<u8> = [node_tag]
    node.encode(edit body)
    bodies[number] = body
  }

  @file.commit(bodies)
}

fn read_tagged(file: PageFile, number: PageNumber, tag: u8) -> List<u8> {
  body = file.read(number)
  copy body.strip_prefix([tag]) else fail damaged("page {number} is of the wrong kind")
}

fn read_node(file: PageFile, number: PageNumber) -> Node {
  node.decode(read_tagged(file, number, node_tag)) else fail damaged("page {number} isn't a node")
}
