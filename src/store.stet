// A store: creating it, opening it to read, and changing it by a batch of edits.
import io
import ./damage { damaged }
import ./graph { Element }
import ./groups
import ./page_file { Access, Committed }
import ./pager
import ./regroup { Changes }
import ./signature { Level }
import ./tables { Tables }
import ./tree { Tree }

pub type Store { pub tables: Tables, pub readonly depth: Level }

pub table OpenError | message: Str {
  no_store          | "there's no store in that folder"
  already_exists    | "there's already a store in that folder"
}

pub fn create(folder: Path, depth: Level) -> Committed {
  page_file.create(folder)
  file = page_file.open(folder, :write)
  if not file.is_empty() { fail OpenError.already_exists }

  var tables = Tables.new(Tree.new(pager.create(file)))
  tables.put_number(:depth, [], depth)
  tables.commit()
}

// Keeps writers out until the store is dropped.
pub fn open_to_read(folder: Path) -> Store { open(folder, :read) }

fn open(folder: Path, access: Access) -> Store {
  file = page_file.open(folder, access) catch io.Error { reason: :missing, .. } {
    fail OpenError.no_store
  }

  if file.is_empty() { fail OpenError.no_store }  // Its creation was cut short.

  var tables = Tables.new(Tree.new(pager.open(file)))
  depth = tables.number(:depth, []) else fail damaged("the depth is missing")
  Store { tables, depth: Level.of(depth) else fail damaged("the depth is too high") }
}

// The elements are named.
pub type Edit =
  | put(element: Text, kind: Text)  // adds an element of this type, or changes its type
  | remove(element: Text)
  | link(parent: Text, child: Text)
  | unlink(parent: Text, child: Text)

pub data UnknownElement { name: Text }

// Edits that are saved together by `commit`, or forgotten if the batch is dropped. Until then the
// groups lag behind the graph, which is why a batch can't be queried.
pub type Batch { store: Store, changes: Changes = Changes {} }

// Keeps everyone else out until the batch is committed or dropped.
pub fn begin(folder: Path) -> Batch { Batch { store: open(folder, :write) } }

pub fn Batch.apply(edit self, change: Edit) {
  match change {
    :put(name, kind) => {
      element = graph.find(edit @store.tables, name) else graph.add(edit @store.tables, name)
      @changes.types[element] = kind
    }
    :remove(name) => @remove(@element(name))
    :link(parent_name, child_name) => {
      (parent, child) = (@element(parent_name), @element(child_name))
      if graph.link(edit @store.tables, parent, child) { @changes.relinked.add(child) }
    }
    :unlink(parent_name, child_name) => {
      (parent, child) = (@element(parent_name), @element(child_name))
      if graph.unlink(edit @store.tables, parent, child) { @changes.relinked.add(child) }
    }
  }
}

pub fn Batch.commit(take self) -> Committed {
  // The graph is never saved without bringing the groups up to date first.
  claim before Tables.commit(_) { regroup.regroup returned _ }

  var tables = take @store.tables
  regroup.regroup(edit tables, @store.depth, @changes)
  tables.commit()
}

fn Batch.element(edit self, name: Str) -> Element {
  graph.find(edit @store.tables, name) else fail UnknownElement { name }
}

fn Batch.remove(edit self, element: Element) {
  edit tables = @store.tables
  @changes.relinked.extend(graph.children(edit tables, element))
  _ = @changes.relinked.swap_remove(element)
  _ = @changes.types.swap_remove(element)

  graph.remove(edit tables, element)
  for level in 0..=@store.depth {
    if groups.placement(edit tables, level, element) is some(group) {
      groups.leave(edit tables, level, group, [element])
    }
  }
}

pub data Listing { kind: Text, members: List<Text> }

// Returns the groups of a level, sorted by their members' names.
pub fn Store.list_groups(edit self, level: Level) -> List<Listing> {
  require level <= @depth

  var found = List<Listing>()
  for group in groups.all(edit @tables) {
    if groups.signature_of(edit @tables, group).level() == level {
      members = graph.sorted_names(edit @tables, groups.members(edit @tables, group))
      found.push(Listing { kind: groups.type_name(edit @tables, group), members })
    }
  }

  found.sorted_by(listing => listing.members[..])
}
