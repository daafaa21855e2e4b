// A store: creating it, opening it to read, changing it by a batch of edits or a `retype`, and
// listing its groups.
import io
import ./damage { damaged }
import ./graph { Element }
import ./groups
import ./page_file { Access, Committed }
import ./pager
import ./regroup { Changes }
import ./rows { Rows, no_rows }
import ./rules { is_exact, is_retyped }
import ./signature { Level }
import ./tables { Tables }
import ./tree { Tree }

pub type Store { pub tables: Tables, pub readonly depth: Level }

pub table OpenError | message: Str {
  no_store          | "there's no store in that folder"
  already_exists    | "there's already a store in that folder"
}

pub fn create(folder: Path, depth: Level) -> Committed {
  claim before Tables.commit(tables) {
    tables.rows.depth() == depth and is_exact(tables.rows, depth)
  }

  io.make_folders(folder)
  file = page_file.open(folder, :write)
  if not file.is_empty() { fail OpenError.already_exists }

  var tables = Tables.new(Tree.new(pager.create(file)))
  tables.put_number(:depth, [], depth)
  tables.commit()
}

// Keeps writers out until the store is dropped.
pub fn open_to_read(folder: Path) -> Store { open(folder, :read, no_rows()) }

fn open(folder: Path, access: Access, saved: ProofOnly<Rows>) -> Store {
  claim if succeeds and result.tables.reads_agree {
    identical(result.tables.rows, saved) and saved.depth() == result.depth
  }

  file = page_file.open(folder, access) catch io.Error { reason: :missing, .. } {
    fail OpenError.no_store
  }

  if file.is_empty() { fail OpenError.no_store }

  var tables = Tables.new(Tree.new(pager.open(file)), saved)
  depth = tables.number(:depth, []) else fail damaged("the depth is missing")
  Store { tables, depth: Level.of(depth) else fail damaged("the depth is too high") }
}

// The elements are named.
pub type Edit =
  | put(element: Text, kind: Text)  // adds an element of this type, or changes its type
  | remove(element: Text)
  | link(parent: Text, child: Text)
  | unlink(parent: Text, child: Text)

pub data UnknownElement { name: Text }

// Edits that are saved together by `commit`, or forgotten if the batch is dropped. Until then the
// groups lag behind the graph, which is why a batch can't be queried.
pub type Batch { store: Store, changes: Changes = Changes {} }

// Its changes name every element whose groups may be wrong.
pub spec fn Batch.is_sound(self) -> Bool {
  rows = @store.tables.rows
  not @store.tables.reads_agree
    or (rows.depth() == @store.depth and @changes.are_all(rows, @store.depth))
}

// Keeps everyone else out until the batch is committed or dropped. `saved` is only for the proofs,
// and stands for the rows that the last commit left.
pub fn begin(folder: Path, saved: ProofOnly<Rows> = no_rows()) -> Batch {
  proved require every depth: Level {
    if saved.depth() == depth { is_exact(saved, depth) }
  }

  claim if succeeds { result.is_sound() }

  Batch { store: open(folder, :write, saved) }
}

spec fn Batch.type_of(self, element: Element) -> Text? {
  @changes.type_of(@store.tables.rows, element)
}

// An edit changes the names, types and links that it's about, and no others.
spec fn Batch.has_applied(self, before: Batch, change: Edit) -> Bool {
  (rows, earlier) = (@store.tables.rows, before.store.tables.rows)
  has_right_elements = every element: Element {
    match change {
      :put(name, kind) if rows.name(element) == name.bytes => @type_of(element) == kind
        and (earlier.name(element) is none or earlier.name(element) == name.bytes)
      :remove(name) if earlier.name(element) == name.bytes => not rows.has_element(element)
      else =>
        rows.name(element) == earlier.name(element) and @type_of(element) == before.type_of(element)
    }
  }

  has_right_links = every a: Element {
    every b: Element {
      (had, from, to) = (earlier.has_link(a, b), earlier.name(a), earlier.name(b))
      rows.has_link(a, b) == match change {
        :put(_, _) => had
        :remove(name) => had and from != name.bytes and to != name.bytes
        :link(parent, child) => had or (from == parent.bytes and to == child.bytes)
        :unlink(parent, child) => had and not (from == parent.bytes and to == child.bytes)
      }
    }
  }

  has_right_elements
    and has_right_links
    and if change is :put(name, _) {
      any element: Element { rows.name(element) == name.bytes }
    }
}

spec fn Batch.is_after(self, before: Batch, change: Edit) -> Bool {
  @is_sound() and if @store.tables.reads_agree { @has_applied(before, change) }
}

pub fn Batch.apply(edit self, change: Edit) {
  proved require @is_sound()
  claim if succeeds { @is_after(old self, change) }

  match change {
    :put(name, kind) => @put(name, kind)
    :remove(name) => @remove(name)
    :link(parent, child) => @set_link(parent, child, is_there: true)
    :unlink(parent, child) => @set_link(parent, child, is_there: false)
  }

  // A removal changes the groups too, so it has a proof of its own.
  proof if change is not :remove(_) and @store.tables.reads_agree {
    regroup.edits_are_noted(
      @store.tables.rows,
      old @store.tables.rows,
      @store.depth,
      @changes,
      old @changes,
    )
  }
}

pub fn Batch.commit(take self) -> Committed {
  proved require @is_sound()

  // The graph is never saved without bringing the groups up to date first.
  claim before Tables.commit(_) { regroup.regroup returned _ }

  // What's saved is the edited graph, with exactly the groups that it implies.
  claim before Tables.commit(saved) {
    if saved.reads_agree {
      is_exact(saved.rows, old @store.depth)
        and regroup.has_new_types(saved.rows, old @store.tables.rows, old @changes)
    }
  }

  var tables = take @store.tables
  regroup.regroup(edit tables, @store.depth, @changes)
  tables.commit()
}

fn Batch.element(edit self, name: Str) -> Element {
  proved require @is_sound()
  claim if succeeds and @store.tables.reads_agree {
    old @store.tables.reads_agree and every element: Element {
      (element == result) == (@store.tables.rows.name(element) == name.bytes)
    }
  }

  graph.find(edit @store.tables, name) else fail UnknownElement { name }
}

fn Batch.put(edit self, name: Text, kind: Text) {
  proved require @is_sound()

  element = graph.find(edit @store.tables, name) else graph.add(edit @store.tables, name)
  @changes.types[element] = kind
}

// Makes a link be there or not.
fn Batch.set_link(edit self, parent_name: Text, child_name: Text, is_there: Bool) {
  proved require @is_sound()

  (parent, child) = (@element(parent_name), @element(child_name))
  has_changed = if is_there {
    graph.link(edit @store.tables, parent, child)
  } else {
    graph.unlink(edit @store.tables, parent, child)
  }

  if has_changed { @changes.unsettled.add(child) }
}

fn Batch.remove(edit self, name: Text) {
  proved require @is_sound()
  claim if succeeds { @is_after(old self, :remove(name)) }

  element = @element(name)
  edit tables = @store.tables
  @changes.unsettled.extend(graph.children(edit tables, element))
  _ = @changes.unsettled.swap_remove(element)
  _ = @changes.types.swap_remove(element)

  graph.remove(edit tables, element)
  spec unlinked = tables.rows
  proof if tables.reads_agree { groups.is_unaffected(unlinked, old @store.tables.rows) }
  groups.leave_all(edit tables, @store.depth, element)
  proof if tables.reads_agree { graph.is_unaffected(tables.rows, unlinked) }
  proof if tables.reads_agree {
    regroup.removal_is_noted(
      tables.rows,
      old @store.tables.rows,
      @store.depth,
      @changes,
      old @changes,
      element,
    )
  }
}

pub data UnknownType { name: Text }

// Gives every element of the type `from` the type `to`, in a batch of its own. If they're the same,
// it saves nothing and returns none. `saved` is as for `begin`.
pub fn retype(
  folder: Path,
  from: Text,
  to: Text,
  saved: ProofOnly<Rows> = no_rows(),
) -> Committed? {
  proved require every depth: Level {
    if saved.depth() == depth { is_exact(saved, depth) }
  }

  // It's one commit, which isn't made if the types are the same or the old one is unknown.
  claim page_file.PageFile.commit.calls.size <= 1
  claim if from == to or fails UnknownType(_) { page_file.PageFile.commit never called }
  claim if succeeds and from != to { page_file.PageFile.commit returned _ }

  // What's saved differs from what was there in just those types, and has exactly the right groups.
  claim before Tables.commit(committed) {
    if committed.reads_agree {
      is_retyped(committed.rows, saved, from, to) and every depth: Level {
        if saved.depth() == depth { is_exact(committed.rows, depth) }
      }
    }
  }

  var batch = begin(folder, saved)
  edit tables = batch.store.tables
  group = groups.find(edit tables, :of_type(from)) else fail UnknownType { name: from }
  if from == to { return none }

  batch.changes = regroup.retype(edit tables, group, to, proof_only(batch.store.depth))
  batch.commit()
}

pub data Listing { kind: Text, members: List<Text> }

// Returns the groups of a level, sorted by their members' names.
pub fn Store.list_groups(edit self, level: Level) -> List<Listing> {
  require level <= @depth

  var found = List<Listing>()
  for group in groups.all(edit @tables) {
    if groups.signature_of(edit @tables, group).level() == level {
      members = graph.sorted_names(edit @tables, groups.members(edit @tables, group))
      found.push(Listing { kind: groups.type_name(edit @tables, group), members })
    }
  }

  found.sorted_by(listing => listing.members[..])
}
