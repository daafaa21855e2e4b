// What the tables hold, as the proofs see it. None of this is compiled.
import ./graph { Element }
import ./numbers { Number }
import ./signature { Group, Level, Signature }
import ./tables { Table }

// A row's table and key. The numbers that a shorter key lacks are 0.
pub data Row { table: Table, first: Number = 0, second: Number = 0, third: Number = 0 }

pub spec fn row(table: Table, key: [Number]) -> Row {
  Row { table, first: key.get(0) else 0, second: key.get(1) else 0, third: key.get(2) else 0 }
}

pub spec data Rows {
  numbers: SpecMap<Row, Number>,  // A row that has no value counts as holding 0.
  texts: SpecMap<Row, List<u8>>,  // The pieces of a text count as one row.
  summary: Summary,
}

// The groups that the summary's rows stand for. `groups.is_sound` says that the two agree.
pub spec data Summary {
  signatures: SpecMap<Group, Signature>,
  placed: SpecMap<(Level, Element), Group>,
}

pub spec fn Summary.group_of(self, level: Level, element: Element) -> Group? {
  @placed.get((level, element))
}

// The signature of an element's group.
pub spec fn Summary.signature_at(self, level: Level, element: Element) -> Signature? {
  if @group_of(level, element) is some(group) { @signatures.get(group) } else { none }
}

pub spec fn Summary.level_of(self, group: Group) -> Level? {
  if @signatures.get(group) is some(its) { its.level() } else { none }
}

pub spec fn Summary.is_member(self, group: Group, element: Element) -> Bool {
  @level_of(group) is some(level) and @group_of(level, element) == group
}

pub spec fn Summary.is_taken(self, wanted: Signature) -> Bool {
  any group: Group { @signatures.get(group) == wanted }
}

// One group now has this signature, or none, and nothing else has changed.
pub spec fn Summary.is_redefined(self, before: Summary, group: Group, new: Signature?) -> Bool {
  identical(@placed, before.placed) and every other: Group {
    @signatures.get(other) == if other == group { new } else { before.signatures.get(other) }
  }
}

// These elements are now in this group at this level, or in none, and nothing else has moved.
pub spec fn Summary.is_moved(
  self,
  before: Summary,
  level: Level,
  elements: [Element],
  to: Group?,
) -> Bool {
  every any_level: Level {
    every element: Element {
      @group_of(any_level, element)
        == if any_level == level and elements.has(element) {
          to
        } else {
          before.group_of(any_level, element)
        }
    }
  }
}

// An element is in the group that it was in, and that group's signature hasn't changed.
pub spec fn Summary.is_untouched(self, before: Summary, level: Level, element: Element) -> Bool {
  @group_of(level, element) == before.group_of(level, element)
    and @signature_at(level, element) == before.signature_at(level, element)
}

pub spec fn Summary.size(self, group: Group) -> Int { count_of(@placed, group) }

spec fn count_of(placed: SpecMap<(Level, Element), Group>, group: Group) -> Int {
  opaque
  placed.entry_list().count(entry => entry.value == group)
}

pub proof fn size_is_zero_when_empty(summary: Summary, group: Group) {
  claim (summary.size(group) == 0) == every level: Level {
    every element: Element { summary.group_of(level, element) != group }
  }
}

// Gives a group a signature, or drops it.
pub spec fn Summary.with_signature(self, group: Group, new: Signature?) -> Summary {
  Summary {
    ..self,
    signatures: if new is some(its) {
      @signatures.with_entry(group, its)
    } else {
      @signatures.without(group)
    },
  }
}

// Puts an element in a group, or in none.
pub spec fn Summary.with_placement(self, level: Level, element: Element, to: Group?) -> Summary {
  claim every group: Group {
    result.size(group)
      == @size(group)
        + (if to == group { 1 } else { 0 })
        - (if @group_of(level, element) == group { 1 } else { 0 })
  }

  key = (level, element)
  Summary {
    ..self,
    placed: if to is some(group) { @placed.with_entry(key, group) } else { @placed.without(key) },
  }
}

// As many different members as a group has are all of its members.
pub proof fn are_all_members(summary: Summary, level: Level, group: Group, members: [Element]) {
  require members.all_distinct(element => element), summary.size(group) == members.size
  require every member in members { summary.group_of(level, member) == group }
  claim every element: Element {
    if summary.group_of(level, element) == group { members.has(element) }
  }

  decreases members.size

  if members.size > 0 {
    are_all_members(summary.with_placement(level, members[0], none), level, group, members[1..])
  }
}

pub fn no_rows() -> ProofOnly<Rows> {
  proof_only(
    Rows {
      numbers: SpecMap(),
      texts: SpecMap(),
      summary: Summary { signatures: SpecMap(), placed: SpecMap() },
    }
  )
}

pub spec fn Rows.has(self, row: Row) -> Bool { @numbers.has(row) }

pub spec fn Rows.number(self, row: Row) -> Number? { @numbers.get(row) }

pub spec fn Rows.text(self, table: Table, id: Number) -> List<u8>? {
  @texts.get(Row { table, first: id })
}

pub spec fn Rows.begins_with(self, table: Table, id: Number, first: u8) -> Bool {
  @text(table, id) is some(text) and text.first() == first
}

// These are the last two numbers of the rows that begin with the prefix.
pub spec fn Rows.has_pairs(
  self,
  table: Table,
  prefix: [Number],
  pairs: [(Number, Number)],
) -> Bool {
  every a: Number {
    every b: Number { pairs.has((a, b)) == @has(row(table, prefix + [a, b])) }
  }
}

pub spec fn Rows.with_number(self, row: Row, number: Number) -> Rows {
  Rows { ..self, numbers: @numbers.with_entry(row, number) }
}

pub spec fn Rows.without(self, row: Row) -> Rows { Rows { ..self, numbers: @numbers.without(row) } }

pub spec fn Rows.with_text(self, table: Table, id: Number, text: [u8]) -> Rows {
  Rows { ..self, texts: @texts.with_entry(Row { table, first: id }, text) }
}

pub spec fn Rows.without_text(self, table: Table, id: Number) -> Rows {
  Rows { ..self, texts: @texts.without(Row { table, first: id }) }
}

pub spec fn Rows.depth(self) -> Number? { @number(Row { table: :depth }) }

// The first id that has never been used.
pub spec fn Rows.next_id(self) -> Number { @number(Row { table: :next_id }) else 0 }

pub spec fn Rows.name(self, element: Element) -> List<u8>? { @text(:element_names, element.id) }

pub spec fn Rows.has_element(self, element: Element) -> Bool { @name(element) is not none }

pub spec fn Rows.has_link(self, parent: Element, child: Element) -> Bool {
  @has(Row { table: :parents, first: child.id, second: parent.id })
}

pub spec fn Rows.has_parent_in(self, parents: [Element], child: Element) -> Bool {
  any parent in parents { @has_link(parent, child) }
}

spec fn is_in_graph(table: Table) -> Bool {
  table is :element_names | :elements_by_hash | :children | :parents
}

// Nothing has changed but the graph's tables, except that ids may have been used up.
pub spec fn Rows.only_graph_changed(self, before: Rows) -> Bool {
  identical(@summary, before.summary) and @next_id() >= before.next_id() and every row: Row {
    if not is_in_graph(row.table) and row.table is not :next_id { @is_same_at(before, row) }
  }
}

// The same for the summary's tables.
pub spec fn Rows.only_summary_changed(self, before: Rows) -> Bool {
  @next_id() >= before.next_id() and every row: Row {
    if is_in_graph(row.table) or row.table is :depth { @is_same_at(before, row) }
  }
}

spec fn Rows.is_same_at(self, before: Rows, row: Row) -> Bool {
  @numbers.get(row) == before.numbers.get(row) and @texts.get(row) == before.texts.get(row)
}
