// A two-way map between ids and byte strings of any length, kept in two tables.
import xxh
import ./numbers { Number }
import ./rows { Row, Rows }
import ./tables { Table, Tables }

pub data Dictionary { texts: Table, by_hash: Table } where by_hash.key_size == 2

// Every text is listed under its hash.
pub spec fn Dictionary.is_indexed(self, rows: Rows) -> Bool {
  every id: Number {
    if rows.text(@texts, id) is some(text) {
      rows.has(Row { table: @by_hash, first: hash(text), second: id })
    }
  }
}

fn hash(text: [u8]) -> Number { xxh.xxh32(text) }

// The hash only narrows the search. Texts are compared in full.
pub fn Dictionary.find(self, edit tables: Tables, text: [u8]) -> Number? {
  claim if succeeds and tables.reads_agree { old tables.reads_agree }
  claim if succeeds and tables.reads_agree and @is_indexed(tables.rows) {
    if result is some(id) {
      tables.rows.text(@texts, id) == text
    } else {
      every id: Number { tables.rows.text(@texts, id) != text }
    }
  }

  candidates = tables.list(@by_hash, [hash(text)])
  spec did_agree = tables.reads_agree
  for at, id in candidates {
    invariant if tables.reads_agree {
      did_agree and every i in 0..at { tables.rows.text(@texts, candidates[i]) != text }
    }

    if @text(edit tables, id) == text { return id }
  }

  none
}

pub fn Dictionary.text(self, edit tables: Tables, id: Number) -> List<u8> {
  tables.bytes(@texts, id)
}

// The id now has this text, or none, and nothing else has changed but the dictionary's index.
pub spec fn Dictionary.is_changed(self, rows: Rows, before: Rows, id: Number, text: [u8]?) -> Bool {
  identical(rows.summary, before.summary)
    and (if @is_indexed(before) { @is_indexed(rows) })
    and (every row: Row {
      rows.texts.get(row)
        == if row == Row { table: @texts, first: id } { text } else { before.texts.get(row) }
    })
    and every row: Row {
      if row.table != @by_hash { rows.number(row) == before.number(row) }
    }
}

// Neither the id nor the text may be there already.
pub fn Dictionary.add(self, edit tables: Tables, id: Number, text: [u8]) {
  claim if succeeds and tables.reads_agree {
    old tables.reads_agree and @is_changed(tables.rows, old tables.rows, id, text)
  }

  tables.add_bytes(@texts, id, text)
  tables.add(@by_hash, [hash(text), id])
}

pub fn Dictionary.remove(self, edit tables: Tables, id: Number) {
  claim if succeeds and tables.reads_agree {
    old tables.reads_agree and @is_changed(tables.rows, old tables.rows, id, none)
  }

  tables.remove(@by_hash, [hash(@text(edit tables, id)), id])
  tables.remove_bytes(@texts, id)
}

pub fn Dictionary.ids(self, edit tables: Tables) -> List<Number> { tables.ids(@texts) }
