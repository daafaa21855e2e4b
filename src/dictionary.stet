// A two-way map between ids and byte strings of any length, kept in two tables.
import xxh
import ./numbers { Number }
import ./tables { Table, Tables }

pub data Dictionary { texts: Table, by_hash: Table }

fn hash(text: [u8]) -> Number { xxh.xxh32(text) }

// The hash only narrows the search. Texts are compared in full.
pub fn Dictionary.find(self, edit tables: Tables, text: [u8]) -> Number? {
  for id in tables.list(@by_hash, [hash(text)]) {
    if @text(edit tables, id) == text { return id }
  }

  none
}

pub fn Dictionary.text(self, edit tables: Tables, id: Number) -> List<u8> {
  tables.bytes(@texts, id)
}

// Neither the id nor the text may be there already.
pub fn Dictionary.add(self, edit tables: Tables, id: Number, text: [u8]) {
  tables.add_bytes(@texts, id, text)
  tables.add(@by_hash, [hash(text), id])
}

pub fn Dictionary.remove(self, edit tables: Tables, id: Number) {
  tables.remove(@by_hash, [hash(@text(edit tables, id)), id])
  tables.remove_bytes(@texts, id)
}

pub fn Dictionary.ids(self, edit tables: Tables) -> List<Number> {
  var ids = tables.list(@texts, [])
  ids.dedup()  // A long text has several rows.
  ids
}
