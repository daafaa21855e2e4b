// A proof that a row's key identifies it.
part of tables

// A scan for a prefix meets the rows of that table that begin with those numbers, and no others.
// So two rows never have the same key.
pub proof fn keys_are_apart(table: Table, prefix: List<Number>, other: Table, key: List<Number>) {
  claim encode_key(table, prefix).is_prefix_of(encode_key(other, key))
    == (table == other and prefix.is_prefix_of(key))

  (start, whole) = (encode_key(table, prefix), encode_key(other, key))
  if start.is_prefix_of(whole) { numbers.start_is_clear(prefix, whole[start.size..], key) }

  if prefix.is_prefix_of(key) { prove key == prefix + key[prefix.size..] }
}
