fn Node.entries(self) -> List<(List<u8>, List<u8>)> {
  List.filled_by(@count(), slot => (copy @key(slot), copy @value(slot)))
}

type Short = List<u8> where it.size <= 6
type Step = put(Short, Short) | remove(u8)
type Steps = List<Step> where it.size <= 100

test "a node agrees with a sorted list, and reads back as it was written" (steps: Steps) {
  var node = Node.new(0), model = List<(List<u8>, List<u8>)>()
  for step in steps {
    match step {
      :put(key, value) => {
        slot = node.lower_bound(key)
        expect slot == model.count(entry => entry.0 < key)
        expect node.has_key_at(slot, key) == model.any(entry => entry.0 == key)
        node.insert(slot, key, value)
        model.insert(slot, (key, value))
      }
      :remove(position) => if model.size > 0 {
        node.remove(Int(position) % model.size)
        model.remove(Int(position) % model.size)
      }
    }

    expect node.entries() == model
  }

  var bytes = List<u8>()
  node.encode(edit bytes)
  expect decode(bytes) == node
}

test "both halves of a split node fit, and joining them undoes the split" {
  key_size = each(1, 20, max_key_size)
  value_size = each(0, 100, max_value_size)
  var node = Node.new(0)
  while not node.is_overfull() {
    node.insert(node.count(), List.filled(key_size, u8(7)), List.filled(value_size, u8(9)))
  }

  var left = copy node
  right = left.split()
  for half in [left, right] { expect not half.is_overfull() and not half.is_underfull() }

  left.join(right)
  expect left == node
}

test "every cell of a decoded node can be read" (bytes: List<u8>) {
  if decode(bytes) is some(node) { expect node.entries().size == node.count() }
}

test decode {
  [0, 0, 0]                => Node.new(0)
  [0, 1, 0, 2]             => none  // The offsets are cut short.
  [0, 1, 0, 2, 0, 1]       => none  // The cell is cut short.
  [0, 1, 0, 2, 0, 5, 0]    => none  // The key is longer than its cell.
  [0, 2, 0, 1, 0, 1, 0, 0] => none  // The second cell is empty.
}
