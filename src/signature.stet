// A signature is what the members of a group have in common. No two groups have the same one.
part proofs/signature

import ./damage { damaged }
import ./numbers { Number }

pub data Group { id: Number }

pub Group is Ordered

// How many links up a grouping looks. Level 0 looks at none, so its groups are the types.
pub type Level = u16

pub type Signature = of_type(Text) | surrounded(Surroundings)

pub type Surroundings {
  pub readonly level: Level,
  pub readonly own_type: Group,       // the members' group at level 0
  pub readonly parents: List<Group>,  // their parents' groups, one level lower
}
  claim @level > 0
  claim every i in 1..@parents.size { @parents[i - 1] < @parents[i] }

// The order of an element's parents makes no difference, and nor does how many share a group.
pub fn surroundings(level: Level, own_type: Group, take parents: List<Group>) -> Surroundings {
  require level > 0
  claim result.level == level and result.own_type == own_type
  claim every group: Group { result.parents.has(group) == (old parents).has(group) }

  parents.sort()
  parents.dedup()
  Surroundings { level, own_type, parents }
}

// Two elements of one type get the same signature exactly when their parents are in the same
// groups.
pub proof fn equal_exactly_when_alike(
  level: Level,
  own_type: Group,
  a: List<Group>,
  b: List<Group>,
) {
  require level > 0
  claim (surroundings(level, own_type, a) == surroundings(level, own_type, b))
    == (a.all(group => b.has(group)) and b.all(group => a.has(group)))

  if a.all(group => b.has(group)) and b.all(group => a.has(group)) {
    same_members_sorted(
      surroundings(level, own_type, a).parents,
      surroundings(level, own_type, b).parents,
      (x, y) => x < y,
    )
  }
}

pub fn Signature.level(self) -> Level {
  match self {
    :of_type(_) => 0
    :surrounded(around) => around.level
  }
}

// Groups are looked up by these bytes, so the format is spelled out here and must never change.
pub spec fn Signature.spelled(self) -> [u8] {
  match self {
    :of_type(name) => numbers.spelled(0) + name.bytes
    :surrounded(around) => numbers.spelled(around.level)
      + numbers.spelled(around.own_type.id)
      + numbers.all_spelled(around.parents.map(parent => parent.id))
  }
}

pub fn Signature.encode(self) -> List<u8> {
  claim result == @spelled()

  var out = numbers.encode([@level()])
  match self {
    :of_type(name) => out.extend(name)
    :surrounded(around) => {
      numbers.put(edit out, around.own_type.id)
      for parent in around.parents { numbers.put(edit out, parent.id) }
    }
  }

  out
}

pub fn decode(bytes: [u8]) -> Signature {
  claim every written: Signature {
    if bytes == written.spelled() { succeeds and result == written }
  }

  (first, rest) = numbers.split_first(bytes)
  level = Level.of(first) else fail damaged("a group's level is too high")
  if level == 0 {
    return :of_type(rest.utf8() else fail damaged("a type isn't UTF-8"))
  }

  (own_type, parents) = numbers.split_first(rest)
  groups = numbers.decode(parents).map(id => Group { id })
  spec listed = groups
  around = surroundings(level, Group { id: own_type }, groups)
  prove every written: Signature {
    if bytes == written.spelled() { written == :surrounded(around) }
  } by {
    if written is :surrounded(its) {
      prove listed == its.parents
      same_members_sorted(around.parents, its.parents, (x, y) => x < y)
    }
  }

  :surrounded(around)
}

test "a signature reads back" (name: Text, level: Level, own_type: Group, parents: List<Group>) {
  signature: Signature = if level == 0 {
    :of_type(name)
  } else {
    :surrounded(surroundings(level, own_type, parents))
  }

  expect decode(signature.encode()) == signature
}
