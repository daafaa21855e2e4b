// A proof that a signature's bytes identify it.
part of signature

// Different signatures are stored as different bytes.
pub proof fn stored_apart(a: Signature, b: Signature) {
  claim (a.encode() == b.encode()) == (a == b)

  spelled_apart(a, b)
}

pub proof fn spelled_apart(a: Signature, b: Signature) {
  claim (a.spelled() == b.spelled()) == (a == b)

  if a.spelled() == b.spelled() {
    numbers.first_is_clear(
      a.level(),
      a.spelled()[numbers.spelled(a.level()).size..],
      b.level(),
      b.spelled()[numbers.spelled(b.level()).size..],
    )
    if a is :surrounded(x) and b is :surrounded(y) {
      xs = x.parents.map(parent => parent.id)
      ys = y.parents.map(parent => parent.id)
      numbers.first_is_clear(
        x.own_type.id,
        numbers.all_spelled(xs),
        y.own_type.id,
        numbers.all_spelled(ys),
      )
      numbers.start_is_clear(xs, [], ys)
      numbers.start_is_clear(ys, [], xs)
      prove every i in 0..xs.size { x.parents[i].id == xs[i] and y.parents[i].id == ys[i] }
      prove x.parents == y.parents
    }
  }
}
