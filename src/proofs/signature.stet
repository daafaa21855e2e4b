// A proof that a signature's bytes identify it.
part of signature

// Different signatures are stored as different bytes.
pub proof fn stored_apart(a: Signature, b: Signature) {
  claim (a.encode() == b.encode()) == (a == b)

  spelled_apart(a, b)
}

pub proof fn spelled_apart(a: Signature, b: Signature) {
  claim (a.spelled() == b.spelled()) == (a == b)

  if a.spelled() == b.spelled() {
    if a is :surrounded(x) and b is :surrounded(y) {
      xs = x.parents.map(parent => parent.id)
      ys = y.parents.map(parent => parent.id)
      numbers.start_is_clear(xs, [], ys)
    }
  }
}
