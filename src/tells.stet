// The movement that ends every wobble, and that gives a fake away to a father who knows the child.

pub table Tell | sentence: Str {
  elbows       | "Both elbows flap."
  knees        | "Both knees knock."
  back         | "The back goes very straight."
}

// One of the two tells that aren't this child's own, by the toss of a coin.
pub table other(own: Tell, is_heads: Bool) -> Tell {
  :elbows | true  => :knees
  :elbows | false => :back
  :knees  | true  => :back
  :knees  | false => :elbows
  :back   | true  => :elbows
  :back   | false => :knees
}

test "a tell and the two sides of the coin make up all three" {
  own = each(Tell.all)
  expect Set.of([own, other(own, true), other(own, false)]).size == 3
}
