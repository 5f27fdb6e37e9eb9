fn trio(mode: Mode, sire: Look, dam: Look, child: Look) -> Locus {
  Locus {
    mode,
    members: [Member { look: sire }, Member { look: dam }, Member { sire: 0, dam: 1, look: child }],
  }
}

test "a recessive trait is proven by a visual parent or a visual child" {
  expect trio(:recessive, :normal, :normal, :visual).witnesses() == [2, 2, none]
  expect trio(:recessive, :normal, :visual, :normal).witnesses() == [none, none, 1]
  expect trio(:recessive, :normal, :normal, :normal).witnesses() == [none, none, none]
}

test "a single copy of a dominant trait is proven by a normal parent or a normal child" {
  expect trio(:dominant, :visual, :normal, :normal).witnesses() == [2, none, none]
  expect trio(:dominant, :visual, :normal, :visual).witnesses() == [none, none, 1]
}

test "a child can't have a gene that neither parent has, or lack one that both must give" {
  expect trio(:recessive, :visual, :visual, :normal).impossible_member() == 2
  expect trio(:dominant, :normal, :normal, :visual).impossible_member() == 2
  expect trio(:blended, :visual, :normal, :super).impossible_member() == 2
  expect trio(:blended, :super, :normal, :normal).impossible_member() == 2
  expect trio(:recessive, :normal, :normal, :visual).impossible_member() is none
}
