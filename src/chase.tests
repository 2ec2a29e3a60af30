import ./samples { pointer, trail }

test "a trail ends where its last pointer led" {
  expect trail(3, []).origin == DepotId(3) and trail(3, []).hops == []
  expect trail(3, [pointer(1, 0), pointer(2, 4)]).hops.last() == pointer(2, 4)
}

test "a pointer that's left from an earlier visit isn't followed" {
  expect trail(0, [pointer(1, 3)]).following(pointer(2, each(0..=3))) is none
}

test "a trail can revisit a depot, which is on the way back only once" {
  looped = trail(0, [pointer(1, 1), pointer(0, 2), pointer(1, 3), pointer(2, 4)])
  expect looped.way_back() == [DepotId(2), DepotId(1), DepotId(0)]
}
