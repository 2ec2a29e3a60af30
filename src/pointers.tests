import ./samples { pointer, van }

test "only a higher move count replaces a pointer" {
  var pointers = Pointers.new()
  expect pointers.get(van) is none
  expect pointers.learn(van, pointer(1, 0))
  expect pointers.learn(van, pointer(2, 5))
  expect not pointers.learn(van, pointer(3, each(0, 4, 5)))
  expect pointers.get(van) == pointer(2, 5)
}

test "each truck has its own count" {
  var pointers = Pointers.new()
  pointers.learn(van, pointer(1, 9))
  expect pointers.learn(TruckId(1), pointer(2, 1))
  expect pointers.get(van) == pointer(1, 9)
}
