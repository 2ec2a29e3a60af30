import ./samples { chase_along, events, instruction, packets, pointer, van }

test "a departing truck tells both depots its new move count" {
  var truck = Truck.new(van, DepotId(0))
  expect packets(truck.move_to(DepotId(1)))
    == [:up(van, DepotId(0), :goodbye(pointer(1, 1))), :up(van, DepotId(1), :hello(pointer(1, 1)))]
}

test "it says hello until this visit is welcomed" {
  var truck = Truck.new(van, DepotId(0))
  _ = truck.move_to(DepotId(1))
  _ = truck.move_to(DepotId(0))
  _ = truck.receive(:welcome(0))
  expect truck.repeat_hello(0) == []
  expect truck.repeat_hello(2) == truck.say_hello()

  _ = truck.receive(:welcome(2))
  expect truck.repeat_hello(2) == []
}

test "a copy that catches up at another depot is signed for, but not shown" {
  var truck = Truck.new(van, DepotId(0))
  first = chase_along(0, [])
  expect events(truck.receive(:offer(Ticket(0), first))) == [:shown(first.trail)]

  _ = truck.move_to(DepotId(1))
  second = Chase { ..chase_along(0, [pointer(1, 1)]), attempt: 2 }
  effects = truck.receive(:offer(Ticket(7), second))
  expect events(effects) == [:copy_ignored]
  expect packets(effects) == [:up(van, DepotId(1), :receipt(Ticket(7), second, pointer(1, 1)))]
  expect truck.screen == [instruction(0)]
}

test "another truck's instruction is neither shown nor signed for" {
  var other = Truck.new(TruckId(1), DepotId(0))
  expect other.receive(:offer(Ticket(0), chase_along(0, []))) == []
  expect other.screen == []
}
