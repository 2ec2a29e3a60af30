import ./samples { about_gate, chase_along, events, instruction, packets, pointer, van }

fn Depot.pull_in(edit self, moves: Int, now: Duration) -> List<Effect> {
  @hear_truck(van, :hello(pointer(1, moves)), now)
}

fn welcome(moves: Int) -> Effect { :send(:down(here, van, :welcome(moves))) }

fn offered(effects: [Effect]) -> List<Int> {
  packets(effects).filter_map(packet => {
    if packet is :down(_, _, :offer(_, chase)) { Int(chase.instruction.id) } else { none }
  })
}

test "a truck that pulls in is welcomed, and then offered its own instructions in their order" {
  var depot = depot_knowing(pointer(2, 2))
  for id in reverse 0..300 {
    _ = depot.submit(Instruction { ..instruction(id), truck: TruckId(id % 2) }, 0s)
  }

  effects = depot.pull_in(3, 1m)
  expect effects[0] == welcome(3)
  expect offered(effects) == List.filled_by(150, n => 2 * n)
  expect events(effects).size == 150
}

test "a hello's chase has the next number, runs beside the one before, and changes no wait" {
  var depot = depot_knowing(pointer(2, 2))
  _ = depot.submit(instruction(0), 0s)
  expect depot.pull_in(3, 5s).has(:note(attempt(2), here, :offered))
  expect depot.answer_due(first_ticket).has(:note(attempt(1), here, :offered))

  effects = depot.confirmation_due(timed_chase(1), 5m)
  expect effects.has(:note(attempt(3), here, :offered))
  expect effects.has(:set_timer(10m, :confirmation_due(here, timed_chase(2))))
}

test "a late hello doesn't undo a goodbye" {
  var depot = depot_knowing(pointer(2, 2))
  _ = depot.hear_truck(van, :hello(pointer(1, 1)), 0s)
  expect depot.pointers.get(van) == pointer(2, 2)
}

test "a repeated hello or an earlier move's is only welcomed, even after a crash" {
  var depot = depot_knowing(pointer(2, 2))
  _ = depot.submit(instruction(0), 0s)
  expect offered(depot.pull_in(5, 1m)) == [0]
  if each(false, true) { _ = depot.crash() + depot.restart([], 1m) }

  moves = each(3, 5)
  expect depot.pull_in(moves, 1m) == [welcome(moves)]
}

test "a move's first hello is only welcomed if a later move is known, wherever that was to" {
  var depot = depot_knowing(pointer(2, 2))
  _ = depot.submit(instruction(0), 0s)
  _ = depot.hear_truck(van, :goodbye(pointer(each(1, 2), 4)), 1m)
  expect depot.pull_in(3, 1m) == [welcome(3)]
}

test "other news that the truck is here begins no chase, but the hello after it does" {
  var depot = depot_knowing(pointer(2, 2))
  _ = depot.submit(instruction(1), 0s)
  (news, chase) = (pointer(1, 3), chase_along(0, []))
  effects = match each(0..5) {
    0 => depot.hear_truck(van, :goodbye(news), 1m)
    1 => depot.hear_truck(van, :receipt(senders_ticket, chase, news, :shown), 1m)
    2 => depot.hear_depot(sender, :lead(first_ticket, van, news))
    3 => depot.hear_depot(sender, shortcut(news))
    else => depot.be_chased(3)
  }

  expect depot.pointers.get(van) == news and not offered(effects).has(1)
  expect offered(depot.pull_in(3, 1m)) == [1]
  expect depot.pull_in(3, 1m) == [welcome(3)]
}

test "a hello begins no chase for what's confirmed, replaced or late, even after a crash" {
  var depot = depot_knowing(pointer(2, 2))
  _ = depot.submit(instruction(0), 0s)
  for id in 1..=2 { _ = depot.submit(about_gate(id, 0s), 0s) }
  _ = depot.submit(Instruction { ..instruction(3), deadline: 1h }, 0s)
  outcome: Outcome = each(:shown, :dropped(:too_late))
  _ = depot.hear_depot(DepotId(2), shortcut(pointer(2, 2), outcome))
  if each(false, true) { _ = depot.crash() + depot.restart([], 1m) }

  expect offered(depot.pull_in(3, 1h)) == [2, 3]
  expect offered(depot.pull_in(4, 1h + 1s)) == [2]
}

test "only a truck's first hello looks at what's no longer chased, and none at another's" {
  var depot = depot_knowing(pointer(2, 2))
  for id in 0..100 { _ = depot.submit(about_gate(id, 0s), 0s) }
  _ = depot.submit(Instruction { ..instruction(100), deadline: 0s }, 0s)
  _ = depot.submit(Instruction { ..instruction(101), truck: TruckId(1) }, 0s)
  _ = depot.pull_in(3, 1m)
  expect depot.outbox_by_truck[van] == [InstructionId(99)]
}
