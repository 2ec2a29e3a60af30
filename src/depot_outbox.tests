import ./samples { about_gate, events, instruction, packets, pointer }

test "an instruction is chased again until any of its chases is confirmed" {
  var depot = depot_knowing(pointer(2, 2))
  expect depot.submit(instruction(0), 0s)
    .has(:set_timer(5m, :confirmation_due(here, timed_chase(1))))
  expect depot.confirmation_due(timed_chase(1), 0s)
    .has(:set_timer(10m, :confirmation_due(here, timed_chase(2))))

  expect events(depot.hear_depot(DepotId(2), shortcut(pointer(2, 2)))) == [:confirmed(:shown)]
  expect depot.confirmation_due(timed_chase(2), 0s) == []
}

test "a chase can begin in its deadline's own second, and no later" {
  var depot = depot_knowing(pointer(2, 2))
  now = each(1h, 1h + 1s)
  expected: List<Event> = if now == 1h { [:forwarded(pointer(2, 2))] } else { [] }
  expect events(depot.submit(Instruction { ..instruction(0), deadline: 1h }, now)) == expected
  expect events(depot.confirmation_due(timed_chase(1), now)) == expected
  _ = depot.crash()
  expect events(depot.restart([], now)) == expected
}

test "a replaced instruction's chase runs its course, and its news is heard" {
  var depot = depot_knowing(pointer(2, 2))
  for id in 0..2 { _ = depot.submit(about_gate(id, 1h), 1h) }
  expect events(depot.answer_due(first_ticket)) == [:tried_again]
  expect depot.confirmation_due(timed_chase(1), 1h + 5m) == []

  expect events(depot.hear_depot(DepotId(2), shortcut(pointer(2, 2)))) == [:confirmed(:shown)]
}

test "another truck's instruction replaces nothing" {
  var depot = depot_knowing(pointer(2, 2))
  _ = depot.submit(about_gate(0, 1h), 1h)
  _ = depot.submit(Instruction { ..about_gate(1, 1h), truck: TruckId(1) }, 1h)
  expect events(depot.confirmation_due(timed_chase(1), 1h + 5m)) == [:forwarded(pointer(2, 2))]
}

test "a crash loses the chase, but not the pointer or the instruction" {
  var depot = depot_knowing(pointer(2, 2))
  _ = depot.submit(instruction(0), 0s)
  expect events(depot.crash()) == [:lost_in_crash]
  expect events(depot.restart([], 0s)) == [:forwarded(pointer(2, 2))]

  // Timers from before the crash do nothing.
  expect depot.answer_due(first_ticket) == []
  expect depot.confirmation_due(timed_chase(1), 0s) == []
}

test "a depot holds many chases apart, and a restart chases the unconfirmed in their order" {
  var depot = depot_knowing(pointer(2, 2))
  for id in reverse 0..300 { _ = depot.submit(instruction(id), 0s) }
  expect depot.crash().size == 300

  chased = packets(depot.restart([], 0s)).filter_map(packet => {
    if packet is :across(_, _, :chase(_, chase)) { Int(chase.instruction.id) } else { none }
  })

  expect chased == List.filled_by(300, id => id)
}

test "a correction still counts after its delivery and a crash, whichever was handed in first" {
  var depot = depot_knowing(pointer(2, 2))
  for id in each([0, 1], [1, 0]) { _ = depot.submit(about_gate(id, 2h - 1h * id), 2h) }
  _ = depot.hear_depot(DepotId(2), shortcut(pointer(2, 2)))
  _ = depot.crash()
  expect depot.restart([], 3h) == []
}
