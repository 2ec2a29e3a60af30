import ./samples { chase_along, depots, events, instruction, packets, pointer, van }

test "a chase is acknowledged, and forwarded to where the truck went" {
  var depot = depot_knowing(pointer(2, 2))
  onward = chase_along(0, [pointer(1, 1), pointer(2, 2)])
  expect packets(depot.be_chased(1)) == [
    :across(here, DepotId(2), :chase(first_ticket, onward)),
    :across(here, sender, :taken(senders_ticket)),
  ]

  _ = depot.hear_depot(DepotId(2), :taken(first_ticket))
  expect depot.answer_due(first_ticket) == []
}

test "a repeated chase is only acknowledged" {
  var depot = depot_knowing(pointer(2, 2))
  _ = depot.be_chased(1)
  expect depot.be_chased(1) == [:send(:across(here, sender, :taken(senders_ticket)))]
}

test "a chase that was lost in a crash isn't taken for a repeat when it's sent again" {
  var depot = depot_knowing(pointer(2, 2))
  _ = depot.be_chased(1)
  _ = depot.crash()
  _ = depot.restart([], 0s)
  expect events(depot.be_chased(1)) == [:forwarded(pointer(2, 2))]
}

test "a depot that missed the truck's return doesn't send the chase along its old pointer" {
  var depot = depot_knowing(pointer(0, 2))
  expect events(depot.be_chased(3)) == [:offered]
}

test "a chase follows a truck that left while it was being offered" {
  var depot = depot_knowing(pointer(1, 1))
  expect events(depot.be_chased(1)) == [:offered]
  _ = depot.hear_truck(van, :goodbye(pointer(3, 2)), 0s)
  expect events(depot.answer_due(first_ticket)) == [:forwarded(pointer(3, 2))]
}

test "a silent depot gets three tries, and then a search begins" {
  var depot = depot_knowing(pointer(2, 2))
  first_try = packets(depot.be_chased(1))[0]
  for _ in 0..2 {
    effects = depot.answer_due(first_ticket)
    expect packets(effects) == [first_try] and events(effects) == [:tried_again]
  }

  expect events(depot.answer_due(first_ticket))
    == [:no_answer(pointer(2, 2)), :searched(1, depots([0, 2]))]
}

test "a depot that has never heard of the truck begins with a search" {
  var depot = new_depot()
  expect events(depot.submit(instruction(0), 0s)) == [:no_pointer, :searched(1, depots([0, 2]))]
}

test "a search doubles its radius until it has asked everyone" {
  var depot = depot_knowing(pointer(2, 2))
  _ = depot.be_chased(1)
  for _ in 0..3 { _ = depot.answer_due(first_ticket) }
  expect events(depot.answer_due(first_ticket)) == [:searched(2, depots([0, 2, 3]))]
  expect events(depot.answer_due(first_ticket)) == [:searched(4, depots([0, 2, 3, 4]))]
  expect events(depot.answer_due(first_ticket)) == [:gave_up]
  expect depot.answer_due(first_ticket) == []
}

test "a search follows the newest of its leads" {
  var depot = depot_knowing(pointer(2, 2))
  _ = depot.be_chased(1)
  for _ in 0..3 { _ = depot.answer_due(first_ticket) }
  for lead in [pointer(3, 3), pointer(4, 5), pointer(0, 4)] {
    _ = depot.hear_depot(sender, :lead(first_ticket, van, lead))
  }

  expect events(depot.answer_due(first_ticket)) == [:forwarded(pointer(4, 5))]
}

test "a query is answered only with news" {
  var depot = depot_knowing(pointer(2, 2))
  expect depot.hear_depot(sender, :query(senders_ticket, van, pointer(2, 2))) == []
  expect packets(depot.hear_depot(sender, :query(senders_ticket, van, each(none, pointer(1, 1)))))
    == [:across(here, sender, :lead(senders_ticket, van, pointer(2, 2)))]
}

test "a delivery sends a shortcut to each depot on the trail" {
  var depot = depot_knowing(pointer(1, 3))
  chase = chase_along(0, [pointer(3, 1), pointer(2, 2), pointer(1, 3)])
  expect packets(depot.hear_truck(van, :receipt(first_ticket, chase, pointer(1, 3), :shown), 0s))
    == [2, 3, 0].map(to => Packet.across(here, DepotId(to), shortcut(pointer(1, 3))))
}

test "a shortcut is taken only if it's news" {
  var depot = depot_knowing(pointer(2, 4))
  caught_at = pointer(3, each(3, 4, 5))
  _ = depot.hear_depot(DepotId(3), shortcut(caught_at))
  expect depot.pointers.get(van) == if caught_at.moves == 5 { caught_at } else { pointer(2, 4) }
}
