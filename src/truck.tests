import ./samples { about_gate, chase_along, events, instruction, packets, pointer, van }

test "a departing truck tells both depots its new move count" {
  var truck = Truck.new(van, DepotId(0))
  expect packets(truck.move_to(DepotId(1)))
    == [:up(van, DepotId(0), :goodbye(pointer(1, 1))), :up(van, DepotId(1), :hello(pointer(1, 1)))]
}

test "it says hello until this visit is welcomed" {
  var truck = Truck.new(van, DepotId(0))
  _ = truck.move_to(DepotId(1))
  _ = truck.move_to(DepotId(0))
  _ = truck.receive(:welcome(0), 0s)
  expect truck.repeat_hello(0) == []
  expect truck.repeat_hello(2) == truck.say_hello()

  _ = truck.receive(:welcome(2), 0s)
  expect truck.repeat_hello(2) == []
}

test "a copy that catches up at another depot is signed for, but not shown" {
  var truck = Truck.new(van, DepotId(0))
  first = chase_along(0, [])
  expect events(truck.receive(:offer(Ticket(0), first), 0s)) == [:shown(first.trail)]

  _ = truck.move_to(DepotId(1))
  second = Chase { ..chase_along(0, [pointer(1, 1)]), attempt: 2 }
  effects = truck.receive(:offer(Ticket(7), second), 0s)
  expect events(effects) == [:copy_ignored]
  expect packets(effects)
    == [:up(van, DepotId(1), :receipt(Ticket(7), second, pointer(1, 1), :shown))]
  expect truck.screen == [instruction(0)]
}

test "another truck's instruction is neither shown nor signed for" {
  var other = Truck.new(TruckId(1), DepotId(0))
  expect other.receive(:offer(Ticket(0), chase_along(0, [])), 0s) == []
  expect other.screen == []
}

// Offers the truck an instruction, and returns what its receipt says.
fn Truck.sign_for(edit self, offered: Instruction, now: Duration) -> Outcome {
  chase = Chase { ..chase_along(0, []), instruction: offered }
  answers = packets(@receive(:offer(Ticket(0), chase), now))
  [:up(_, _, :receipt(_, _, _, outcome))] = answers else panic("an offer gets one receipt")
  outcome
}

test "a deadline's own second is in time, and a later copy gets the first one's answer" {
  (now, outcome) = each((1h, Outcome.shown), (1h + 1s, Outcome.dropped(:too_late)))
  var truck = Truck.new(van, DepotId(0))
  urgent = Instruction { ..instruction(0), deadline: 1h }
  expect truck.sign_for(urgent, now) == outcome
  expect truck.sign_for(urgent, 2h) == outcome
  expect truck.screen.size == if outcome is :shown { 1 } else { 0 }
}

fn replaced_by(id: Int) -> Outcome { :dropped(:replaced(InstructionId(id))) }

test "an instruction that's both replaced and late is replaced, by the newest to have come" {
  var truck = Truck.new(van, DepotId(0))
  expect truck.sign_for(about_gate(2, 2h), 5h) == :shown
  expect truck.sign_for(about_gate(1, 3h), 5h) == :shown
  expect truck.sign_for(about_gate(0, 3h), 5h) == replaced_by(1)
  expect truck.sign_for(Instruction { ..about_gate(3, 1h), deadline: 1h }, 5h) == replaced_by(1)

  // A copy of what was shown before its correction is still signed for as shown.
  expect truck.sign_for(about_gate(2, 2h), 5h) == :shown
  expect truck.screen == [about_gate(2, 2h), about_gate(1, 3h)]
}

test "instructions without a subject don't replace each other" {
  var truck = Truck.new(van, DepotId(0))
  for id in [1, 0] { expect truck.sign_for(instruction(id), 1h) == :shown }
}

fn withdrawal(id: Int) -> Instruction { Instruction { ..about_gate(id, 1h), text: none } }

test "whether there's anything to withdraw goes by what was shown, and not by what was dropped" {
  var truck = Truck.new(van, DepotId(0))
  expect truck.sign_for(Instruction { ..about_gate(0, 1h), deadline: 1h }, 2h)
    == :dropped(:too_late)
  expect truck.sign_for(withdrawal(2), 2h) == :dropped(:nothing_to_withdraw)
  expect truck.sign_for(withdrawal(1), 2h) == replaced_by(2)
  expect truck.sign_for(about_gate(4, 1h), 2h) == :shown
  expect truck.sign_for(withdrawal(3), 2h) == replaced_by(4)
  expect truck.sign_for(Instruction { ..about_gate(5, 1h), deadline: 1h }, 2h)
    == :dropped(:too_late)
  expect truck.sign_for(withdrawal(6), 2h) == :shown
  expect truck.sign_for(withdrawal(7), 2h) == :dropped(:nothing_to_withdraw)
}
