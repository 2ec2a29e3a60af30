// The terms that a depot's claims use. None of this is built into the program.
part of depot

// Passing chases on.

// The chase that an effect sends to a depot or a truck, if it does.
spec fn chase_sent(effect: Effect) -> Chase? {
  match effect {
    :send(:across(_, _, :chase(_, chase))) | :send(:down(_, _, :offer(_, chase))) => chase
    else => none
  }
}

spec fn sends_no_chase(effects: [Effect]) -> Bool {
  every effect in effects { chase_sent(effect) is none }
}

// The effect takes the chase where this depot's pointer leads: to the truck if that's here, and
// otherwise to the depot that it names, with the pointer added to the trail.
spec fn Depot.is_next_step(self, chase: Chase, effect: Effect) -> Bool {
  pointer = @pointers.get(chase.instruction.truck) else return false
  match effect {
    :send(:down(from, to, :offer(_, offered))) =>
      from == @id == pointer.depot and to == chase.instruction.truck and offered == chase
    :send(:across(from, to, :chase(_, onward))) => from == @id
      and to == pointer.depot
      and to != @id
      and onward.instruction == chase.instruction
      and onward.attempt == chase.attempt
      and onward.trail.origin == chase.trail.origin
      and onward.trail.hops == chase.trail.hops + [pointer]
    else => false
  }
}

// This depot's pointer says that the truck is here, or is newer than all that the chase has
// followed.
spec fn Depot.knows_way(self, chase: Chase) -> Bool {
  @pointers.get(chase.instruction.truck) is some(pointer)
    and (pointer.depot == @id or every hop in chase.trail.hops { hop.moves < pointer.moves })
}

// No chase is sent but this one, and it only on its next step.
spec fn Depot.sends_only(self, chase: Chase, effects: [Effect]) -> Bool {
  every effect in effects { chase_sent(effect) is none or @is_next_step(chase, effect) }
}

// The chase is sent on if this depot knows the way, and otherwise a search begins.
spec fn Depot.advances(self, chase: Chase, effects: [Effect]) -> Bool {
  if @knows_way(chase) {
    any effect in effects { @is_next_step(chase, effect) }
  } else {
    any effect in effects { effect is :note(id, _, :searched(_, _)) and id == chase.id() }
  }
}

// This chase has come here before, by the same pointer.
spec fn Depot.is_repeat(self, chase: Chase) -> Bool {
  chase.trail.hops.last() is some(followed) and @chases_seen.has((chase.id(), followed))
}

// Each chase that the other holds is held here too, at the same stage.
spec fn Depot.holds_all_of(self, other: Depot) -> Bool {
  every ticket, held in other.held { @held.get(ticket) == held }
}

// Both would send any chase the same way, and take the same ones for repeats. Beginning a chase
// keeps that, so what's claimed of one chase's first step still holds once others have begun.
spec fn Depot.routes_like(self, before: Depot) -> Bool {
  @id == before.id
    and identical(@pointers, before.pointers)
    and identical(@chases_seen, before.chases_seen)
}

// A shortcut goes to every other depot on the trail, however long that is.
spec fn Depot.sends_shortcuts(
  self,
  chase: Chase,
  caught_at: Pointer,
  outcome: Outcome,
  effects: [Effect],
) -> Bool {
  delivery = Delivery { chase: chase.id(), truck: chase.instruction.truck, caught_at, outcome }
  every depot: DepotId {
    if depot != @id and chase.trail.passes(depot) {
      effects.has(:send(:across(@id, depot, :shortcut(delivery))))
    }
  }
}

// Keeping instructions, and beginning chases.

// An instruction's latest chase sets out. If it's timed, so does a timer that begins another within
// the hour in case it's lost.
spec fn Depot.begins_chase(self, id: InstructionId, kind: ChaseKind, effects: [Effect]) -> Bool {
  entry = @outbox.get(id) else return false
  chase = Chase { instruction: entry.instruction, attempt: entry.attempts, trail: Trail.new(@id) }
  retry: Timer = :confirmation_due(@id, TimedChase { instruction: id, number: entry.timed_chases })
  @advances(chase, effects)
    and if kind is :timed {
      any effect in effects {
        effect is :set_timer(wait, timer) and wait <= 1h and timer == retry
      }
    }
}

// This is the timer for an instruction's next timed chase, and not one that's out of date.
spec fn Depot.awaits(self, timer: Timer) -> Bool {
  timer is :confirmation_due(_, previous)
    and @outbox.get(previous.instruction)?.timed_chases == previous.number
}

// The same timers as before will begin chases, and no more of that kind are set.
spec fn Depot.keeps_timetable(self, before: Depot, effects: [Effect]) -> Bool {
  (every timer: Timer { @awaits(timer) == before.awaits(timer) })
    and every effect in effects { effect is not :set_timer(_, :confirmation_due(_, _)) }
}

// The instruction is in time, and this depot has been handed nothing newer on its subject.
pub spec fn Depot.wants(self, instruction: Instruction, now: Duration) -> Bool {
  instruction.is_in_time(now) and not @ledger.has_replacement(instruction)
}

// The reason is true, and the other one didn't come before it.
pub spec fn Depot.is_first_reason(
  self,
  reason: Reason,
  instruction: Instruction,
  now: Duration,
) -> Bool {
  match reason {
    :replaced(by) => any newer in @ledger.history {
      newer.instruction.id == by
        and @ledger.is_first_replacement(newer, instruction)
        and instruction.is_in_time(min(newer.at, now))
    }
    :too_late => not instruction.is_in_time(now)
      and if @ledger.has_replacement(instruction) {
        any newer in @ledger.history {
          @ledger.is_first_replacement(newer, instruction) and not instruction.is_in_time(newer.at)
        }
      }
    :nothing_to_withdraw => false
  }
}

// Nothing that's replaced or late is sent, or is newly held to be sent after a search.
pub spec fn Depot.begins_only_wanted(
  self,
  before: Depot,
  now: Duration,
  effects: [Effect],
) -> Bool {
  (every effect in effects {
    if chase_sent(effect) is some(sent) { @wants(sent.instruction, now) }
  })
    and every ticket, held in @held {
      before.held.get(ticket) == held or @wants(held.chase.instruction, now)
    }
}

// A chase begins, unless the instruction is replaced or late.
spec fn Depot.chases_if_wanted(
  self,
  id: InstructionId,
  kind: ChaseKind,
  now: Duration,
  effects: [Effect],
) -> Bool {
  entry = @outbox.get(id) else return false
  if @wants(entry.instruction, now) { @begins_chase(id, kind, effects) }
}

// That goes for every instruction that was in the outbox for this truck.
spec fn Depot.chases_all_for(
  self,
  before: Depot,
  truck: TruckId,
  now: Duration,
  effects: [Effect],
) -> Bool {
  every id, entry in before.outbox {
    if entry.instruction.truck == truck { @chases_if_wanted(id, :extra, now, effects) }
  }
}

// Each chase that's sent takes its first step, along this depot's pointer.
spec fn Depot.sends_only_first_steps(self, effects: [Effect]) -> Bool {
  every effect in effects {
    if chase_sent(effect) is some(sent) {
      @is_next_step(Chase { ..sent, trail: Trail.new(@id) }, effect)
    }
  }
}

// No chase is sent or newly held, and no list is pruned.
spec fn Depot.begins_nothing(self, before: Depot, effects: [Effect]) -> Bool {
  sends_no_chase(effects) and before.holds_all_of(self) and @pruned_at == before.pruned_at
}

// The depot remembers where a truck says that it is or went, but doesn't take that for a hello.
spec fn Depot.takes_news(
  self,
  before: Depot,
  truck: TruckId,
  news: Pointer,
  effects: [Effect],
) -> Bool {
  @pointers.has_caught_up(truck, news)
    and @hellos_heard == before.hellos_heard
    and @begins_nothing(before, effects)
}

// Staying true to what has really happened.

// Nothing that this depot keeps is false.
pub spec fn Depot.fits(self, truth: Truth) -> Bool {
  (every truck, pointer in @pointers.by_truck { truth.was_at(truck, pointer) })
    and (every _, held in @held { truth.fits_chase(held.chase) })
    and (every given in @ledger.history { truth.is_genuine(given.instruction) })
    and every id, entry in @outbox {
      entry.instruction.id == id and truth.is_genuine(entry.instruction)
    }
}

// If a depot knew nothing false before a step, it knows and says nothing false after it, and has
// let go of no instruction that hasn't reached its truck.
pub spec fn stays_true(truth: Truth, before: Depot, after: Depot, effects: [Effect]) -> Bool {
  if before.fits(truth) {
    after.fits(truth)
      and truth.fits_effects(effects)
      and every id, _ in before.outbox { after.outbox.has(id) or truth.has_arrived(id) }
  }
}
