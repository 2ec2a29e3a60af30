// What a depot does when a truck pulls in: it begins an extra chase for what's in the outbox.
part of depot

// The whole rule for a hello, which `hear_truck` claims.
spec fn Depot.obeys_hello(
  self,
  before: Depot,
  truck: TruckId,
  here: Pointer,
  now: Duration,
  effects: [Effect],
) -> Bool {
  is_welcomed = effects.first() == :send(:down(@id, truck, :welcome(here.moves)))
  is_remembered = @pointers.has_caught_up(truck, here)
    and @hellos_heard == before.hellos_heard + [(truck, here.moves)]

  // If the hello counts, and time runs forward, nothing that's kept for its truck is left to wait.
  begins_its_chases = if before.is_hello_that_counts(truck, here) {
    @pruned_at <= max(before.pruned_at, now)
      and if now >= before.pruned_at { @chases_all_for(before, truck, now, effects) }
  } else {
    @begins_nothing(before, effects)
  }

  // It disturbs no timed chase, none that's under way, and no other truck's instruction.
  leaves_the_rest = @keeps_timetable(before, effects)
    and @holds_all_of(before)
    and every id, entry in before.outbox {
      entry.instruction.truck == truck or @outbox.get(id) == entry
    }

  is_welcomed
    and is_remembered
    and begins_its_chases
    and @begins_only_wanted(before, now, effects)
    and @sends_only_first_steps(effects)
    and leaves_the_rest
}

// This is the first hello that the depot has heard for its move, and it knows of no later move.
// Other news of the same move makes no difference.
spec fn Depot.is_hello_that_counts(self, truck: TruckId, here: Pointer) -> Bool {
  not @hellos_heard.has((truck, here.moves))
    and if @pointers.get(truck) is some(known) { known.moves <= here.moves }
}

fn Depot.hear_hello(edit self, truck: TruckId, here: Pointer, now: Duration) -> List<Effect> {
  has_moved_on = @pointers.get(truck) is some(known) and known.is_newer_than(here)
  @pointers.learn(truck, here)
  is_first = @latest_hellos.learn(truck, here)
  @hellos_heard = proof_only(@hellos_heard + [(truck, here.moves)])
  welcome: Effect = :send(:down(@id, truck, :welcome(here.moves)))
  if has_moved_on or not is_first { return [welcome] }
  [welcome] + @start_extra_chases(truck, now)
}

// Begins a chase for each instruction that's waiting here for a truck that has just pulled in.
fn Depot.start_extra_chases(edit self, truck: TruckId, now: Duration) -> List<Effect> {
  claim every truth: Truth { stays_true(truth, old self, self, result) }
  claim @pruned_at <= max(old @pruned_at, now)
  claim @holds_all_of(old self) and @keeps_timetable(old self, result)
  claim if now >= old @pruned_at { @chases_all_for(old self, truck, now, result) }
  claim @sends_only_first_steps(result) and @begins_only_wanted(old self, now, result)
  claim @routes_like(old self)
  claim every id, entry in old @outbox {
    entry.instruction.truck == truck or @outbox.get(id) == entry
  }

  listed = @outbox_by_truck.get(truck) else return []
  ids = listed.filter(id => @is_waiting_for(truck, id, now)).sorted()
  @pruned_at = proof_only(max(@pruned_at, now))
  @outbox_by_truck[truck] = ids
  @start_chases(ids, :extra, now)
}

// The number comes from this truck's list, but it would stay there if it were handed in again for
// another truck. No scenario does that. Checking the truck lets a depot's claims hold regardless.
fn Depot.is_waiting_for(self, truck: TruckId, id: InstructionId, now: Duration) -> Bool {
  entry = @outbox.get(id) else return false
  entry.instruction.truck == truck and @reason_to_drop(entry.instruction, now) is none
}
