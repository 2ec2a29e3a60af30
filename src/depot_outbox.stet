// How a depot keeps the instructions that managers hand it, and when it begins a chase for one.
part of depot

// How long an instruction's first depot waits to hear of a delivery, before it chases again.
table retry_delay(timed_chases: Int) -> Duration {
  1    => 5m
  2    => 10m
  3    => 20m
  4    => 40m
  else => 1h
}

// A hello's chase is extra. Every other is timed: it begins the wait for the next timed one.
type ChaseKind = timed | extra

// An instruction that a manager gave to this depot, with its counts of all chases and timed ones.
// It stays in the outbox when it's no longer chased, as a chase that's under way may bring news.
pub data Unconfirmed { instruction: Instruction, attempts: Int = 0, timed_chases: Int = 0 }

// Why this depot would begin no chase for an instruction. Of two reasons, it gives the earlier.
pub fn Depot.reason_to_drop(self, instruction: Instruction, now: Duration) -> Reason? {
  claim (result is none) == @wants(instruction, now)
  claim if result is some(reason) { @is_first_reason(reason, instruction, now) }

  match (@ledger.first_replacement(instruction), instruction.is_late(now)) {
    (some(newer), true) if instruction.is_late(newer.at) => :too_late
    (some(newer), _) => :replaced(newer.instruction.id)
    (none, true) => :too_late
    (none, false) => none
  }
}

// Takes an instruction from a manager. This depot chases it until it hears what the truck did, or
// has a reason to drop it.
pub fn Depot.submit(edit self, instruction: Instruction, now: Duration) -> List<Effect> {
  claim every truth: Truth {
    if truth.is_genuine(instruction) { stays_true(truth, old self, self, result) }
  }

  claim @outbox.get(instruction.id)?.instruction == instruction
  claim @chases_if_wanted(instruction.id, :timed, now, result) and @sends_only_first_steps(result)
  claim @begins_only_wanted(old self, now, result)
  claim @ledger.history == old @ledger.history + [Received { instruction, at: now }]

  @keep(instruction, now)
  @start_chase(instruction.id, :timed, now)
}

pub fn Depot.confirmation_due(edit self, previous: TimedChase, now: Duration) -> List<Effect> {
  claim every truth: Truth { stays_true(truth, old self, self, result) }
  claim @begins_only_wanted(old self, now, result)
  claim if (old self).awaits(:confirmation_due(@id, previous)) {
    @chases_if_wanted(previous.instruction, :timed, now, result) and @sends_only_first_steps(result)
  } else {
    result == []
  }

  is_latest = @outbox.get(previous.instruction)?.timed_chases == previous.number
  if is_latest { @start_chase(previous.instruction, :timed, now) } else { [] }
}

// Takes what managers have kept for this depot, oldest first. It begins no chase until it has them
// all, since any of them may replace another instruction.
pub fn Depot.restart(edit self, waiting: [Instruction], now: Duration) -> List<Effect> {
  claim every truth: Truth {
    if waiting.all(instruction => truth.is_genuine(instruction)) {
      stays_true(truth, old self, self, result)
    }
  }

  claim every instruction in waiting { @outbox.has(instruction.id) }
  claim every id, _ in @outbox { @chases_if_wanted(id, :timed, now, result) }
  claim @sends_only_first_steps(result)
  claim @begins_only_wanted(old self, now, result)
  claim @ledger.history
    == old @ledger.history + waiting.map(instruction => Received { instruction, at: now })

  ids = @outbox.keys().sorted() + waiting.map(instruction => instruction.id)
  for instruction in waiting {
    invariant every id, _ in @outbox { ids.has(id) }

    @keep(instruction, now)
  }

  @start_chases(ids, :timed, now)
}

fn Depot.keep(edit self, instruction: Instruction, now: Duration) {
  claim @ledger.history == old @ledger.history + [Received { instruction, at: now }]

  @outbox[instruction.id] = Unconfirmed { instruction }
  @outbox_by_truck.get_or_insert(instruction.truck, []).push(instruction.id)
  @ledger.record(instruction, now)
}

// Lets go of an instruction that has reached its truck, and returns whether it was still kept here.
fn Depot.confirm(edit self, id: InstructionId) -> Bool { @outbox.swap_remove(id) is not none }

fn Depot.start_chases(
  edit self,
  ids: [InstructionId],
  kind: ChaseKind,
  now: Duration,
) -> List<Effect> {
  claim every truth: Truth { stays_true(truth, old self, self, result) }
  claim every id in ids { @chases_if_wanted(id, kind, now, result) }
  claim if kind is :extra { @keeps_timetable(old self, result) }
  claim @holds_all_of(old self)
  claim @sends_only_first_steps(result) and @begins_only_wanted(old self, now, result)
  claim @routes_like(old self)
  claim every other: InstructionId {
    ids.has(other) or @outbox.get(other) == (old @outbox).get(other)
  }

  var effects = List<Effect>()
  for done, id in ids {
    invariant every earlier in 0..done { @chases_if_wanted(ids[earlier], kind, now, effects) }
    invariant @sends_only_first_steps(effects) and @holds_all_of(old self)
    invariant @begins_only_wanted(old self, now, effects) and identical(@ledger, old @ledger)

    effects += @start_chase(id, kind, now)
  }

  effects
}

fn Depot.start_chase(edit self, id: InstructionId, kind: ChaseKind, now: Duration) -> List<Effect> {
  claim every truth: Truth { stays_true(truth, old self, self, result) }
  claim @chases_if_wanted(id, kind, now, result) and @sends_only_first_steps(result)
  claim if kind is :extra { @keeps_timetable(old self, result) }
  claim @begins_only_wanted(old self, now, result) and @holds_all_of(old self)
  claim @routes_like(old self)
  claim every other: InstructionId {
    other == id or @outbox.get(other) == (old @outbox).get(other)
  }

  Unconfirmed { instruction, attempts, timed_chases } =
    @outbox.get(id) else panic("only an instruction in the outbox is chased")
  if @reason_to_drop(instruction, now) is not none { return [] }

  chase = Chase { instruction, attempt: attempts + 1, trail: Trail.new(@id) }
  @outbox[id].attempts = chase.attempt
  if kind is :extra { return @relay(chase) }

  timed = TimedChase { instruction: id, number: timed_chases + 1 }
  @outbox[id].timed_chases = timed.number
  retry: Effect = :set_timer(retry_delay(timed.number), :confirmation_due(@id, timed))
  @relay(chase) + [retry]
}
