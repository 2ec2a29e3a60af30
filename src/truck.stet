// The rules that a truck follows.
import ./chase { Chase, Instruction, Outcome }
import ./ids { DepotId, InstructionId, TruckId }
import ./ledger { Ledger, Received }
import ./pointers { Pointer }
import ./protocol { Downlink, Effect, Event, Ticket }

const hello_interval = 1m

pub type Truck {
  pub readonly id: TruckId,
  pub readonly position: Pointer,
  pub readonly journey: ProofOnly<List<DepotId>>,  // Where it was after each move, from move 0.
  is_welcomed: Bool = false,
  pub readonly screen: List<Instruction> = [],  // All that the driver has been shown, in order.
  pub readonly outcomes: Map<InstructionId, Outcome> = Map(),  // Of all that has reached it.
  pub readonly arrived: Ledger = Ledger.new(),  // Their first copies.
  standing: Set<Text> = Set(),  // The subjects on which it has something to withdraw.
}
  // The journey ends where the truck is, and its past is never rewritten.
  claim @journey.size == @position.moves + 1 and @journey.last() == @position.depot
  claim every method { (old @journey).is_prefix_of(@journey) and @id == old @id }
  // No instruction is shown twice.
  claim every later in 0..@screen.size {
    every earlier in 0..later { @screen[earlier].id != @screen[later].id }
  }
  // No other truck's instruction is shown.
  claim every instruction in @screen { instruction.truck == @id }
  claim every id: InstructionId { (@outcomes.get(id) == :shown) == is_on(@screen, id) }
  // Nothing is wiped from the screen, to be shown again later.
  claim every method { (old @screen).is_prefix_of(@screen) }
  // Nothing is shown after its deadline, or after a newer instruction on its subject has arrived.
  claim every n, first_copy in @arrived.history {
    if @outcomes.get(first_copy.instruction.id) == :shown {
      first_copy.instruction.is_in_time(first_copy.at) and every earlier in 0..n {
        not @arrived.history[earlier].instruction.replaces(first_copy.instruction)
      }
    }
  }
  // So the driver never reads an instruction below its own correction.
  claim every later in 0..@screen.size {
    every earlier in 0..later { not @screen[earlier].replaces(@screen[later]) }
  }
  claim every instruction in @screen { @arrived.has(instruction) }
  claim every id: InstructionId {
    @outcomes.has(id) == any first_copy in @arrived.history { first_copy.instruction.id == id }
  }
  claim every subject: Text { @standing.has(subject) == is_standing(@screen, subject) }
  // The truck never changes its mind, or forgets what has arrived.
  claim every method { (old @arrived.history).is_prefix_of(@arrived.history) }
  claim every method {
    every id, outcome in old @outcomes { @outcomes.get(id) == outcome }
  }

pub spec fn is_on(screen: [Instruction], id: InstructionId) -> Bool {
  any instruction in screen { instruction.id == id }
}

// The last thing shown on this subject was a tell.
spec fn is_standing(screen: [Instruction], subject: Str) -> Bool {
  last = screen.last() else return false
  if last.subject == subject {
    last.text is not none
  } else {
    is_standing(screen[..screen.size - 1], subject)
  }
}

// An instruction is dropped for the first reason that fits, or else shown.
spec fn Truck.is_due(self, outcome: Outcome, instruction: Instruction, now: Duration) -> Bool {
  if @arrived.has_replacement(instruction) {
    any newer in @arrived.history {
      outcome == :dropped(:replaced(newer.instruction.id))
        and @arrived.is_newest_replacement(newer, instruction)
    }
  } else if not instruction.is_in_time(now) {
    outcome == :dropped(:too_late)
  } else if instruction.text is not none
      or (instruction.subject is some(subject) and is_standing(@screen, subject)) {
    outcome == :shown
  } else {
    outcome == :dropped(:nothing_to_withdraw)
  }
}

pub fn Truck.new(id: TruckId, start: DepotId) -> Truck {
  Truck { id, position: Pointer { depot: start, moves: 0 }, journey: proof_only([start]) }
}

// Announces the truck to its depot. It does that until it's welcomed, as the depot may be down.
pub fn Truck.say_hello(self) -> List<Effect> {
  [
    :send(:up(@id, @position.depot, :hello(@position))),
    :set_timer(hello_interval, :repeat_hello(@id, @position.moves)),
  ]
}

pub fn Truck.repeat_hello(self, moves: Int) -> List<Effect> {
  if moves == @position.moves and not @is_welcomed { @say_hello() } else { [] }
}

pub fn Truck.move_to(edit self, next: DepotId) -> List<Effect> {
  // Each move gets a count of its own, even if it's back to an earlier depot.
  claim @position.depot == next and @position.moves == old @position.moves + 1

  // The depot that it leaves is told where it went, and the new one that it has come.
  claim result.has(:send(:up(@id, old @position.depot, :goodbye(@position))))
  claim result.has(:send(:up(@id, next, :hello(@position))))

  left = @position.depot
  @position = Pointer { depot: next, moves: @position.moves + 1 }
  @journey = proof_only(@journey + [next])
  @is_welcomed = false
  goodbye: Effect = :send(:up(@id, left, :goodbye(@position)))
  [goodbye] + @say_hello()
}

pub fn Truck.receive(edit self, message: Downlink, now: Duration) -> List<Effect> {
  // An instruction that catches up with its truck is judged the first time, and only then.
  claim if message is :offer(_, Chase { instruction, .. }) and instruction.truck == @id {
    if (old @outcomes).has(instruction.id) {
      identical(self, old self)
    } else {
      @outcomes.get(instruction.id) is some(outcome)
        and (old self).is_due(outcome, instruction, now)
        and @arrived.history == old @arrived.history + [Received { instruction, at: now }]
    }
  }

  // It signs for every copy, with the whole trail that the shortcuts have to go back along.
  claim if message is :offer(ticket, chase) and chase.instruction.truck == @id {
    @outcomes.get(chase.instruction.id) is some(outcome)
      and result.has(:send(:up(@id, @position.depot, :receipt(ticket, chase, @position, outcome))))
  }

  // The truck signs only for what it really did.
  claim every effect in result {
    if effect is :send(:up(_, _, :receipt(_, chase, _, outcome))) {
      @outcomes.get(chase.instruction.id) == outcome
    }
  }

  // It reports a showing just when the screen gains an instruction.
  claim result.count(effect => effect is :note(_, _, :shown(_))) == @screen.size - old @screen.size

  match message {
    :welcome(moves) => {
      if moves == @position.moves { @is_welcomed = true }
      []
    }
    :offer(ticket, chase) => @accept(ticket, chase, now)
  }
}

// A copy is signed for too, since the first receipt may have been lost.
fn Truck.accept(edit self, ticket: Ticket, chase: Chase, now: Duration) -> List<Effect> {
  if chase.instruction.truck != @id { return [] }

  earlier = copy @outcomes.get(chase.instruction.id)
  outcome = earlier else @take_in(chase.instruction, now)
  event: Event = match outcome {
    _ if earlier is not none => :copy_ignored
    :shown => :shown(chase.trail)
    :dropped(reason) => :dropped(reason, Box.of(chase.trail))
  }

  [
    :note(chase.id(), @position.depot, event),
    :send(:up(@id, @position.depot, :receipt(ticket, chase, @position, outcome))),
  ]
}

// Shows or drops an instruction that has arrived for the first time.
fn Truck.take_in(edit self, instruction: Instruction, now: Duration) -> Outcome {
  proved require instruction.truck == @id and not @outcomes.has(instruction.id)

  outcome = @judge(instruction, now)
  @outcomes[instruction.id] = outcome
  @arrived.record(instruction, now)
  if outcome is not :shown { return outcome }

  @screen.push(instruction)
  if instruction.subject is some(subject) {
    if instruction.is_withdrawal() {
      _ = @standing.swap_remove(subject)
    } else {
      @standing.add(subject)
    }
  }

  outcome
}

fn Truck.judge(self, instruction: Instruction, now: Duration) -> Outcome {
  claim @is_due(result, instruction, now)

  if @arrived.newest_replacement(instruction) is some(newer) {
    return :dropped(:replaced(newer.instruction.id))
  }

  if instruction.is_late(now) { return :dropped(:too_late) }
  can_withdraw = instruction.subject is some(subject) and @standing.has(subject)
  if instruction.is_withdrawal() and not can_withdraw { return :dropped(:nothing_to_withdraw) }
  :shown
}
