// An instruction on its way to a truck, and the trail that it has followed.
import ./ids { DepotId, InstructionId, TruckId }
import ./pointers { Pointer }

pub data Instruction {
  id: InstructionId,
  truck: TruckId,
  sent_at: Duration,  // The time on its line, though it may be handed in later.
  text: Text?,        // A withdrawal has none.
  subject: Text? = none,
  deadline: Duration? = none,
}

pub fn Instruction.is_withdrawal(self) -> Bool { @text is none }

// Each truck's subjects are its own.
pub data Topic { truck: TruckId, subject: Text }

pub fn Instruction.topic(self) -> Topic? { Topic { truck: @truck, subject: try @subject } }

// Instructions are numbered in the file's order, so a tie goes to the later line.
pub fn Instruction.is_newer_than(self, other: Instruction) -> Bool {
  (@sent_at, @id) > (other.sent_at, other.id)
}

// This is a newer instruction for the same truck, on the same subject.
pub spec fn Instruction.replaces(self, other: Instruction) -> Bool {
  @truck == other.truck
    and @subject is not none
    and @subject == other.subject
    and (@sent_at > other.sent_at or (@sent_at == other.sent_at and Int(@id) > Int(other.id)))
}

// A deadline's own second is still in time.
pub fn Instruction.is_late(self, now: Duration) -> Bool {
  @deadline is some(deadline) and now > deadline
}

pub spec fn Instruction.is_in_time(self, at: Duration) -> Bool { at <= (@deadline else at) }

// What became of an instruction.
pub type Outcome = shown | dropped(Reason)
pub type Reason = replaced(by: InstructionId) | too_late | nothing_to_withdraw

// An instruction may need several chases. Their attempts are numbered from 1.
pub data ChaseId { instruction: InstructionId, attempt: Int }

pub data Chase { instruction: Instruction, attempt: Int, trail: Trail }

pub fn Chase.id(self) -> ChaseId {
  claim result.instruction == @instruction.id and result.attempt == @attempt

  ChaseId { instruction: @instruction.id, attempt: @attempt }
}

// Where a chase began, and each pointer that it has followed since.
pub type Trail { pub readonly origin: DepotId, pub readonly hops: List<Pointer> }
  // Move counts rise strictly. So a chase may come back to a depot, but only for a later visit of
  // the truck's.
  claim every later in 0..@hops.size {
    every earlier in 0..later { @hops[earlier].moves < @hops[later].moves }
  }
  // A chase can't go around in circles: after its first hop, it takes no more hops than the truck
  // has made moves.
  claim every at, hop in @hops { at <= hop.moves - @hops[0].moves }

pub fn Trail.new(origin: DepotId) -> Trail {
  claim result.origin == origin and result.hops.is_empty()

  Trail { origin, hops: [] }
}

// Returns the trail with one more hop, or none if the pointer would lead back in time.
pub fn Trail.following(self, pointer: Pointer) -> Trail? {
  claim (result is not none) == every hop in @hops { hop.moves < pointer.moves }
  claim if result is some(longer) {
    longer.origin == @origin and longer.hops == @hops + [pointer]
  }

  if not pointer.is_newer_than(@hops.last()) { return none }
  Trail { origin: @origin, hops: @hops + [pointer] }
}

pub spec fn Trail.passes(self, depot: DepotId) -> Bool {
  depot == @origin or any hop in @hops { hop.depot == depot }
}

// Each depot on the trail once, from its end back to its origin.
pub fn Trail.way_back(self) -> List<DepotId> {
  claim every depot: DepotId { result.has(depot) == @passes(depot) }

  var depots = Set<DepotId>()
  for hop in reverse @hops { depots.add(hop.depot) }
  depots.add(@origin)
  depots.keys()
}
