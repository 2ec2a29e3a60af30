// Values that several modules' tests use.
import ./chase { Chase, Instruction, Trail }
import ./ids { DepotId, InstructionId, TruckId }
import ./pointers { Pointer }
import ./protocol { Effect, Event, Packet }

pub const van = TruckId(0)

pub fn pointer(depot: Int, moves: Int) -> Pointer { Pointer { depot: DepotId(depot), moves } }

pub fn trail(origin: Int, hops: [Pointer]) -> Trail {
  var followed = Trail.new(DepotId(origin))
  for hop in hops {
    followed = followed.following(hop) else panic("the hops have to rise")
  }

  followed
}

pub fn instruction(id: Int) -> Instruction {
  Instruction { id: InstructionId(id), truck: van, sent_at: 0s, text: "Collect load {id}" }
}

pub fn about_gate(id: Int, sent_at: Duration) -> Instruction {
  Instruction { ..instruction(id), sent_at, subject: "gate" }
}

// The first chase of instruction 0.
pub fn chase_along(origin: Int, hops: [Pointer]) -> Chase {
  Chase { instruction: instruction(0), attempt: 1, trail: trail(origin, hops) }
}

pub fn packets(effects: [Effect]) -> List<Packet> {
  effects.filter_map(effect => if effect is :send(packet) { packet } else { none })
}

pub fn events(effects: [Effect]) -> List<Event> {
  effects.filter_map(effect => if effect is :note(_, _, event) { event } else { none })
}

pub fn depots(numbers: [Int]) -> List<DepotId> { numbers.map(number => DepotId(number)) }
