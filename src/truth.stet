// What has really happened in a run, and what it takes for a packet to be true to that.
//
// No node can see this. It's only for claims: a node that has heard nothing false says nothing
// false, and what's true stays true, so it doesn't matter how late or often a packet arrives.
import ./chase { Chase, Instruction, Outcome }
import ./ids { InstructionId, TruckId }
import ./pointers { Pointer }
import ./protocol { Crosslink, Effect, Event, Packet, Uplink }
import ./truck { Truck }

pub spec data Truth { trucks: List<Truck>, instructions: List<Instruction> }

// The truck really was at the pointer's depot after that move.
pub spec fn Truth.was_at(self, truck: TruckId, pointer: Pointer) -> Bool {
  @trucks.get(Int(truck)) is some(real) and real.journey.get(pointer.moves) == pointer.depot
}

// The scenario has this very instruction, with this truck and this text.
pub spec fn Truth.is_genuine(self, instruction: Instruction) -> Bool {
  @instructions.get(Int(instruction.id)) == instruction
}

// What its own truck did with the instruction that has this number, if that has reached it.
pub spec fn Truth.outcome(self, id: InstructionId) -> Outcome? {
  instruction = try @instructions.get(Int(id))
  real = try @trucks.get(Int(instruction.truck))
  real.outcomes.get(id)
}

pub spec fn Truth.has_arrived(self, id: InstructionId) -> Bool { @outcome(id) is not none }

pub spec fn Truth.fits_chase(self, chase: Chase) -> Bool {
  @is_genuine(chase.instruction)
    and every hop in chase.trail.hops { @was_at(chase.instruction.truck, hop) }
}

pub spec fn Truth.fits_uplink(self, from: TruckId, message: Uplink) -> Bool {
  match message {
    :hello(pointer) | :goodbye(pointer) => @was_at(from, pointer)
    :receipt(_, chase, here, outcome) => chase.instruction.truck == from
      and @was_at(from, here)
      and @outcome(chase.instruction.id) == outcome
  }
}

pub spec fn Truth.fits_crosslink(self, message: Crosslink) -> Bool {
  match message {
    :chase(_, chase) => @fits_chase(chase)
    :lead(_, truck, pointer) => @was_at(truck, pointer)
    :shortcut(delivery) => @was_at(delivery.truck, delivery.caught_at)
      and @outcome(delivery.chase.instruction) == delivery.outcome
    :taken(_) | :query(_, _, _) => true
  }
}

pub spec fn Truth.fits_packet(self, packet: Packet) -> Bool {
  match packet {
    :up(from, _, message) => @fits_uplink(from, message)
    :across(_, _, message) => @fits_crosslink(message)
    :down(_, _, :offer(_, chase)) => @fits_chase(chase)
    :down(_, _, :welcome(_)) => true
  }
}

pub spec fn Truth.fits_event(self, id: InstructionId, event: Event) -> Bool {
  match event {
    :shown(_) => @outcome(id) == :shown
    :dropped(reason, _) => @outcome(id) == :dropped(reason)
    :confirmed(outcome) => @outcome(id) == outcome
    :copy_ignored => @has_arrived(id)
    else => true
  }
}

pub spec fn Truth.fits_effect(self, effect: Effect) -> Bool {
  match effect {
    :send(packet) => @fits_packet(packet)
    :note(chase, _, event) => @fits_event(chase.instruction, event)
    :set_timer(_, _) => true
  }
}

pub spec fn Truth.fits_effects(self, effects: [Effect]) -> Bool {
  every effect in effects { @fits_effect(effect) }
}
