// What has really happened in a run, and what it takes for a packet to be true to that.
//
// No node can see this. It's only for claims: a node that has heard nothing false says nothing
// false, and what's true stays true, so it doesn't matter how late or often a packet arrives.
import ./chase { Chase, Instruction }
import ./ids { InstructionId, TruckId }
import ./pointers { Pointer }
import ./protocol { Crosslink, Effect, Event, Packet, Uplink }
import ./truck { Truck }

pub spec data Truth { trucks: List<Truck>, instructions: List<Instruction> }

// The truck really was at the pointer's depot after that move.
pub spec fn Truth.was_at(self, truck: TruckId, pointer: Pointer) -> Bool {
  @trucks.get(Int(truck)) is some(real) and real.journey.get(pointer.moves) == pointer.depot
}

// The scenario has this very instruction, with this truck and this text.
pub spec fn Truth.is_genuine(self, instruction: Instruction) -> Bool {
  @instructions.get(Int(instruction.id)) == instruction
}

// The instruction with this number is on its own truck's screen.
pub spec fn Truth.was_shown(self, id: InstructionId) -> Bool {
  instruction = @instructions.get(Int(id)) else return false
  @trucks.get(Int(instruction.truck)) is some(real) and real.screen.has(instruction)
}

pub spec fn Truth.fits_chase(self, chase: Chase) -> Bool {
  @is_genuine(chase.instruction)
    and every hop in chase.trail.hops { @was_at(chase.instruction.truck, hop) }
}

pub spec fn Truth.fits_uplink(self, from: TruckId, message: Uplink) -> Bool {
  match message {
    :hello(pointer) | :goodbye(pointer) => @was_at(from, pointer)
    :receipt(_, chase, here) =>
      chase.instruction.truck == from and @was_at(from, here) and @was_shown(chase.instruction.id)
  }
}

pub spec fn Truth.fits_crosslink(self, message: Crosslink) -> Bool {
  match message {
    :chase(_, chase) => @fits_chase(chase)
    :lead(_, truck, pointer) => @was_at(truck, pointer)
    :shortcut(delivery) =>
      @was_at(delivery.truck, delivery.caught_at) and @was_shown(delivery.chase.instruction)
    :taken(_) | :query(_, _, _) => true
  }
}

pub spec fn Truth.fits_packet(self, packet: Packet) -> Bool {
  match packet {
    :up(from, _, message) => @fits_uplink(from, message)
    :across(_, _, message) => @fits_crosslink(message)
    :down(_, _, :offer(_, chase)) => @fits_chase(chase)
    :down(_, _, :welcome(_)) => true
  }
}

pub spec fn Truth.fits_event(self, id: InstructionId, event: Event) -> Bool {
  if event is :shown(_) | :copy_ignored | :confirmed { @was_shown(id) }
}

pub spec fn Truth.fits_effect(self, effect: Effect) -> Bool {
  match effect {
    :send(packet) => @fits_packet(packet)
    :note(chase, _, event) => @fits_event(chase.instruction, event)
    :set_timer(_, _) => true
  }
}

pub spec fn Truth.fits_effects(self, effects: [Effect]) -> Bool {
  every effect in effects { @fits_effect(effect) }
}
