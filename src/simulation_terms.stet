// The terms that a simulation's claims use. None of this is built into the program.
part of simulation

spec fn Simulation.truth(self) -> Truth { Truth { trucks: @trucks, instructions: @instructions } }

spec fn is_true(happening: Happening, truth: Truth) -> Bool {
  match happening {
    :action(action) => if action is :tell(_, instruction) { truth.is_genuine(instruction) }
    :arrival(packet) => truth.fits_packet(packet)
    :alarm(_) => true
  }
}

spec fn Site.fits(self, truth: Truth) -> Bool {
  @depot.fits(truth) and every instruction in @unsubmitted { truth.is_genuine(instruction) }
}

spec fn site_stays_true(truth: Truth, before: Site, after: Site, effects: [Effect]) -> Bool {
  if before.fits(truth) {
    after.fits(truth) and truth.fits_effects(effects) and every instruction: Instruction {
      if before.keeps(instruction) {
        after.keeps(instruction) or truth.has_arrived(instruction.id)
      }
    }
  }
}

// The instruction is in the depot's outbox, or a manager has it ready for when the depot is back.
pub spec fn Site.keeps(self, instruction: Instruction) -> Bool {
  @depot.outbox.get(instruction.id)?.instruction == instruction or @unsubmitted.has(instruction)
}

pub spec fn Simulation.is_on_screen(self, instruction: Instruction) -> Bool {
  @trucks.get(Int(instruction.truck)) is some(truck) and truck.screen.has(instruction)
}

pub spec fn Simulation.has_reached_truck(self, instruction: Instruction) -> Bool {
  @truth().is_genuine(instruction) and @truth().has_arrived(instruction.id)
}

// The instruction has reached its truck, or is still kept where it was handed in.
pub spec fn Simulation.accounts_for(self, via: DepotId, instruction: Instruction) -> Bool {
  @has_reached_truck(instruction)
    or (@sites.get(Int(via)) is some(site) and site.keeps(instruction))
}

// The instruction hasn't reached its truck, is still in time and isn't replaced at its first depot.
pub spec fn Simulation.is_waiting(self, via: DepotId, instruction: Instruction) -> Bool {
  not @has_reached_truck(instruction)
    and @sites.get(Int(via)) is some(site)
    and site.depot.wants(instruction, @now)
}

// The truck dropped it for this reason, or it hasn't reached the truck and its first depot did.
pub spec fn Simulation.is_dropped(
  self,
  via: DepotId,
  instruction: Instruction,
  reason: Reason,
) -> Bool {
  if @has_reached_truck(instruction) {
    @truth().outcome(instruction.id) == :dropped(reason)
  } else {
    @sites.get(Int(via)) is some(site) and site.depot.is_first_reason(reason, instruction, @now)
  }
}

// A depot that was down did nothing, and nothing changed.
spec fn idles_if_down(
  depot: DepotId,
  before: Simulation,
  after: Simulation,
  effects: [Effect],
) -> Bool {
  if before.sites.get(Int(depot)) is some(site) and not site.is_up {
    effects == [] and identical(after, before)
  }
}

// The step is on the agenda, at its own time.
spec fn Simulation.awaits(self, step: Step) -> Bool {
  any item in @agenda.items() {
    item.at == step.at and item.happening.value == :action(step.action)
  }
}

// This run has the scenario's instructions, and each that's due by now has arrived or is kept.
pub spec fn Simulation.is_run_of(self, scenario: Scenario) -> Bool {
  @instructions == scenario.instructions and every step in scenario.steps {
    if step.at <= @now and step.action is :tell(via, instruction) {
      @accounts_for(via, instruction)
    }
  }
}
