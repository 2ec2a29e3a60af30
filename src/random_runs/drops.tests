// Checks storms that have corrections, withdrawals and deadlines against a plain model. It takes
// from a run only when each instruction first reached its truck, and works out the rest.
import random
import ../chase { Instruction, Outcome }
import ../report
import ../scenario { Scenario }
import ../simulation { Simulation }
import ./checks { check_chases, check_showings }
import ./draws { corrections, draw_depot_count, network_repairs, storm }
import ./timeline { corrects, given_up, instructions }

// What the trucks should have done with each instruction, by its number.
fn truck_outcomes(plan: Scenario, run: Simulation) -> List<Outcome?> {
  var outcomes: List<Outcome?> = List.filled(plan.instructions.size, none)
  var arrived = List<Instruction>(), shown = List<Instruction>()
  for entry in run.log {
    told = plan.instructions[Int(entry.chase.instruction)]
    if entry.event is not :shown(_) | :dropped(_, _) | :copy_ignored { continue }
    expect (entry.event is :copy_ignored) == arrived.has(told)
    if arrived.has(told) { continue }

    newer = arrived.filter(other => corrects(other, told))
    last = shown.last_where(other => other.truck == told.truck and other.subject == told.subject)
    outcome: Outcome = if newer.first_where(a => not newer.any(b => corrects(b, a)))
        is some(newest) {
      :dropped(:replaced(newest.id))
    } else if told.deadline is some(deadline) and entry.at >= deadline + 1s {
      :dropped(:too_late)
    } else if told.text is none and last?.text is none {
      :dropped(:nothing_to_withdraw)
    } else {
      :shown
    }

    arrived.push(told)
    if outcome is :shown { shown.push(told) }
    outcomes[Int(told.id)] = outcome
  }

  outcomes
}

// The list that the report should have an instruction in, and the reason that it should give.
fn listing(outcome: Outcome?) -> List<Text> {
  match outcome {
    some(:shown) => []
    some(:dropped(:replaced(id))) => ["Dropped: replaced by #{Int(id) + 1}"]
    some(:dropped(:too_late)) => ["Dropped: too late"]
    some(:dropped(:nothing_to_withdraw)) => ["Dropped: nothing to withdraw"]
    none => ["Still waiting:"]
  }
}

fn printed_listing(lines: [Text], told: Instruction) -> List<Text> {
  var found = List<Text>(), heading = ""
  for line in lines {
    if not line.starts_with(" ") { heading = line }
    if line.starts_with("  #{Int(told.id) + 1} ") and line.cut_last(':').1 is some(reason) {
      found.push(if heading == "Dropped:" { heading + reason } else { heading })
    }
  }

  found
}

// Returns how many instructions are still waiting.
fn check_against_model(plan: Scenario, run: Simulation) -> Int {
  var lines = List<Text>(), fates = List<Outcome?>()
  report.write(plan, run, line => lines.push(line))
  outcomes = truck_outcomes(plan, run)
  for (via, told) in instructions(plan, run.now) {
    check_showings(plan, run, via, told)
    check_chases(plan, run, via, told)
    (outcome, stop) = (outcomes[Int(told.id)], given_up(plan, via, told, run.now))
    history = run.log.filter(entry => entry.chase.instruction == told.id)
    for entry in history {
      if entry.event is :shown(_) { expect outcome == :shown }
      if entry.event is :dropped(reason, _) { expect outcome == :dropped(reason) }
      if entry.event is :confirmed(heard) { expect outcome == heard and entry.depot == via }
    }

    if stop is some((at, _)) {
      expect history.group_by(entry => entry.chase.attempt).all((_, chase) => chase[0].at <= at)
    }

    fate = outcome else stop.map(cause => cause.1)
    expect printed_listing(lines, told) == listing(fate)
    fates.push(fate)
  }

  (shown, waiting) = (fates.count(fate => fate == :shown), fates.count(fate => fate is none))
  dropped = fates.size - shown - waiting
  totals = ": {fates.size} sent, {shown} shown, {dropped} dropped, {waiting} still waiting."
  expect lines[lines.size - 2].ends_with(totals.replace(" 0 dropped,", ""))
  waiting
}

test "each drop is as the model says, and nothing still waits once a storm is repaired" (
  seed: u64,
  is_large: Bool,
) {
  var rng = random.new(seed)
  depot_count = draw_depot_count(edit rng, is_large)
  var text = storm(edit rng, depot_count) + corrections(edit rng, depot_count)
  text += network_repairs(depot_count)
  for depot in 0..depot_count { text += "1:00 restart D{depot}\n" }

  plan = scenario.parse(text)
  var run = Simulation.new(plan, seed)
  for _ in 0..4 {
    run.run_until(run.now + 30s * rng.below(20))
    _ = check_against_model(plan, run)
  }

  run.run_until(3h)
  expect check_against_model(plan, run) == 0
}
