// Tells what became of each instruction, chase by chase.
import ./chase { Instruction, Outcome, Reason, Trail }
import ./ids { DepotId, InstructionId }
import ./pointers { Pointer }
import ./protocol { Event }
import ./scenario { Scenario, Step }
import ./simulation { Entry, Simulation }
import ./times

const max_listed_depots = 8

data Sent { via: DepotId, instruction: Instruction }

data Tally {
  all_sent: List<Sent>,
  shown: List<Sent> = [],
  dropped: List<(Sent, Reason)> = [],
  waiting: List<Sent> = [],
}

pub fn write<E>(scenario: Scenario, simulation: Simulation, print: fn(Str) fails E) {
  proved require simulation.is_run_of(scenario)

  write_lines(scenario, simulation, line => print(printable(line)))
}

fn printable(line: Str) -> Text {
  if not line.chars.any(is_unsafe) { return line }

  var printed = ""
  for char in line.chars {
    printed.push_char(if is_unsafe(char) { '\u{fffd}' } else { char })
  }

  printed
}

// A scenario's text mustn't control the terminal. Tabs and the three plain direction marks can't do
// that, and ordinary text has them.
fn is_unsafe(char: Char) -> Bool {
  char.is_unsafe_to_print() and char is not '\t' | '\u{200e}' | '\u{200f}' | '\u{61c}'
}

fn write_lines<E>(scenario: Scenario, simulation: Simulation, print: fn(Str) fails E) {
  proved require simulation.is_run_of(scenario)

  histories = simulation.log.group_by(entry => entry.chase.instruction)
  Tally { all_sent, shown, dropped, waiting } = tally(scenario, simulation)
  for Sent { via, instruction } in all_sent {
    sent_at = times.format(instruction.sent_at)
    print("{title(scenario, instruction)}, sent via {scenario.depot_name(via)} at {sent_at}")
    history = histories.get(instruction.id) else []
    for line in chase_lines(scenario, instruction, history) { print(line) }
    print("")
  }

  if not dropped.is_empty() {
    print("Dropped:")
    for (sent, reason) in dropped {
      print("  {title(scenario, sent.instruction)}: {explain(reason)}")
    }

    print("")
  }

  if not waiting.is_empty() {
    print("Still waiting:")
    for sent in waiting {
      print("  {title(scenario, sent.instruction)}: {whereabouts(scenario, simulation, sent)}")
    }

    print("")
  }

  traffic = simulation.network.traffic
  drops = if dropped.is_empty() { "" } else { "{dropped.size} dropped, " }
  print(
    "At {times.format(simulation.now)}: {all_sent.size} sent, {shown.size} shown, {drops}{waiting.size} still waiting."
  )
  print(
    "Packets: {traffic.sent} sent, {traffic.lost} lost by the network, {traffic.duplicated} duplicated."
  )
}

spec fn is_sent_by(scenario: Scenario, end: Duration, sent: Sent) -> Bool {
  at = sent.instruction.sent_at
  at <= end and scenario.steps.has(Step { at, action: :tell(sent.via, sent.instruction) })
}

fn tally(scenario: Scenario, simulation: Simulation) -> Tally {
  proved require simulation.is_run_of(scenario)

  claim result.all_sent == sent_by(scenario, simulation.now)

  // Just the instructions that have been sent and are on their truck's screen count as shown.
  claim every sent: Sent {
    result.shown.has(sent)
      == (is_sent_by(scenario, simulation.now, sent) and simulation.is_on_screen(sent.instruction))
  }

  // Each of the others is waiting or dropped, and not both, and each reason is true.
  claim every sent: Sent {
    result.waiting.has(sent)
      == (is_sent_by(scenario, simulation.now, sent)
        and simulation.is_waiting(sent.via, sent.instruction))
  }

  claim every sent: Sent {
    (any (listed, _) in result.dropped { listed == sent })
      == (is_sent_by(scenario, simulation.now, sent)
        and not result.shown.has(sent)
        and not result.waiting.has(sent))
  }

  claim every (sent, reason) in result.dropped {
    simulation.is_dropped(sent.via, sent.instruction, reason)
  }

  // None is counted twice.
  claim result.shown.size + result.dropped.size + result.waiting.size == result.all_sent.size

  // Each that's waiting is still kept where it was handed in.
  claim every sent in result.waiting {
    simulation.sites.get(Int(sent.via)) is some(site) and site.keeps(sent.instruction)
  }

  var lists = Tally { all_sent: sent_by(scenario, simulation.now) }
  for sent in lists.all_sent {
    match fate(simulation, sent) {
      some(:shown) => lists.shown.push(sent)
      some(:dropped(reason)) => lists.dropped.push((sent, reason))
      none => lists.waiting.push(sent)
    }
  }

  lists
}

// What an instruction counts as, or none if it's still waiting.
fn fate(simulation: Simulation, sent: Sent) -> Outcome? {
  proved require simulation.accounts_for(sent.via, sent.instruction)
  claim (result == :shown) == simulation.is_on_screen(sent.instruction)
  claim (result is none) == simulation.is_waiting(sent.via, sent.instruction)
  claim if result is some(:dropped(reason)) {
    simulation.is_dropped(sent.via, sent.instruction, reason)
  }

  truck = simulation.truck(sent.instruction.truck)
  if truck.outcomes.get(sent.instruction.id) is some(outcome) { return outcome }
  :dropped(try simulation.site(sent.via).depot.reason_to_drop(sent.instruction, simulation.now))
}

fn sent_by(scenario: Scenario, end: Duration) -> List<Sent> {
  claim every sent: Sent { result.has(sent) == is_sent_by(scenario, end, sent) }

  scenario.steps.filter_map(step => {
    :tell(via, instruction) = step.action else return none
    if step.at <= end { Sent { via, instruction } } else { none }
  })
}

fn number(id: InstructionId) -> Text { "#{Int(id) + 1}" }

fn title(scenario: Scenario, instruction: Instruction) -> Text {
  truck = scenario.truck_name(instruction.truck)
  content = if instruction.text is some(text) { "\"{text}\"" } else { "withdrawal" }
  var words = "{number(instruction.id)} {content} for {truck}"
  if instruction.subject is some(subject) { words += " about {subject}" }
  if instruction.deadline is some(deadline) { words += " by {times.format(deadline)}" }
  words
}

fn chase_lines(scenario: Scenario, instruction: Instruction, history: [Entry]) -> List<Text> {
  if history.is_empty() { return ["  No chase has begun."] }

  truck = scenario.truck_name(instruction.truck)
  var lines = List<Text>(), previous_course = List<(DepotId, Event)>()
  for attempt, entries in history.group_by(entry => entry.chase.attempt) {
    course = entries.map(entry => (entry.depot, entry.event))
    if course == previous_course {
      lines.push("  Chase {attempt} went the same way, from {times.format(entries[0].at)}")
      continue
    }

    lines.push("  Chase {attempt}")
    for entry in entries {
      lines.push("    {times.format(entry.at)}  {describe(scenario, truck, entry)}")
    }

    previous_course = course
  }

  lines
}

fn describe(scenario: Scenario, truck: Str, entry: Entry) -> Text {
  depot = scenario.depot_name(entry.depot)
  match entry.event {
    :forwarded(pointer) => "{depot} forwards it to {place(scenario, pointer)}"
    :offered => "{depot} offers it to {truck}"
    :tried_again => "{depot} tries again"
    :no_pointer => "{depot} has no pointer to follow"
    :no_answer(tried) if tried.depot == entry.depot => "{depot} gets no answer from {truck}"
    :no_answer(tried) => "{depot} gets no answer from {scenario.depot_name(tried.depot)}"
    :searched(radius, asked) =>
      "{depot} searches within {radius.with_noun("road")}: {roll_call(scenario, asked)}"
    :got_lead(from, pointer) =>
      "{scenario.depot_name(from)} tells {depot} that {truck} went to {place(scenario, pointer)}"
    :gave_up => "{depot} hears of nothing newer, and gives up"
    :shown(trail) => "{truck} SHOWS it. Trail: {route(scenario, trail)}"
    :dropped(reason, trail) =>
      "{truck} DROPS it: {explain(reason)}. Trail: {route(scenario, trail)}"
    :copy_ignored => "{truck} ignores a copy at {depot}"
    :shortened(pointer) => "{depot} takes a shortcut to {place(scenario, pointer)}"
    :confirmed(:shown) => "{depot} hears that it was delivered"
    :confirmed(:dropped(_)) => "{depot} hears that it was dropped"
    :lost_in_crash => "{depot} crashes, and loses its copy"
  }
}

fn explain(reason: Reason) -> Text {
  match reason {
    :replaced(by) => "replaced by {number(by)}"
    :too_late => "too late"
    :nothing_to_withdraw => "nothing to withdraw"
  }
}

// Where an instruction that's still waiting is being kept, and where its truck really is.
fn whereabouts(scenario: Scenario, simulation: Simulation, sent: Sent) -> Text {
  proved require simulation.sites.get(Int(sent.via)) is some(site) and site.keeps(sent.instruction)

  is_handed_in = simulation.site(sent.via).depot.outbox.has(sent.instruction.id)
  keeper = if is_handed_in { "kept at" } else { "not yet handed to" }
  truck = sent.instruction.truck
  here = depot_status(scenario, simulation, sent.via)
  there = depot_status(scenario, simulation, simulation.truck(truck).position.depot)
  "{keeper} {here}, and {scenario.truck_name(truck)} is at {there}"
}

fn depot_status(scenario: Scenario, simulation: Simulation, depot: DepotId) -> Text {
  scenario.depot_name(depot) + if simulation.site(depot).is_up { "" } else { " (down)" }
}

fn place(scenario: Scenario, pointer: Pointer) -> Text {
  "{scenario.depot_name(pointer.depot)} (move {pointer.moves})"
}

fn route(scenario: Scenario, trail: Trail) -> Text {
  scenario.depot_name(trail.origin) + trail.hops.map(hop => " > {place(scenario, hop)}").join("")
}

fn roll_call(scenario: Scenario, depots: [DepotId]) -> Text {
  if depots.is_empty() { return "there's no other depot" }
  names = depots.first_items(max_listed_depots).map(depot => scenario.depot_name(depot)).join(", ")
  if depots.size > max_listed_depots {
    "{names} and {depots.size - max_listed_depots} more"
  } else {
    names
  }
}
