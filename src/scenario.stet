// The map, journeys, instructions and faults of one run, and how they're read from text.
import unicode
import ./chase { Instruction, Topic }
import ./ids { DepotId, InstructionId, TruckId }
import ./network { Fault, Percent }
import ./roads { Roads }
import ./times

pub type Action =
  | move(TruckId, to: DepotId)
  | tell(via: DepotId, Instruction)  // Or a withdrawal.
  | crash(DepotId)
  | restart(DepotId)
  | fault(Fault)

pub data Step { at: Duration, action: Action }

pub type Scenario {
  pub readonly depots: Names = Names {},
  pub readonly trucks: Names = Names {},
  pub readonly roads: Roads = Roads.new(),
  pub readonly starts: List<DepotId> = [],  // Each truck's first depot.
  pub readonly steps: List<Step> = [],  // In the file's order, and not by their times.
  pub readonly instructions: List<Instruction> = [],  // By their numbers.
}
  // Two different instructions never share a number, so neither can be taken for the other.
  claim every step in @steps {
    if step.action is :tell(_, told) { @instructions.get(Int(told.id)) == told }
  }
  // An instruction has its own line's time.
  claim every step in @steps {
    if step.action is :tell(_, told) { told.sent_at == step.at }
  }

// Numbers names from 0, in the order that they first appear.
pub type Names { pub readonly list: List<Text> = [], numbers: Map<Text, Int> = Map() }

fn Names.add(edit self, name: Str) -> Int {
  if @numbers.get(name) is some(number) { return number }
  @numbers[name] = @list.size
  @list.push(name)
  @list.size - 1
}

pub fn Scenario.depot_name(self, depot: DepotId) -> Str { @depots.list[Int(depot)] }

pub fn Scenario.truck_name(self, truck: TruckId) -> Str { @trucks.list[Int(truck)] }

pub data Mistake { message: Text }

fn mistake(message: Str) -> Mistake { Mistake { message } }

fn mistake_on(line_number: Int, message: Str) -> Mistake {
  mistake("line {line_number}: {message}")
}

// A road takes any number of names and a tell's text runs to the last quote, so either could take
// in a comment's words. No other line has room for them.
fn stray_comment(limit: Str) -> Mistake {
  mistake("a comment needs a line of its own, and {limit}")
}

pub fn parse(text: Str) -> Scenario {
  var scenario = Scenario {}, line_numbers = List<Int>()  // Each instruction has one.
  with_lf_endings = text.replace("\r\n", "\n").replace("\r", "\n")
  for index, line in with_lf_endings.lines() {
    if line.is_blank() or line.trim().starts_with("#") { continue }
    scenario.add_line(line.trim()) catch e { fail mistake_on(index + 1, e.message) }
    line_numbers.grow_to(scenario.instructions.size, index + 1)
  }

  scenario.check_withdrawals(line_numbers)
  scenario.check_connected()
  scenario
}

fn Scenario.add_line(edit self, line: Str) {
  (head, after_quote) = line.cut('"')
  match (head.words().list(), after_quote) {
    (["road", ..], _) if line.has('#') => fail stray_comment("a road's line can't have a #")
    (["road", _, _, ..], none) => {
      var stops = List<DepotId>()
      for name in head.words().list()[1..] { stops.push(DepotId(@depots.add(name))) }
      @roads.lay(stops)
    }
    (["road", ..], _) => fail mistake("expected: road DEPOT DEPOT...")
    (["truck", name, "at", start], none) => {
      if @trucks.numbers.has(name) { fail mistake("there's already a truck called {name}") }
      @starts.push(@depot(start))
      _ = @trucks.add(name)
    }
    (["truck", ..], _) => fail mistake("expected: truck TRUCK at DEPOT")
    (words, _) => {
      at = times.parse(words.first() else "")
        else fail mistake("expected road, truck or a time such as 9:30")
      action = @parse_action(at, words[1..], after_quote)
      if action is :tell(_, instruction) { @instructions.push(instruction) }
      @steps.push(Step { at, action })
    }
  }
}

fn Scenario.parse_action(self, at: Duration, words: [Str], after_quote: Str?) -> Action {
  match (words, after_quote) {
    (["move", truck, "to", depot], none) => :move(@truck(truck), @depot(depot))
    (["tell", ..], some(quoted)) if has_hash_after_quote(quoted) =>
      fail stray_comment("only a tell's first quote can have a # after it")
    (["tell", truck, "via", depot, ..], some(quoted)) => {
      (subject, deadline) = parse_terms(at, words[4..])
      text = quoted.strip_suffix("\"") else fail mistake("the line has to end with a quote")
      (id, via) = (InstructionId(@instructions.size), @depot(depot))
      :tell(via, Instruction { id, truck: @truck(truck), sent_at: at, text, subject, deadline })
    }
    (["withdraw", subject, "from", truck, "via", depot], none) => {
      (id, via) = (InstructionId(@instructions.size), @depot(depot))
      :tell(via, Instruction { id, truck: @truck(truck), sent_at: at, text: none, subject })
    }
    (["crash", depot], none) => :crash(@depot(depot))
    (["restart", depot], none) => :restart(@depot(depot))
    (["cut", a, b], none) => :fault(:cut(@depot(a), @depot(b)))
    (["mend", a, b], none) => :fault(:mend(@depot(a), @depot(b)))
    (["lose", percent], none) => :fault(:loss(parse_percent(percent)))
    (["duplicate", percent], none) => :fault(:duplicates(parse_percent(percent)))
    (["delay", shortest, "to", longest], none) => :fault(parse_delay(shortest, longest))
    else => fail misuse(words.first() else "")
  }
}

fn has_hash_after_quote(text: Str) -> Bool {
  text.split('"').list()[1..].any(after => unicode.trim(after).starts_with("#"))
}

// Reads the subject and the deadline that may come before a tell's text.
fn parse_terms(at: Duration, words: [Str]) -> (Text?, Duration?) {
  match words {
    [] => (none, none)
    ["about", subject] => (subject, none)
    ["by", time] => (none, parse_deadline(at, time))
    ["about", subject, "by", time] => (subject, parse_deadline(at, time))
    else => fail misuse("tell")
  }
}

fn parse_deadline(at: Duration, word: Str) -> Duration {
  deadline = times.parse(word) else fail mistake("expected a time such as 9:30, but found {word}")
  if deadline < at { fail mistake("the deadline is before the line's own time") }
  deadline
}

fn misuse(verb: Str) -> Mistake { mistake("after the time, expected: {usage(verb)}") }

table usage(verb: Str) -> Str {
  "move"      => "move TRUCK to DEPOT"
  "tell"      => "tell TRUCK via DEPOT [about SUBJECT] [by TIME] \"TEXT\""
  "withdraw"  => "withdraw SUBJECT from TRUCK via DEPOT"
  "crash"     => "crash DEPOT"
  "restart"   => "restart DEPOT"
  "cut"       => "cut DEPOT DEPOT"
  "mend"      => "mend DEPOT DEPOT"
  "lose"      => "lose N%"
  "duplicate" => "duplicate N%"
  "delay"     => "delay Ns to Ns"
  else        => "move, tell, withdraw, crash, restart, cut, mend, lose, duplicate or delay"
}

fn parse_percent(word: Str) -> Percent {
  if word.strip_suffix("%") is some(digits)
      and digits.parse_digits(10) is some(number)
      and Percent.of(number) is some(percent) {
    return percent
  }

  fail mistake("expected 0% to 100%, but found {word}")
}

fn parse_delay(low: Str, high: Str) -> Fault {
  match (times.parse_seconds(low), times.parse_seconds(high)) {
    (some(shortest), some(longest)) if shortest <= longest => :delay(shortest, longest)
    else => fail mistake("expected whole seconds, the shorter first, such as 1s to 30s")
  }
}

fn Scenario.depot(self, name: Str) -> DepotId {
  DepotId(@depots.numbers.get(name) else fail mistake("no road above has a depot called {name}"))
}

fn Scenario.truck(self, name: Str) -> TruckId {
  TruckId(@trucks.numbers.get(name) else fail mistake("no truck above is called {name}"))
}

// A withdrawal needs an older tell, which may be further down the file.
fn Scenario.check_withdrawals(self, line_numbers: [Int]) {
  var oldest_tells = Map<Topic, Instruction>()
  for instruction in @instructions {
    if not instruction.is_withdrawal() and instruction.topic() is some(topic) {
      edit oldest = oldest_tells.get_or_insert(topic, instruction)
      if oldest.is_newer_than(instruction) { oldest = instruction }
    }
  }

  for n, instruction in @instructions {
    if instruction.is_withdrawal() and instruction.topic() is some(topic) {
      if oldest_tells.get(topic) is some(oldest) and instruction.is_newer_than(oldest) { continue }
      truck = @truck_name(topic.truck)
      fail mistake_on(line_numbers[n], "there's no older tell for {truck} about {topic.subject}")
    }
  }
}

// A search spreads by road, so it could never find a truck on a map's other island.
fn Scenario.check_connected(self) {
  reached = Set.of(@roads.around(DepotId(0), @depots.list.size))
  for number in 1..@depots.list.size {
    if not reached.has(DepotId(number)) {
      fail mistake("no roads lead from {@depots.list[0]} to {@depots.list[number]}")
    }
  }
}
