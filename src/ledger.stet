// What one node remembers of the instructions that it has had, to tell which have been replaced.
import ./chase { Instruction, Topic }

pub data Received { instruction: Instruction, at: Duration }

pub type Ledger {
  // Each instruction that was the newest on its topic when it came, in order. No other can be the
  // first or the newest to replace anything.
  leaders: Map<Topic, List<Received>> = Map(),
}

pub fn Ledger.new() -> Ledger { Ledger {} }

pub fn Ledger.record(edit self, instruction: Instruction, at: Duration) {
  topic = instruction.topic() else return
  edit leaders = @leaders.get_or_insert(topic, [])
  if leaders.last() is some(newest) and not instruction.is_newer_than(newest.instruction) { return }
  leaders.push(Received { instruction, at })
}

// The newest of those that replace this instruction.
pub fn Ledger.newest_replacement(self, instruction: Instruction) -> Received? {
  leaders = try @leaders.get(try instruction.topic())
  newest = try leaders.last()
  if newest.instruction.is_newer_than(instruction) { newest } else { none }
}

// The first to have come, of those that replace this instruction.
pub fn Ledger.first_replacement(self, instruction: Instruction) -> Received? {
  leaders = try @leaders.get(try instruction.topic())
  leaders.get(leaders.partition_point(leader => not leader.instruction.is_newer_than(instruction)))
}
