// What one node remembers of the instructions that it has had, to tell which have been replaced.
import ./chase { Instruction, Topic }

pub data Received { instruction: Instruction, at: Duration }

pub type Ledger {
  pub readonly history: ProofOnly<List<Received>> = proof_only([]),
  // Each instruction that was the newest on its topic when it came, in order. No other can be the
  // first or the newest to replace anything.
  leaders: Map<Topic, List<Received>> = Map(),
}
  claim every topic, leaders in @leaders {
    every leader in leaders { leader.instruction.topic() == topic and @history.has(leader) }
  }
  claim every _, leaders in @leaders {
    every later in 0..leaders.size {
      every earlier in 0..later {
        leaders[later].instruction.replaces(leaders[earlier].instruction)
      }
    }
  }
  // Each leader was the newest on its topic until the next one came, and the last still is.
  claim every _, leaders in @leaders {
    every n, leader in leaders {
      any came in 0..@history.size {
        @history[came] == leader and every earlier in 0..came {
          if @history[earlier].instruction.topic() == leader.instruction.topic() {
            n > 0 and not @history[earlier].instruction.replaces(leaders[n - 1].instruction)
          }
        }
      }
    }
  }
  claim every received in @history {
    if received.instruction.topic() is some(topic) {
      @leaders.get(topic) is some(leaders)
        and leaders.last() is some(newest)
        and not received.instruction.replaces(newest.instruction)
    }
  }

pub spec fn Ledger.has(self, instruction: Instruction) -> Bool {
  any received in @history { received.instruction == instruction }
}

pub spec fn Ledger.has_replacement(self, instruction: Instruction) -> Bool {
  any received in @history { received.instruction.replaces(instruction) }
}

pub spec fn Ledger.is_newest_replacement(self, newer: Received, instruction: Instruction) -> Bool {
  @history.has(newer)
    and newer.instruction.replaces(instruction)
    and not @has_replacement(newer.instruction)
}

pub spec fn Ledger.is_first_replacement(self, newer: Received, instruction: Instruction) -> Bool {
  newer.instruction.replaces(instruction) and any came in 0..@history.size {
    @history[came] == newer
      and every earlier in 0..came { not @history[earlier].instruction.replaces(instruction) }
  }
}

pub fn Ledger.new() -> Ledger { Ledger {} }

pub fn Ledger.record(edit self, instruction: Instruction, at: Duration) {
  claim @history == old @history + [Received { instruction, at }]

  @history = proof_only(@history + [Received { instruction, at }])
  topic = instruction.topic() else return
  edit leaders = @leaders.get_or_insert(topic, [])
  if leaders.last() is some(newest) and not instruction.is_newer_than(newest.instruction) { return }
  leaders.push(Received { instruction, at })
}

// The newest of those that replace this instruction.
pub fn Ledger.newest_replacement(self, instruction: Instruction) -> Received? {
  claim (result is not none) == @has_replacement(instruction)
  claim if result is some(newer) { @is_newest_replacement(newer, instruction) }

  leaders = try @leaders.get(try instruction.topic())
  newest = try leaders.last()
  if newest.instruction.is_newer_than(instruction) { newest } else { none }
}

// The first to have come, of those that replace this instruction.
pub fn Ledger.first_replacement(self, instruction: Instruction) -> Received? {
  claim (result is not none) == @has_replacement(instruction)
  claim if result is some(newer) { @is_first_replacement(newer, instruction) }

  leaders = try @leaders.get(try instruction.topic())
  leaders.get(leaders.partition_point(leader => not leader.instruction.is_newer_than(instruction)))
}
