// How a depot passes on any chase, wherever it began: along a pointer, or after a search for one.
// A chase that catches its truck sends shortcuts back.
part of depot

const patience = 10s  // How long a depot waits for an answer.
const max_tries = 3   // How often it sends a chase along one pointer.

// A chase that nobody has taken off this depot's hands yet. `tried` is the depot's pointer as it
// was when the stage began.
data Held { chase: Chase, tried: Pointer?, stage: Stage }
type Stage = passing(tries: Int) | searching(radius: Int, asked: Size)

pub fn Depot.hear_depot(edit self, from: DepotId, message: Crosslink) -> List<Effect> {
  claim every truth: Truth {
    if truth.fits_crosslink(message) { stays_true(truth, old self, self, result) }
  }

  // An instruction stays in the outbox unless this is news of its delivery or its drop.
  claim every id, _ in old @outbox {
    @outbox.has(id) or (message is :shortcut(delivery) and delivery.chase.instruction == id)
  }

  // A lead or a shortcut is taken, unless this depot already knows as much.
  claim if message is :lead(_, truck, news) { @pointers.has_caught_up(truck, news) }
  claim if message is :shortcut(delivery) {
    @pointers.has_caught_up(delivery.truck, delivery.caught_at)
  }

  // A chase that arrives goes on with the trail that it came with, unless it's a repeat.
  claim if message is :chase(_, chase) {
    @sends_only(chase, result)
  } else {
    sends_no_chase(result)
  }

  claim if message is :chase(_, chase) and not (old self).is_repeat(chase) {
    @advances(chase, result)
  }

  // Only the chase that arrives is remembered as having come, or is newly held.
  claim every (id, followed) in @chases_seen {
    (old @chases_seen).has((id, followed))
      or (message is :chase(_, chase) and id == chase.id() and chase.trail.hops.last() == followed)
  }

  claim every ticket, held in @held {
    (old @held).get(ticket) == held or (message is :chase(_, chase) and held.chase == chase)
  }

  match message {
    :chase(ticket, chase) => @relay(chase) + [@send_to(from, :taken(ticket))]
    :taken(ticket) => {
      _ = @held.swap_remove(ticket)
      []
    }
    :query(ticket, truck, newer_than) => {
      known = @pointers.get(truck) else return []
      if known.is_newer_than(newer_than) {
        [@send_to(from, :lead(ticket, truck, known))]
      } else {
        []
      }
    }
    // The chase moves on when its timer goes off, by which time the best lead should be in.
    :lead(ticket, truck, pointer) => {
      if not @pointers.learn(truck, pointer) { return [] }
      held = @held.get(ticket) else return []
      [@note(held.chase, :got_lead(from, pointer))]
    }
    :shortcut(delivery) => @take_shortcut(delivery)
  }
}

pub fn Depot.answer_due(edit self, ticket: Ticket) -> List<Effect> {
  claim every truth: Truth { stays_true(truth, old self, self, result) }

  // A chase that's sent again keeps its trail too, and a newer pointer is followed.
  claim if (old @held).get(ticket) is some(held) {
    @sends_only(held.chase, result)
      and if @pointer_for(held.chase) != held.tried { @advances(held.chase, result) }
  } else {
    result == []
  }

  Held { chase, tried, stage } = @held.swap_remove(ticket) else return []
  if @pointer_for(chase) != tried { return @pass_on(ticket, chase, 1) }

  match stage {
    :passing(tries) if tries < max_tries => @pass_on(ticket, chase, tries + 1)
    :passing(_) => {
      silent = tried else panic("a chase is only passed along a pointer")
      [@note(chase, :no_answer(silent))] + @search(ticket, chase, 1)
    }
    :searching(radius, asked) => {
      can_widen = @roads.around(@id, radius + 1).size > asked
      if can_widen { @search(ticket, chase, radius * 2) } else { [@note(chase, :gave_up)] }
    }
  }
}

// Takes on a chase that begins here or has just arrived, unless it's a repeat.
fn Depot.relay(edit self, chase: Chase) -> List<Effect> {
  if chase.trail.hops.last() is some(followed) {
    if @chases_seen.has((chase.id(), followed)) { return [] }
    @chases_seen.add((chase.id(), followed))

    // The chase may be the first that this depot hears of the truck's visit.
    @pointers.learn(chase.instruction.truck, followed)
  }

  @pass_on(@issue_ticket(), chase, 1)
}

fn Depot.pass_on(edit self, ticket: Ticket, chase: Chase, tries: Int) -> List<Effect> {
  proved require Int(ticket) <= @tickets_issued
  claim every truth: Truth {
    if truth.fits_chase(chase) { stays_true(truth, old self, self, result) }
  }

  claim @sends_only(chase, result) and @advances(chase, result)
  claim @held.get(ticket)?.chase == chase
  claim every other: Ticket {
    other == ticket or @held.get(other) == (old @held).get(other)
  }

  (some(pointer), some(packet)) = (@pointer_for(chase), @next_step(ticket, chase))
    else return [@note(chase, :no_pointer)] + @search(ticket, chase, 1)

  event: Event = match packet {
    _ if tries > 1 => :tried_again
    :down(_, _, _) => :offered
    else => :forwarded(pointer)
  }

  [@note(chase, event), :send(packet), @hold(ticket, chase, :passing(tries))]
}

// The packet that takes a chase one step on, or none if this depot knows of no way forward.
fn Depot.next_step(self, ticket: Ticket, chase: Chase) -> Packet? {
  claim (result is not none) == @knows_way(chase)

  // A chase goes to the depot that this one's pointer names, with that pointer added to its trail.
  claim if result is some(:across(_, to, :chase(_, onward))) {
    @pointers.get(chase.instruction.truck) is some(pointer)
      and to == pointer.depot
      and onward.trail.hops == chase.trail.hops + [pointer]
      and onward.instruction == chase.instruction
  }

  pointer = try @pointer_for(chase)
  if pointer.depot == @id {
    return :down(@id, chase.instruction.truck, :offer(ticket, chase))
  }

  trail = try chase.trail.following(pointer)
  :across(@id, pointer.depot, :chase(ticket, Chase { ..chase, trail }))
}

// The nearer depots are asked again in each round, in case a packet was lost.
fn Depot.search(edit self, ticket: Ticket, chase: Chase, radius: Int) -> List<Effect> {
  proved require Int(ticket) <= @tickets_issued

  asked = @roads.around(@id, radius)
  query: Crosslink = :query(ticket, chase.instruction.truck, @pointer_for(chase))
  timer = @hold(ticket, chase, :searching(radius, asked.size))
  [@note(chase, :searched(radius, asked)), timer] + asked.map(depot => @send_to(depot, query))
}

// Lets go of a chase that its truck has signed for, and sends the shortcuts. Each goes straight to
// its depot, so one that has crashed doesn't keep the news from those before it.
fn Depot.end_chase(
  edit self,
  ticket: Ticket,
  chase: Chase,
  caught_at: Pointer,
  outcome: Outcome,
) -> List<Effect> {
  _ = @held.swap_remove(ticket)
  delivery = Delivery { chase: chase.id(), truck: chase.instruction.truck, caught_at, outcome }
  others = chase.trail.way_back().filter(depot => depot != @id)
  @take_shortcut(delivery) + others.map(depot => @send_to(depot, :shortcut(delivery)))
}

fn Depot.take_shortcut(edit self, delivery: Delivery) -> List<Effect> {
  var effects = List<Effect>()
  if @pointers.learn(delivery.truck, delivery.caught_at) {
    effects.push(:note(delivery.chase, @id, :shortened(delivery.caught_at)))
  }

  if @confirm(delivery.chase.instruction) {
    effects.push(:note(delivery.chase, @id, :confirmed(delivery.outcome)))
  }

  effects
}

// Keeps the chase until it's answered for, or the timer that this returns goes off.
fn Depot.hold(edit self, ticket: Ticket, chase: Chase, stage: Stage) -> Effect {
  proved require Int(ticket) <= @tickets_issued

  @held[ticket] = Held { chase, tried: @pointer_for(chase), stage }
  :set_timer(patience, :answer_due(@id, ticket))
}

fn Depot.issue_ticket(edit self) -> Ticket {
  @tickets_issued += 1
  Ticket(@tickets_issued)
}

fn Depot.pointer_for(self, chase: Chase) -> Pointer? { @pointers.get(chase.instruction.truck) }

fn Depot.send_to(self, to: DepotId, message: Crosslink) -> Effect {
  :send(:across(@id, to, message))
}

fn Depot.note(self, chase: Chase, event: Event) -> Effect { :note(chase.id(), @id, event) }
