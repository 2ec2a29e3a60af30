// What depots and trucks say to each other, and what they ask of the world around them.
//
// A node uses no network or clock itself. It's handed one packet or timer at a time, and returns
// the effects that it wants. Any packet may be lost, late or repeated.
import ./chase { Chase, ChaseId, Outcome, Reason, Trail }
import ./ids { DepotId, InstructionId, TruckId }
import ./pointers { Pointer }

// A depot's number for a chase that it's holding, which answers and timers quote.
pub type Ticket = distinct Int

// From a truck to the depot that it's connected to.
pub type Uplink =
  | hello(here: Pointer)
  | goodbye(next: Pointer)
  | receipt(Ticket, Chase, here: Pointer, Outcome)

// From a depot to a truck, which only hears it while it's connected there.
pub type Downlink = welcome(moves: Int) | offer(Ticket, Chase)

// From one depot to another.
pub type Crosslink =
  | chase(Ticket, Chase)
  | taken(Ticket)
  | query(Ticket, TruckId, newer_than: Pointer?)
  | lead(Ticket, TruckId, Pointer)
  | shortcut(Delivery)

// Says that a chase caught its truck, where, and what the truck did when the first copy came.
pub data Delivery { chase: ChaseId, truck: TruckId, caught_at: Pointer, outcome: Outcome }

pub type Packet =
  | up(from: TruckId, to: DepotId, Uplink)
  | down(from: DepotId, to: TruckId, Downlink)
  | across(from: DepotId, to: DepotId, Crosslink)

// An instruction's timed chases are those that no hello began. They're numbered from 1.
pub data TimedChase { instruction: InstructionId, number: Int }

pub type Timer =
  | repeat_hello(TruckId, moves: Int)
  | answer_due(DepotId, Ticket)
  | confirmation_due(DepotId, TimedChase)

// Something that happened to a chase, for the report.
pub type Event =
  | forwarded(Pointer)
  | offered
  | tried_again
  | no_pointer
  | no_answer(tried: Pointer)
  | searched(radius: Int, asked: List<DepotId>)
  | got_lead(from: DepotId, Pointer)
  | gave_up
  | shown(Trail)
  | dropped(Reason, Box<Trail>)  // Unboxed, it would make every entry in the log larger.
  | copy_ignored
  | shortened(Pointer)
  | confirmed(Outcome)
  | lost_in_crash

pub type Effect =
  | send(Packet)
  | set_timer(after: Duration, Timer)
  | note(ChaseId, at: DepotId, Event)
