# Messages Follow the Truck

A fleet manager wants to get an instruction, such as "Use gate 4", to a truck that connects to a
different depot every few hours. No one depot knows where every truck is, so each remembers where a
departing truck went next, and passes instructions on after it.

The command `follow` simulates those depots and trucks. You give it a scenario, which lists the
roads, the journeys, the instructions and the faults, such as crashed depots and lost packets. It
reports how each instruction traveled, and whether it was shown to the driver, was dropped or is
still waiting. It's for someone who designs or runs such a fleet's messaging, and wants to see what
an outage would do before it happens. It sends nothing over a real network.

## Running it

In the project's folder, build the command and run it on an example:

    stet release -o out/follow
    out/follow examples/broken-trail.txt

In that scenario, a truck drives from Hull to Sheffield, and then a depot on its way crashes:

    road York Leeds Sheffield Derby
    road York Hull
    truck T7 at Hull

    2:00 move T7 to York
    4:00 move T7 to Leeds
    7:00 move T7 to Sheffield
    8:00 crash Leeds
    9:00 tell T7 via Hull "Collect 12 pallets"
    9:30 tell T7 via Hull "Use gate 4"

The report shows the first instruction finding a way past Leeds, and the second going straight to
Sheffield:

    #1 "Collect 12 pallets" for T7, sent via Hull at 09:00:00
      Chase 1
        09:00:00  Hull forwards it to York (move 1)
        09:00:01  York forwards it to Leeds (move 2)
        09:00:11  York tries again
        09:00:21  York tries again
        09:00:31  York gets no answer from Leeds
        09:00:31  York searches within 1 road: Leeds, Hull
        09:00:41  York searches within 2 roads: Leeds, Hull, Sheffield
        09:00:43  Sheffield tells York that T7 went to Sheffield (move 3)
        09:00:51  York forwards it to Sheffield (move 3)
        09:00:52  Sheffield offers it to T7
        09:00:53  T7 SHOWS it. Trail: Hull > York (move 1) > Sheffield (move 3)
        09:00:55  Hull takes a shortcut to Sheffield (move 3)
        09:00:55  Hull hears that it was delivered

    #2 "Use gate 4" for T7, sent via Hull at 09:30:00
      Chase 1
        09:30:00  Hull forwards it to Sheffield (move 3)
        09:30:01  Sheffield offers it to T7
        09:30:02  T7 SHOWS it. Trail: Hull > Sheffield (move 3)
        09:30:04  Hull hears that it was delivered

    At 11:30:00: 2 sent, 2 shown, 0 still waiting.
    Packets: 33 sent, 0 lost by the network, 0 duplicated.

With no file, the command reads standard input. A run ends two hours after the scenario's last step,
or at the time that `--until` gives. `--seed` decides which packets the network's faults hit, and
the same scenario and seed always give the same report:

    out/follow examples/stormy-day.txt --seed 7 --until 15:30

The exit code is 0 even if instructions are still waiting. It's 1 for a mistake in the scenario, 2
for a bad option or an unreadable file, and 3 if the report couldn't be written.

## How an instruction finds its truck

A truck counts its moves, and the depot where it starts is move 0. When it moves, it sends the old
depot a **goodbye**, which says where it went. It sends the new one a **hello**, which that depot
answers with a **welcome**. From such news, each depot keeps a **pointer** for the truck, which is
the latest move that it knows of and the depot that the move was to.

A manager hands an instruction to any depot, which is then its **first depot**. That depot keeps the
instruction and begins a **chase**, which is one attempt to deliver it. Each depot forwards the
chase along its own pointer, and the depots that the chase passes through are its **trail**. The
depot where the truck is offers it the instruction.

The truck shows the instruction on the driver's screen, or else **drops** it, as it does one that
comes too late. It answers with a **receipt**, which says what it did. Its depot passes that on to
the others on the trail in a **shortcut**, which also gives them a pointer straight to the truck.
Once the first depot has heard, the instruction is **confirmed**, and gets no new chase.

A depot that has no pointer to follow, or gets no answer along it, begins a **search**. In each
**round** it asks the depots within a radius, first of 1 road, then of 2, then of 4 and so on. Any
that has a newer pointer sends it back, and that answer is a **lead**. The chase ends if a search
has asked every depot in vain.

Since a chase can fail, the first depot begins another after 5 minutes, then after waits of 10, 20
and 40 minutes, and from then on every hour. The first chase and these are the **timed chases**. A
hello at the first depot can also begin an **extra chase**, as "When a truck pulls in" explains.

## Scenarios

| Line | Meaning |
|-|-|
| `road York Leeds Derby` | Declares these depots, with a road from each to the next. All the roads have to join up. |
| `truck T7 at York` | Declares a truck, whose move 0 is to this depot. |
| `2:00 move T7 to Leeds` | The truck leaves its depot, and connects to this one. |
| `9:00 tell T7 via York "Use gate 4"` | A manager hands an instruction to York. |
| `9:00 tell T7 via York about gate by 10:30 "Use gate 4"` | The same, with a subject and a deadline. Each is optional, and they come in that order. |
| `9:40 withdraw gate from T7 via York` | An instruction on that subject, with no text or deadline. |
| `8:00 crash Leeds`, `9:00 restart Leeds` | A depot goes down, or comes back. |
| `8:00 cut York Derby`, `9:00 mend York Derby` | Two depots can't reach each other, or can again. |
| `8:00 lose 20%`, `8:00 duplicate 5%` | From now on, this share of packets is lost, or arrives twice. Both start at 0%. |
| `8:00 delay 1s to 30s` | From now on, a packet takes this long, so it may overtake others. It starts at 1s. |

A name is one word, and has to be declared above its first use. A time is H:MM or H:MM:SS, and the
next morning is 33:00. A line that begins with a time is a step, and steps can be in any order. An
instruction's text runs from the first quote on its line to the last, so it can have quotes inside
it.

A line ends with LF, CR LF or CR. One that begins with `#` is a comment. A comment needs a line of
its own, which sets two limits:
- A `road` line can't have a `#` anywhere in it, so no depot's name can have one.
- In a `tell`, no quote after the first can be followed by `#`, at once or after white space,
  no-break spaces included.

Any other `#` in a text, a subject or a truck's name is allowed.

## Corrections, withdrawals and deadlines

A manager corrects an instruction by sending a newer one on the same subject, and takes it back by
sending a withdrawal. A deadline is the latest time at which an instruction may be shown.

A subject is one word, matched exactly, and each truck's subjects are its own. Of two instructions
on a subject, the newer has the later time on its line, or on a tie the later line. A deadline's own
second is still in time. It's a mistake for a deadline to be before its line's time, or for a
withdrawal to have no older `tell` for its truck and subject anywhere in the file.

When an instruction first reaches its truck, it's dropped for the first of these reasons that fits,
or else shown. Its first depot hears which.

1. `replaced by #N`: a newer one on its subject has arrived, even if that was dropped. N is the
   newest of those.
2. `too late`: its deadline has passed.
3. `nothing to withdraw`: it's a withdrawal, and the truck has shown nothing on that subject, or
   last showed a withdrawal on it.

So an instruction that comes too late still replaces an older withdrawal, and the driver can be left
with what was withdrawn. If "Use gate 4" is shown and then withdrawn, and a late "Use gate 9"
overtakes the withdrawal, the truck drops both and the driver still has gate 4.

The first depot begins no chase after the deadline, or once it has been handed a newer instruction
on the subject, but chases that are under way run their course. An instruction that hasn't reached
its truck when the run ends counts as dropped for whichever of those two came first, and N is then
the first newer one that the depot was handed. The report lists every drop under `Dropped:`.

So a correction that never reaches the truck can still cancel a withdrawal at its depot. Say that
gate 4 is withdrawn while the truck is out of reach, and the same depot is then handed "Use gate 9",
which misses its deadline. The depot chases neither again, and the driver still has gate 4.

## Crashes and restarts

A depot's pointers and the instructions that it was handed survive a crash. It loses the chases that
were passing through, and misses every move while it's down.

An instruction that's sent via a depot that's down waits with its manager, and replaces nothing at
that depot yet. When the depot restarts, it's handed all of those, oldest first, before it begins
any chase. So it doesn't send what one of them replaces, even if that one is now too late for a
chase of its own.

It then begins one chase for each instruction that isn't confirmed, late or replaced: first for
those that it kept, in number order, and then for those that waited, oldest first. Each is a timed
chase, so it moves on to the next wait, which runs from the restart.

## When a truck pulls in

A depot that hears a truck's hello welcomes it, and at once begins an extra chase for each
instruction for that truck that was handed in there, in number order. It leaves out those that are
confirmed, and those that are late or replaced there.

An extra chase takes the next number, and any chase that's under way runs its course beside it. The
timed chases come just when they would have without it.

Not every hello counts for this. The first one that a depot hears for each move does, even if other
news of that move got there first, unless the depot already knows of a later move. A repeat begins
nothing, even after a crash, and nor does any other news.

## What's proved, and what's tested

`stet prove --thorough` checks the proofs, and `stet test --thorough --scripts` runs the tests.

### Proved of a whole run

These hold for any scenario, however packets are lost, repeated or delayed, and whichever depots
crash.

- Every pointer that a depot has, and every one on a chase's trail, names a depot that the truck
  really was at after that move. A depot never loses a pointer, and replaces it only by one with a
  higher move count.
- No instruction vanishes. Each one that has been sent has reached its own truck, or is still kept
  at its first depot or by the manager who's waiting for that depot to restart.
- A truck shows nothing after its deadline, or after a newer instruction on its subject has reached
  it.
- A driver's screen has only what the scenario sent to that truck, word for word and once each.
- When a depot hears that an instruction was delivered or dropped, that's what the truck did.
- Each instruction that has been sent counts as exactly one of shown, dropped or still waiting. It
  counts as shown just if it's on the screen, and as waiting just if it hasn't reached its truck, is
  in time and isn't replaced at its first depot. A drop has the truck's reason if it reached the
  truck, and otherwise whichever of the first depot's reasons came first.
- A depot that's down does nothing with a packet or a timer, and restarting one that's up does
  nothing.

### Proved of each truck and depot

These hold whatever packets it gets, and in whatever order.

- A truck that moves sends its old depot a goodbye that says where it went, and its new one a hello.
- A truck shows or drops each of its instructions that reaches it exactly once, going by the three
  reasons above, and never shows another truck's. It answers each copy with a receipt that has the
  copy's whole trail, and says what it did with the first.
- A depot takes the pointer in each hello, goodbye, receipt, lead or shortcut that reaches it,
  unless it has one that's as new.
- The move counts on a chase's trail rise strictly. If a lost or late answer splits a chase, each
  copy has a trail of its own.
- A depot sends a chase only where its pointer leads, on a repeated try as on the first. That's to
  the truck if the pointer says that it's here, and otherwise to the depot that the pointer names,
  with the pointer added to the trail that the chase came with.
- A chase that arrives is sent on if the depot's pointer says that the truck is here, or is newer
  than the trail. Otherwise the depot reports a search. It ignores a chase only if that one has
  already come by the same pointer.
- A depot that gets a receipt sends a shortcut to every other depot on the trail, however long that
  is.
- A depot never begins a chase for an instruction that's late, or that's replaced by a newer one
  that it has been handed, even after a crash. At a restart, the instructions that waited for the
  depot already count as handed to it.
- For an instruction that's neither late nor replaced, a depot begins a chase when it's handed the
  instruction. For as long as it keeps it, it begins another when its latest timer for it goes off,
  and when it restarts. Each of those chases sets a timer of at most an hour.
- The first hello that a depot hears for a move, if it knows of no later move, begins a chase for
  each instruction that it keeps for that truck and that's neither late nor replaced. That assumes
  that the depot's clock never runs backward. No other hello begins a chase, even after a crash, and
  nor does a goodbye or a receipt.
- A depot answers each hello with a welcome, before anything else. A hello doesn't cancel or restart
  a chase that's under way, and doesn't cancel, put off or add a timed chase.

The proofs start from the scenario as it was read, and go by the moves that the trucks made. They
don't say that anything is ever delivered, that a run ends, or that it can't panic. Indexes and sums
are checked as it runs.

### Only tested

The tests run examples, and storms, which are random journeys and faults on up to 40 depots. They
also compare runs without faults, and the drops in a storm, with plain models.

- Once the network is sound, an instruction with no subject or deadline gets through if its first
  depot and its truck's are up, whichever others are down. Once all are up, none of any kind is left
  waiting.
- If no packet is lost, a driver who pulls in at a depot that's up, and stays, has all that's
  waiting there in the time that a hello and an offer take, in whatever order the packets come.
- A hello begins chases only for its own truck, and in number order.
- Each new chase has the next number, and a confirmed instruction gets no more.
- A restart takes in instructions and begins chases in the order given above, and chases nothing
  twice.
- A depot that gets no answer tries again, and then searches.
- A search asks the depots within its radius and widens as described, and only a depot with a newer
  pointer answers it.
- A depot makes the right number of tries, the waits between tries and between chases are exact, and
  a truck repeats its hello until it's welcomed.
- A truck hears only the depot that it's at.
- Moves, crashes, faults, packets and timers happen when they should, and each depot is told the
  right time. The network loses and repeats packets at about the given rates.
- A scenario is read as it's written, including the times and numbers that say which instruction is
  newer, and its mistakes are refused.
- The report prints the right lines, lists and totals. It has one SHOWS or DROPS line for each
  instruction that reached its truck, and replaces just the characters that NOTES.md names.

## Speed and memory

A week of 400 depots, 500 trucks and 10,000 instructions (test/large.sh) takes about a second and
100 MB, or ten seconds and 630 MB if packets take one to two minutes. Every event is kept for the
report, so memory grows with the length of a run. The same script has a truck pull in 100,000 times
at a depot that keeps 60,000 instructions that are late, replaced or for another truck, which takes
about half a second.

## The code

src/truck.stet has the rules that a truck follows, and src/protocol.stet what trucks and depots say
to each other. A depot's rules begin in src/depot.stet, and go on in three parts:
- src/depot_outbox.stet keeps instructions, and begins chases for them.
- src/depot_hellos.stet answers a truck that pulls in.
- src/depot_relay.stet passes chases on, and searches.

A truck or a depot knows only the road map, the time and what it's told. Each keeps a ledger
(src/ledger.stet), to work out which instructions are replaced. src/simulation.stet runs them over
src/network.stet, and src/report.stet prints the result. src/truth.stet and the two `_terms` files
define the words that the claims use, and aren't built into the program.

A module's own tests are beside it. src/example_runs/ has scenarios with their whole reports, in a
file for each subject, and src/random_runs/ has the storms and the plain models. NOTES.md has the
rules that must always hold, and the details that this page leaves out.
