# Messages Follow the Truck

`follow` simulates depots that pass instructions to moving trucks. Each depot keeps a pointer to
where a truck went next, stamped with the truck's move count. An instruction chases those pointers,
and its delivery sends a shortcut to each depot on the trail. Where the trail is broken, a depot
asks the others within 1, 2, 4… roads for a newer pointer. The command reports each chase, each
search and whatever was dropped or is still waiting.

## Running it

    stet release -o out/follow
    out/follow examples/broken-trail.txt
    out/follow examples/stormy-day.txt --seed 7 --until 15:30

The first of those scenarios is:

    road York Leeds Sheffield Derby
    road York Hull
    truck T7 at Hull

    2:00 move T7 to York
    4:00 move T7 to Leeds
    7:00 move T7 to Sheffield
    8:00 crash Leeds
    9:00 tell T7 via Hull "Collect 12 pallets"
    9:30 tell T7 via Hull "Use gate 4"

And its report is:

    #1 "Collect 12 pallets" for T7, sent via Hull at 09:00:00
      Chase 1
        09:00:00  Hull forwards it to York (move 1)
        09:00:01  York forwards it to Leeds (move 2)
        09:00:11  York tries again
        09:00:21  York tries again
        09:00:31  York gets no answer from Leeds
        09:00:31  York searches within 1 road: Leeds, Hull
        09:00:41  York searches within 2 roads: Leeds, Hull, Sheffield
        09:00:43  Sheffield tells York that T7 went to Sheffield (move 3)
        09:00:51  York forwards it to Sheffield (move 3)
        09:00:52  Sheffield offers it to T7
        09:00:53  T7 SHOWS it. Trail: Hull > York (move 1) > Sheffield (move 3)
        09:00:55  Hull takes a shortcut to Sheffield (move 3)
        09:00:55  Hull hears that it was delivered

    #2 "Use gate 4" for T7, sent via Hull at 09:30:00
      Chase 1
        09:30:00  Hull forwards it to Sheffield (move 3)
        09:30:01  Sheffield offers it to T7
        09:30:02  T7 SHOWS it. Trail: Hull > Sheffield (move 3)
        09:30:04  Hull hears that it was delivered

    At 11:30:00: 2 sent, 2 shown, 0 still waiting.
    Packets: 33 sent, 0 lost by the network, 0 duplicated.

With no file, it reads standard input. The same scenario and `--seed` always give the same report.
A run ends two hours after the scenario's last step, or at `--until`. The exit code is 0 even if
instructions are waiting, 1 for a mistake in the scenario, 2 for a bad option or an unreadable file,
and 3 if the report couldn't be written.

## Scenarios

| Line | Meaning |
|-|-|
| `road York Leeds Derby` | Declares these depots, with a road from each to the next. All the roads have to join up. |
| `truck T7 at York` | Declares a truck, whose move 0 is to this depot. |
| `2:00 move T7 to Leeds` | The truck leaves its depot, and connects to this one. |
| `9:00 tell T7 via York "Use gate 4"` | A manager hands an instruction to York. |
| `9:00 tell T7 via York about gate by 10:30 "Use gate 4"` | The same, with a subject and a deadline. Each is optional, and they come in that order. |
| `9:40 withdraw gate from T7 via York` | An instruction on that subject, with no text or deadline. |
| `8:00 crash Leeds`, `9:00 restart Leeds` | A depot goes down, or comes back. |
| `8:00 cut York Derby`, `9:00 mend York Derby` | Two depots can't reach each other, or can again. |
| `8:00 lose 20%`, `8:00 duplicate 5%` | From now on, this share of packets is lost, or arrives twice. Both start at 0%. |
| `8:00 delay 1s to 30s` | From now on, a packet takes this long, so it may overtake others. It starts at 1s. |

A name is one word, and has to be declared above its first use. A time is H:MM or H:MM:SS, and the
next morning is 33:00. Timed lines can be in any order. An instruction's text runs from the first
quote on its line to the last, so it can have quotes inside it.

A line ends with LF, CR LF or CR. One that begins with `#` is a comment. A comment needs a line of
its own, so these two are mistakes:
- a `road` line with a `#` anywhere in it, which means that no depot's name can have one;
- a `tell` in which any quote after the first is followed by `#`, at once or after white space,
  no-break spaces included.

Any other `#` in a text, a subject or a truck's name is allowed.

## Corrections, withdrawals and deadlines

A subject is one word, matched exactly, and each truck's subjects are its own. Of two instructions
on a subject, the newer has the later time on its line, or on a tie the later line. A deadline's own
second is still in time. It's a mistake for a deadline to be before its line's time, or for a
withdrawal to have no older `tell` for its truck and subject anywhere in the file.

When an instruction first reaches its truck, it's dropped for the first of these reasons that fits,
or else shown. Its first depot hears which.

1. `replaced by #N`: a newer one on its subject has arrived, even if that was dropped. N is the
   newest of those.
2. `too late`: its deadline has passed.
3. `nothing to withdraw`: it's a withdrawal, and the truck has shown nothing on that subject, or
   last showed a withdrawal on it.

So an instruction that comes too late still replaces an older withdrawal, and the driver can be left
with what was withdrawn. If "Use gate 4" is shown and then withdrawn, and a late "Use gate 9"
overtakes the withdrawal, the truck drops both and the driver still has gate 4.

The first depot begins no chase after the deadline, or once it has been handed a newer instruction
on the subject, but chases that are under way run their course. An instruction that hasn't reached
its truck when the run ends counts as dropped for whichever of those two came first, and N is then
the first newer one that the depot was handed. The report lists every drop under `Dropped:`.

So a correction that never reaches the truck can still cancel a withdrawal at its depot. Say that
gate 4 is withdrawn while the truck is out of reach, and the same depot is then handed "Use gate 9",
which misses its deadline. The depot chases neither again, and the driver still has gate 4.

A depot that restarts is handed all that was sent via it while it was down before it begins any
chase, so it doesn't send what one of those replaces.

## When a truck pulls in

A depot that hears a truck's hello welcomes it, and at once begins a new chase for each instruction
for that truck that was handed in there, in number order. It leaves out those that it has heard were
delivered or dropped, and those that are late or replaced there.

That's an extra chase. It takes the next number, and any that's under way runs its course beside it.
The timed chases come just when they would have without it, since their waits of 5, 10, 20, 40 and
60 minutes go by the chases that no hello began.

The first hello that a depot hears for each move counts, even if other news of that move got there
first, unless the depot already knows of a later move. A repeat begins nothing, even after a crash,
and nor does any other news.

## The code

src/depot.stet and src/truck.stet have the rules that each node follows, and src/protocol.stet what
they say to each other. A node knows only the road map, the time and what it's told. Each
keeps a ledger (src/ledger.stet), to tell which instructions are replaced. src/simulation.stet runs
the nodes over src/network.stet. src/truth.stet and the two `_terms` files define the words that the
claims use, and aren't built into the program. NOTES.md has the decisions that the spec left open.

## What's proved, and what's tested

Proved of a whole run, for any scenario, however packets are lost, repeated or delayed and whichever
depots crash:
- Every pointer that a depot has, and every hop on a chase's trail, names a depot that the truck
  really was at after that move. No pointer is lost, or replaced but by a higher move count.
- No instruction vanishes. Each one that has been sent has reached its own truck, or is still kept
  at its first depot or by the manager who's waiting for that depot to restart.
- A truck shows nothing after its deadline, or after a newer one on its subject has reached it.
- Each instruction that has been sent counts as exactly one of shown, dropped or still waiting. It's
  shown just if it's on the screen, and waiting just if it hasn't reached its truck, is in time and
  isn't replaced at its first depot. A drop has the truck's reason if it reached the truck, and
  otherwise whichever of the first depot's came first. Printing the lists and totals is only tested.
- A screen has only what the scenario sent to that truck, word for word and once each. What a depot
  hears, delivered or dropped, is what the truck did.
- A depot that's down does nothing with a packet or a timer, and restarting one that's up does
  nothing.

Proved of each node, whatever packets it gets and in whatever order:
- A truck that moves sends its old depot a goodbye that says where it went, and its new one a hello.
- A depot takes the pointer in each hello, goodbye, receipt, lead or shortcut that reaches it,
  unless it has one that's as new.
- The move counts on a chase's trail rise strictly. A depot sends a chase only where its pointer
  leads: to the truck if that's here, or else to the depot that it names, with that pointer added to
  the trail that the chase came with. That holds for repeated tries too. If a lost or late answer
  splits a chase, each copy has a trail of its own.
- A chase that arrives is sent on if the depot's pointer says that the truck is here, or is newer
  than the trail. Otherwise the depot reports a search. It ignores a chase only if that one has
  already come by the same pointer.
- A receipt sends a shortcut to every other depot on the trail, however long that is.
- A depot begins a chase when it's handed an instruction. While it keeps that instruction, it begins
  another when its latest timer for it goes off, and when it restarts. Each of those chases sets a
  timer of at most an hour.
- The first hello that a depot hears for a move, if it knows of no later one, begins a chase for
  each instruction that it keeps for that truck, provided that its clock never runs backward. No
  other hello begins one, even after a crash, and nor does a goodbye or a receipt.
- The exception to those two rules is proved too: a depot begins no chase after the deadline, or
  once it has been handed a newer instruction on the subject, even after a crash. A restart
  begins none for an instruction that a waiting one replaces.
- A depot answers each hello with a welcome, before anything else. A hello doesn't cancel or restart
  a chase that's under way, and doesn't cancel, put off or add a timed chase.
- An instruction that reaches its truck is shown or dropped exactly once, by the three rules above,
  and no other truck's is ever shown. The truck answers each copy with a receipt that has its whole
  trail, and says what it did with the first.

The proofs start from the scenario as it was read, and go by the moves that the trucks made. They
don't say that a run ends, or that it can't panic. Indexes and sums are checked as it runs.

Only tested, by examples, by random storms on up to 40 depots, and against plain models of runs
without faults and of drops in a storm:
- Once the network is sound, an instruction with no subject or deadline gets through if its first
  depot and its truck's are up, whichever others are down. Once all are up, none of any kind is left
  waiting. No proof says that anything is ever delivered.
- If no packet is lost, a driver who pulls in at a depot that's up, and stays, has all that's
  waiting there in the time that a hello and an offer take, in whatever order the packets come.
- That a hello begins chases only for its own truck, and in number order.
- That each new chase has the next number, and that a depot begins no more once it has heard of a
  delivery or a drop.
- Whom a search asks, how it widens and who answers it.
- That a depot which gets no answer tries again, and then searches.
- The number of tries, the exact waits between tries and chases, and a truck's repeated hellos.
- That a truck hears only the depot that it's at.
- That moves, crashes, faults, packets and timers happen when they should, and the network's rates.
- That a run tells each depot the right time.
- The order of handing in and of chases after a restart, and that it chases nothing twice.
- Reading scenarios, including their mistakes and the times and numbers that say which is newer.
- The report's lines, including that it has one SHOWS or DROPS line for each first arrival, and
  which characters it replaces.

A week of 400 depots, 500 trucks and 10,000 instructions (test/large.sh) takes about a second and
100 MB, or ten seconds and 630 MB if packets take one to two minutes. Every event is kept for the
report, so memory grows with the length of a run. The same script has a truck pull in 100,000 times
at a depot that keeps 60,000 instructions that are late, replaced or for another truck, which takes
about half a second.
