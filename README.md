# Messages Follow the Truck

`follow` simulates depots that pass instructions to moving trucks. Each depot keeps a pointer to
where a truck went next, stamped with the truck's move count. An instruction chases those pointers,
and its delivery sends a shortcut to each depot on the trail. Where the trail is broken, a depot
asks the others within 1, 2, 4… roads for a newer pointer. The command reports each chase, each
search and whatever is still waiting.

## Running it

    stet release -o out/follow
    out/follow examples/broken-trail.txt
    out/follow examples/stormy-day.txt --seed 7 --until 15:30

The first of those scenarios is:

    road York Leeds Sheffield Derby
    road York Hull
    truck T7 at Hull

    2:00 move T7 to York
    4:00 move T7 to Leeds
    7:00 move T7 to Sheffield
    8:00 crash Leeds
    9:00 tell T7 via Hull "Collect 12 pallets"
    9:30 tell T7 via Hull "Use gate 4"

And its report is:

    #1 "Collect 12 pallets" for T7, sent via Hull at 09:00:00
      Chase 1
        09:00:00  Hull forwards it to York (move 1)
        09:00:01  York forwards it to Leeds (move 2)
        09:00:11  York tries again
        09:00:21  York tries again
        09:00:31  York gets no answer from Leeds
        09:00:31  York searches within 1 road: Leeds, Hull
        09:00:41  York searches within 2 roads: Leeds, Hull, Sheffield
        09:00:43  Sheffield tells York that T7 went to Sheffield (move 3)
        09:00:51  York forwards it to Sheffield (move 3)
        09:00:52  Sheffield offers it to T7
        09:00:53  T7 SHOWS it. Trail: Hull > York (move 1) > Sheffield (move 3)
        09:00:55  Hull takes a shortcut to Sheffield (move 3)
        09:00:55  Hull hears that it was delivered

    #2 "Use gate 4" for T7, sent via Hull at 09:30:00
      Chase 1
        09:30:00  Hull forwards it to Sheffield (move 3)
        09:30:01  Sheffield offers it to T7
        09:30:02  T7 SHOWS it. Trail: Hull > Sheffield (move 3)
        09:30:04  Hull hears that it was delivered

    At 11:30:00: 2 sent, 2 shown, 0 still waiting.
    Packets: 33 sent, 0 lost by the network, 0 duplicated.

With no file, it reads standard input. The same scenario and `--seed` always give the same report.
A run ends two hours after the scenario's last step, or at `--until`. The exit code is 0 even if
instructions are waiting, 1 for a mistake in the scenario, 2 for a bad option or an unreadable file,
and 3 if the report couldn't be written.

## Scenarios

| Line | Meaning |
|-|-|
| `road York Leeds Derby` | Declares these depots, with a road from each to the next. All the roads have to join up. |
| `truck T7 at York` | Declares a truck, whose move 0 is to this depot. |
| `2:00 move T7 to Leeds` | The truck leaves its depot, and connects to this one. |
| `9:00 tell T7 via York "Use gate 4"` | A manager hands an instruction to York. |
| `8:00 crash Leeds`, `9:00 restart Leeds` | A depot goes down, or comes back. |
| `8:00 cut York Derby`, `9:00 mend York Derby` | Two depots can't reach each other, or can again. |
| `8:00 lose 20%`, `8:00 duplicate 5%` | From now on, this share of packets is lost, or arrives twice. Both start at 0%. |
| `8:00 delay 1s to 30s` | From now on, a packet takes this long, so it may overtake others. It starts at 1s. |

A name is one word, and has to be declared above its first use. A time is H:MM or H:MM:SS, and the
next morning is 33:00. Timed lines can be in any order. A line that begins with `#` is a comment.

## The code

src/depot.stet and src/truck.stet have the rules that each node follows, and src/protocol.stet what
they say to each other. A node knows only the road map and what it's told. src/simulation.stet runs
the nodes over src/network.stet. NOTES.md has the decisions that the spec left open.

## What's proved, and what's tested

Proved, whatever packets a node gets and in whatever order:
- A depot never loses a pointer, even in a crash, and replaces one only by a higher move count.
- The move counts on a chase's trail rise strictly. When a depot works out a chase's next hop, it's
  to the depot that its pointer names, and that pointer is added to the trail.
- An instruction that reaches its truck is put on the screen exactly once, and no other truck's ever
  is. A truck answers an offer with a receipt only for what's on its screen.
- The depot that a manager gave an instruction to keeps it until it gets a receipt or a shortcut
  for that instruction.

Only tested, by examples and by random maps, journeys and faults:
- Every pointer names a depot that the truck really was at after that move.
- An instruction that hasn't been shown is reported as waiting.
- Once the network is sound, an instruction gets through if its first depot and its truck's are up,
  whichever others are down.
- Sending the hops, shortcuts, searches and retries, the simulated network, reading scenarios and
  the wording of the report.

A week of 400 depots, 500 trucks and 10,000 instructions (test/large.sh) takes about a second and
100 MB. Every event is kept for the report, so memory grows with the length of a run.
