# Notes

## Open questions about the spec
None.

## Rules that must always hold
1. A depot's pointer to a truck is replaced only by one with a higher move count.
2. Each copy of a chase follows strictly rising move counts, even when the truck revisits a depot.
3. A truck shows or drops each instruction once, however many copies catch up with it, and never
   shows another truck's.
4. No instruction vanishes: each that's sent is reported as exactly one of shown, dropped or still
   waiting, and each reason for a drop is true.
5. A pointer never lies: the truck really was at that depot after that move.
6. Once the faults stop, every instruction gets through to its truck, unless its deadline has passed
   or its first depot has been handed a newer one on its subject.
7. A truck never shows an instruction after its deadline, or after a newer one on its subject has
   reached it.
8. What a depot hears, delivered or dropped, is what the truck really did.
9. A first depot begins no chase for an instruction after its deadline, or once it has been handed a
   newer one on that subject, even after a crash. A restart begins none for an instruction that a
   waiting one replaces.
10. A driver who pulls in at the depot that's keeping an instruction doesn't wait for that depot's
    next timed chase, in whatever order the packets come. The first hello that the depot hears for a
    move begins an extra chase, if rule 9 allows and it knows of no later move.
11. A hello never puts off a timed chase.

## Other rules that a user would notice

### Scenarios
- Each `tell` line is its own instruction, even if its text is the same as another's. They're
  numbered and reported in the file's order, and those after `--until` are left out.
- Steps at the same time happen in the file's order, before any packet that's due then.
- A deadline isn't a step, so it doesn't make a run longer.
- Crashing a depot that's down, restarting one that's up or cutting one from itself does nothing.
- Withdrawals are checked once every line has been read, even those after `--until`. So any other
  mistake on a line is reported first.
- The white space between a quote and a `#` is any that Unicode counts as such. Characters of no
  width, such as U+200B and U+FEFF, aren't white space.
- A time or a delay can have at most 1,000,000 hours, which keeps the clock's arithmetic exact.

### Trucks and the network
- A move takes no time. The truck says goodbye to its old depot once, which may be lost, and hello
  to its new one every minute until it's answered.
- A move to the depot that the truck is already at counts as a move.
- A hello counts even if it's for move 0, or if the truck has left and the depot doesn't know yet.
- Instructions that a hello begins no chase for don't slow a truck's arrival, however many.
- Loss, duplication and delay apply between a truck and its depot too. A change to the network
  applies to the packets sent from then on, and not to those on their way.
- Instructions that share no subject may overtake each other.

### Chases and searches
- Roads only decide whom a search asks: any depot can send straight to any other.
- Nothing goes around a cut. If a trail runs A > B > C and only B and C are cut off from each other,
  the instruction waits for a mend or a move. A shortcut can lead to such a link too.
- A depot waits 10 seconds for an answer, however slow the network is. It tries a pointer three
  times before it searches, and after each round of a search the chase follows the newest pointer
  that has come in. With a delay of 5s or more, a search may give up just before its lead comes, and
  the instruction waits for the next chase.
- News of a delivery or a drop doesn't stop a chase that a depot is still holding. That may try
  again, search and give up after the instruction was shown or dropped.

### The report
- An instruction stops counting as waiting when it's shown, even if its first depot hasn't heard.
- An instruction that's replaced at its first depot counts as dropped even while a chase for it is
  under way. So a longer run may report it as shown, or as dropped for the truck's own reason.
- If a newer instruction is handed in during an older one's deadline second, the older is
  `replaced`. A second later, it's `too late`.
- A lost or late answer can split a chase. Its copies are listed together, so a line for move 2 can
  come after one for move 3.
- A chase with just the same events as the one before it is reported in one line. A search names the
  nearest eight depots that it asked, and counts the rest.
- A lead is reported only if it's news to the depot, and the depot still holds the chase that
  asked. So a chase may follow a pointer that another's search found, with no line to say so.
- The report prints tabs and the direction marks U+200E, U+200F and U+061C as they are. It prints
  U+FFFD for any other control character or change of direction, for a line or paragraph separator,
  and for the private characters U+10FE80 to U+10FEFF.
