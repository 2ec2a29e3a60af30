# Notes

## Open questions about the spec
- **What does a crash destroy?** Here a depot's pointers and its unconfirmed instructions are on
  disk, and survive. It loses the chases that were passing through, and misses every move while it's
  down. If a crash wiped pointers too, a late shortcut could put an older one in place of a newer.
- **Do instructions have to be shown in the order that they were sent?** The spec doesn't ask for
  that, so a later one may overtake an earlier one.
- **What is "nearby"?** Here it's counted in roads. Roads only decide whom a search asks: any depot
  can send straight to any other, which is what makes a shortcut short.
- **Should an instruction go around a cut?** Here it doesn't. If its trail runs A > B > C and only B
  and C are cut off from each other, it waits for a mend or a move, though A could reach C. A
  shortcut can cause this too, by replacing a trail that works with a link that's later cut. A stuck
  depot could hand the chase to another, but that hop wouldn't raise the move count.
- **Should a depot wait longer on a slow network?** Here it always waits 10 seconds, so with a delay
  of 5s or more every answer is late. A search may then give up just before its lead comes, and the
  instruction waits for the next chase. A depot could instead fit its wait to the delays it sees.
- **Do the rising move counts apply to each copy of a chase, or to all of them together?** Here it's
  each copy. When an answer is lost or late, a depot may send a second copy along a newer pointer.
  The report lists both under one chase, so a line for move 2 can come after one for move 3. It
  could instead list each copy apart.

## Rules that must always hold
1. A depot's pointer to a truck is replaced only by one with a higher move count.
2. Each copy of a chase follows strictly rising move counts, even when the truck revisits a depot.
3. A truck shows each instruction once, however many copies catch up with it, and never shows
   another truck's.
4. No instruction vanishes: it's shown, or it's reported as still waiting.
5. A pointer never lies: the truck really was at that depot after that move.
6. Once the faults stop, every instruction gets through.

## Other rules that a user would notice
- A move takes no time. The truck says goodbye to its old depot once, which may be lost, and hello
  to its new one every minute until it's answered.
- A move to the depot that the truck is already at counts as a move.
- Loss, duplication and delay apply between a truck and its depot too.
- A depot tries a pointer three times, 10 seconds apart, before it searches. Each round of a search
  takes 10 seconds, and the chase then follows the newest pointer that has come in.
- A chase ends once a search has asked every depot in vain. The instruction's first depot begins a
  new one after 5, 10, 20 and 40 minutes, then every hour and whenever it restarts, until it hears
  of a delivery.
- News of a delivery stops new chases, but not one that a depot is still holding. That may try
  again, search and give up after the instruction was shown.
- A change to the network applies to the packets sent from then on, and not to those on their way.
- An instruction that's sent via a depot that's down is handed in when that depot restarts.
- Each `tell` line is its own instruction, even if its text is the same as another's. They're
  numbered and reported in the file's order, and those after `--until` are left out.
- An instruction stops counting as waiting when it's shown, even if its first depot hasn't heard.
- Steps at the same time happen in the file's order, before any packet that's due then.
- Crashing a depot that's down, restarting one that's up or cutting one from itself does nothing.
- A chase with just the same events as the one before it is reported in one line. A search names the
  nearest eight depots that it asked, and counts the rest.
- A lead is reported only if it's news to the depot, and the depot still holds the chase that
  asked. So a chase may follow a pointer that another's search found, with no line to say so.
- The report prints a tab, or any other control character, as the replacement character U+FFFD.
- A time or a delay can have at most 1,000,000 hours, which keeps the clock's arithmetic exact.
