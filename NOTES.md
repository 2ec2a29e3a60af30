# Notes

## Open questions about the spec
- **What does a crash destroy?** Here a depot's pointers and its unconfirmed instructions are on
  disk, and survive. It loses the chases that were passing through, and misses every move while it's
  down. If a crash wiped pointers too, a late shortcut could put an older one in place of a newer.
- **Do instructions have to be shown in the order that they were sent?** The spec doesn't ask for
  that, so a later one may overtake an earlier one.
- **What is "nearby"?** Here it's counted in roads. Roads only decide whom a search asks: any depot
  can send straight to any other, which is what makes a shortcut short.

## Rules that must always hold
1. A depot's pointer to a truck is replaced only by one with a higher move count.
2. A chase follows strictly rising move counts, even when the truck revisits a depot.
3. A truck shows each instruction once, however many copies catch up with it, and never shows
   another truck's.
4. No instruction vanishes: it's shown, or it's reported as still waiting.
5. A pointer never lies: the truck really was at that depot after that move.
6. Once the faults stop, every instruction gets through.
