# Reviews

## 2027-01-07, after "Hand it over when the truck pulls in"

**No bug found in the program.** One sentence in README.md promised too much (the first case below).

### What was tried
- The 16 given cases, and 30,000 random scenarios with crashes, cuts, loss, repeats, delays, ties,
  subjects, deadlines and withdrawals. A separate script checked each report's trails, showings,
  reasons, totals and chase times, and that nothing waits once the faults stop. In the 5,300 where
  no truck visits its instructions' first depots, the build before the ticket gave the same bytes.
- Odd input: a byte order mark, control characters, quotes in a text, an empty text, a file cut
  short, doubled or reached through a link, a report piped back in, the largest times and seed, bad
  options and a full disk.
- Size: 100,000 arrivals past 100,000 instructions for another truck or depot, 50,000 handed over at
  once, 50,000 trucks and a trail of 5,000 depots each took under 2 s. The slowest run was 1,000
  instructions stranded for a day on 400 depots: 14 s, for 24 million packets.

### For the owner to decide
Each follows the rules as written, and could hurt a user. Worst first. A `/` is a line break.

1. **A driver can still wait for the timed chase at the depot that keeps the instruction,** even if
   every packet of the move arrives within a second. With the default seed, T7 is shown "Other" at
   Hull at 10:20:00, but "Collect" only at 11:15:00, since the chase for "Other" overtook the hello.
   Seven of the first 100 seeds do that.

       road Hull York Leeds
       truck T7 at Hull
       1:00 move T7 to Leeds
       2:00 move T7 to York
       8:00 cut Hull York
       8:00 cut Hull Leeds
       9:00 tell T7 via Hull "Collect"
       10:18 mend Hull York
       10:19 delay 0s to 1s
       10:20 move T7 to Hull
       10:20 tell T7 via Leeds "Other"

   The ticket says both that an overtaken hello begins nothing and that the driver doesn't wait.
   Which should give way? This is the first open question in NOTES.md. Its other case, a lost hello
   and then a move to the same depot, also kept a driver waiting for 55 minutes.

2. **A correction that never leaves its depot can cancel a withdrawal.** `road A B` / `truck T at A`
   / `1:00 tell T via A about gate "Use gate 4"` / `2:00 move T to B` / `3:00 crash B` /
   `4:00 withdraw gate from T via A` / `4:10 tell T via A about gate by 4:30 "Use gate 9"` /
   `5:00 move T to A`. The driver pulls in at A, is handed nothing and still has gate 4. The owner
   settled this for a correction that reaches the truck too late, but this one never reaches it.
   Should the withdrawal be chased again? See the second open question in NOTES.md.

3. **One cut link strands an instruction that could go around it.** `road A B C` / `truck T at A` /
   `1:00 move T to B` / `2:00 move T to C` / `3:00 cut B C` / `4:00 tell T via A "Go"`. It's still
   waiting at 9:00, though every depot is up and A can reach C. NOTES.md has this as a rule.

4. **What's reported as dropped can still be shown.** `road A B` / `truck T at B` /
   `1:00 tell T via A about g "4"` / `1:00:01 tell T via A about g "9"`. With `--until 1:00:05`, #1
   is `replaced by #2`. In a longer run the driver is shown it at 1:00:12. NOTES.md has this too.

5. **A slow network can cost a deadline, with no packet lost.** `road A B` / `truck T at B` /
   `0:30 delay 6s to 6s` / `1:00 tell T via A by 1:04 "Go"`. The search gives up two seconds before
   its lead comes, and the instruction is dropped as too late. NOTES.md names the wait.

6. **A hello hands over in the file's order, and not the order of sending.** `road A B` /
   `truck T at B` / `0:30 crash B` / `1:30 tell T via A "Second"` / `1:00 tell T via A "First"` /
   `2:00 move T to A`. "Second" is offered first, as the ticket's "number order" asks.

## 2027-01-07, a second look at the same program

**No bug found.** This review went where the one above didn't.

### What was tried
- 20,000 random faulty scenarios on up to 30 depots, checked by a separate script:
  - Each search asks the nearest depots by road, doubles its radius on time, and gives up only
    after asking them all. Two more tries come before each "gets no answer".
  - With other depots down for good, and packets taking up to 5 minutes, a plain instruction gets
    through if its first depot and its truck's are up.
  - Stopping early with `--until` gives the start of the longer run's chases. Reordering the lines
    changes nothing, so long as the tells and the ties keep their order.
  - The build before the ticket gives the same bytes until a first depot begins an extra chase for
    a truck that has pulled in. In 9,889 runs a truck visits a first depot and nothing differs.
- Speed: a week of 100,000 instructions in which no hello begins a chase takes 5 to 6 s, with either
  build. 100,000 depots, 200,000 instructions queued for a restart, 2,000 restarts past 50,000 late
  instructions and a 10 MB text each took under 6 s. The heaviest run was a week of 1,000
  instructions on 400 depots with `lose 80%`: 23 s and 2 GB, for 108 million packets.
- Text: keywords as names, emoji, right-to-left text, no-break spaces, UTF-16 and odd numbers. Also
  a slow pipe, closed standard streams, and a report appended to its own scenario.

### For the owner to decide
Each follows the rules as written, and could hurt a user. Worst first, numbered on from those above.

7. **A restart can give the driver an instruction that was corrected an hour before.** `road A B` /
   `truck T at B` / `0:30 cut A B` / `1:00 tell T via A about gate "Use gate 4"` / `1:30 crash A` /
   `2:00 tell T via A about gate by 2:30 "Use gate 9"` / `3:00 mend A B` / `3:00 restart A`. The
   driver is shown gate 4 at 3:00:12, and nothing after it. A chases what it kept before it's handed
   the correction, which is too late for a chase of its own. Should the handing in come first?

8. **A hello from a truck that doesn't stay can cost a deadline.** `road A B` / `truck T at B` /
   `0:30 crash B` / `1:00 tell T via A by 4:00 "Go"` / `3:10 move T to A` / `3:10:01 move T to B` /
   `3:12 restart B`. The hello's chase misses T, and puts the next off from 3:15 to 4:10, so "Go" is
   dropped as too late. Before the ticket it was shown at 3:15:02. The ticket asks for the new wait.

9. **A comment after a line can still be read as part of it, with no warning.** README.md says that
   a comment needs its own line, and most others are refused. Should these be too?
   - `road York Leeds# the north` / `road Derby Stoke# the south` / `truck T at Derby` /
     `1:00 tell T via York "Go"`. York finds T by way of a depot called `the`, though no real road
     joins the two. The same happens with a no-break space before each `#`, which looks just like
     the form that's refused.
   - `1:00 tell T via A "Use gate 4" # was "Use gate 9"` has the text
     `Use gate 4" # was "Use gate 9`.

10. **A delivery can strand the next instruction.** `road A B C` / `truck T at A` /
    `1:00 move T to B` / `2:00 move T to C` / `3:00 tell T via A "One"` / `4:00 cut A C` /
    `5:00 tell T via A "Two"`. "Two" is still waiting at 24:00, as the shortcut from "One" leads
    into the cut. Without "One", it's shown in three seconds. This is case 3's rule.

11. **The report spoils some ordinary text.** A tab in an instruction is printed as U+FFFD, as
    NOTES.md says. So is the invisible right-to-left mark (U+200F) of Hebrew or Arabic text.

## What the owner decided

Cases 1, 7, 8, 9 and 11 were faults, and are fixed. Cases 2 to 6 and 10 are settled as built, and so
is the question in case 2: a hello begins no chase for what's late or replaced.
