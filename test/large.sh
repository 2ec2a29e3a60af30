#!/bin/sh
# Runs a week of a large fleet through the built program: 400 depots on a grid, 500 trucks that move
# every three hours and 10,000 instructions, with a depot crashing every hour and a bad network.
set -eu

awk 'function any(n) { return int(rand() * n) }
BEGIN {
  srand(1)
  for (a = 0; a < 20; a++) {
    row = column = "road"
    for (b = 0; b < 20; b++) { row = row " D" (a * 20 + b); column = column " D" (b * 20 + a) }
    print row; print column
  }
  for (t = 0; t < 500; t++) {
    print "truck T" t " at D" any(400)
    for (h = 0; h < 168; h += 3) printf "%d:%02d move T%d to D%d\n", h, any(60), t, any(400)
  }
  for (i = 0; i < 10000; i++)
    printf "%d:%02d tell T%d via D%d \"Load %d\"\n", any(168), any(60), any(500), any(400), i
  for (h = 0; h < 160; h++) { d = any(400); print h ":00 crash D" d; print h + 8 ":00 restart D" d }
  print "0:00 lose 10%\n0:00 duplicate 10%\n0:00 delay 1s to 6s\n168:00 lose 0%"
}' > week

"$PROGRAM" week > out
grep -qF '10000 sent, 10000 shown, 0 still waiting.' out
[ "$(grep -c ' SHOWS ' out)" = 10000 ]

# The same week, where each instruction has one of three subjects and half are due within 5 minutes.
awk '$2 == "tell" {
  split($1, time, ":")
  due = time[1] * 60 + time[2] + NR % 5
  $5 = $5 " about s" NR % 3 (NR % 2 ? sprintf(" by %d:%02d", due / 60, due % 60) : "")
} 1' week | "$PROGRAM" > out
shown=$(grep -c ' SHOWS ' out)
grep -qF "10000 sent, $shown shown, $((10000 - shown)) dropped, 0 still waiting." out

# One subject that's told and withdrawn 50,000 times, for a truck that nothing can reach.
awk 'BEGIN {
  print "road A B\ntruck T at B\n0:00 crash B"
  for (i = 0; i < 50000; i++)
    print i ":00 tell T via A about gate \"Go\"\n" i ":30 withdraw gate from T via A"
}' | "$PROGRAM" > out
grep -qF '#1 "Go" for T about gate: replaced by #2' out
grep -qF '100000 sent, 0 shown, 99999 dropped, 1 still waiting.' out

# T pulls in at A 100,000 times. A keeps 20,000 instructions for a truck that nothing can reach, and
# 40,000 for T that are late or replaced. To look through either lot each time would take minutes.
awk 'BEGIN {
  print "road A B\ntruck T at B\ntruck U at B\n0:00 crash B"
  for (i = 0; i < 20000; i++) {
    print "0:00 tell T via A by 0:01 \"Go\"\n0:00 tell T via A about gate \"Go\""
    print "0:00 tell U via A \"Go\""
  }
  for (i = 0; i < 100000; i++) {
    time = sprintf("0:%02d:%02d", 2 + int(i / 1000 / 60), i / 1000 % 60)
    print time " move T to B\n" time " move T to A"
  }
}' > arrivals
timeout 30 "$PROGRAM" arrivals --until 0:04 > out
grep -qF '60000 sent, 1 shown, 39999 dropped, 20000 still waiting.' out
