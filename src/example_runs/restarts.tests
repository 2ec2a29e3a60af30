// Whole reports of what a first depot chases when it restarts.
import server/scenarios
import ../main { check_report }

test "a depot stops chasing what's late or replaced, even after a crash" with scenarios {
  input = """
    road A B
    truck T at A
    1:00 move T to B
    2:00 cut A B
    3:00 tell T via A about gate by 3:01 "Use gate 4"
    3:02 tell T via A about gate by 4:00 "Use gate 6"
    3:04 tell T via A about gate "Use gate 9"
    3:06 mend A B
    3:08 crash A
    3:10 restart A
    """
  expected = """
    #1 "Use gate 4" for T about gate by 03:01:00, sent via A at 03:00:00
      Chase 1
        03:00:00  A forwards it to B (move 1)
        03:00:10  A tries again
        03:00:20  A tries again
        03:00:30  A gets no answer from B
        03:00:30  A searches within 1 road: B
        03:00:40  A hears of nothing newer, and gives up

    #2 "Use gate 6" for T about gate by 04:00:00, sent via A at 03:02:00
      Chase 1
        03:02:00  A forwards it to B (move 1)
        03:02:10  A tries again
        03:02:20  A tries again
        03:02:30  A gets no answer from B
        03:02:30  A searches within 1 road: B
        03:02:40  A hears of nothing newer, and gives up

    #3 "Use gate 9" for T about gate, sent via A at 03:04:00
      Chase 1
        03:04:00  A forwards it to B (move 1)
        03:04:10  A tries again
        03:04:20  A tries again
        03:04:30  A gets no answer from B
        03:04:30  A searches within 1 road: B
        03:04:40  A hears of nothing newer, and gives up
      Chase 2
        03:10:00  A forwards it to B (move 1)
        03:10:01  B offers it to T
        03:10:02  T SHOWS it. Trail: A > B (move 1)
        03:10:04  A hears that it was delivered

    Dropped:
      #1 "Use gate 4" for T about gate by 03:01:00: too late
      #2 "Use gate 6" for T about gate by 04:00:00: replaced by #3

    At 05:10:00: 3 sent, 1 shown, 2 dropped, 0 still waiting.
    Packets: 22 sent, 12 lost by the network, 0 duplicated.

    """
  check_report(input, expected)
}

test "a restart doesn't send what was corrected while the depot was down" with scenarios {
  input = """
    road A B
    truck T at B
    0:30 cut A B
    1:00 tell T via A about gate "Use gate 4"
    1:30 crash A
    2:00 tell T via A about gate by 2:30 "Use gate 9"
    3:00 mend A B
    3:00 restart A
    """
  expected = """
    #1 "Use gate 4" for T about gate, sent via A at 01:00:00
      Chase 1
        01:00:00  A has no pointer to follow
        01:00:00  A searches within 1 road: B
        01:00:10  A hears of nothing newer, and gives up
      Chase 2 went the same way, from 01:05:00
      Chase 3 went the same way, from 01:15:00

    #2 "Use gate 9" for T about gate by 02:30:00, sent via A at 02:00:00
      No chase has begun.

    Dropped:
      #1 "Use gate 4" for T about gate: replaced by #2
      #2 "Use gate 9" for T about gate by 02:30:00: too late

    At 05:00:00: 2 sent, 0 shown, 2 dropped, 0 still waiting.
    Packets: 5 sent, 3 lost by the network, 0 duplicated.

    """
  check_report(input, expected)
}

test "of corrections that waited together, a restart sends only the newest" with scenarios {
  input = """
    road A B
    truck T at A
    0:30 lose 100%
    1:01 tell T via A about load "Load 12"
    1:00 tell T via A about gate "Use gate 4"
    0:59 tell T via A "Fuel up"
    1:03 crash A
    1:10 lose 0%
    2:30 tell T via A about gate "Use gate 7"
    2:00 tell T via A about gate "Use gate 9"
    3:00 restart A
    """
  expected = """
    #1 "Load 12" for T about load, sent via A at 01:01:00
      Chase 1
        01:01:00  A offers it to T
        01:01:10  A tries again
        01:01:20  A tries again
        01:01:30  A gets no answer from T
        01:01:30  A searches within 1 road: B
        01:01:40  A hears of nothing newer, and gives up
      Chase 2
        03:00:00  A offers it to T
        03:00:01  T SHOWS it. Trail: A
        03:00:02  A hears that it was delivered

    #2 "Use gate 4" for T about gate, sent via A at 01:00:00
      Chase 1
        01:00:00  A offers it to T
        01:00:10  A tries again
        01:00:20  A tries again
        01:00:30  A gets no answer from T
        01:00:30  A searches within 1 road: B
        01:00:40  A hears of nothing newer, and gives up

    #3 "Fuel up" for T, sent via A at 00:59:00
      Chase 1
        00:59:00  A offers it to T
        00:59:10  A tries again
        00:59:20  A tries again
        00:59:30  A gets no answer from T
        00:59:30  A searches within 1 road: B
        00:59:40  A hears of nothing newer, and gives up
      Chase 2
        03:00:00  A offers it to T
        03:00:01  T SHOWS it. Trail: A
        03:00:02  A hears that it was delivered

    #4 "Use gate 7" for T about gate, sent via A at 02:30:00
      Chase 1
        03:00:00  A offers it to T
        03:00:01  T SHOWS it. Trail: A
        03:00:02  A hears that it was delivered

    #5 "Use gate 9" for T about gate, sent via A at 02:00:00
      No chase has begun.

    Dropped:
      #2 "Use gate 4" for T about gate: replaced by #5
      #5 "Use gate 9" for T about gate: replaced by #4

    At 05:00:00: 5 sent, 3 shown, 2 dropped, 0 still waiting.
    Packets: 20 sent, 12 lost by the network, 0 duplicated.

    """
  check_report(input, expected)
}
