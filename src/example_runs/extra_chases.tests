// Whole reports of a hello's extra chases: which instructions get one, and then that they leave the
// other chases alone.
import server/scenarios
import ../main { check_report }

test "a hello begins chases for its own truck's instructions, in number order" with scenarios {
  input = """
    road A B
    truck T at A
    truck U at A
    1:00 move T to B
    1:00 move U to B
    2:00 crash B
    3:01 tell T via A "First line"
    3:00 tell T via A about gate by 3:10 "Use gate 4"
    3:00 tell U via A "Refuel"
    3:03 move T to A
    3:04 restart B
    """
  expected = """
    #1 "First line" for T, sent via A at 03:01:00
      Chase 1
        03:01:00  A forwards it to B (move 1)
        03:01:10  A tries again
        03:01:20  A tries again
        03:01:30  A gets no answer from B
        03:01:30  A searches within 1 road: B
        03:01:40  A hears of nothing newer, and gives up
      Chase 2
        03:03:01  A offers it to T
        03:03:02  T SHOWS it. Trail: A
        03:03:03  A hears that it was delivered

    #2 "Use gate 4" for T about gate by 03:10:00, sent via A at 03:00:00
      Chase 1
        03:00:00  A forwards it to B (move 1)
        03:00:10  A tries again
        03:00:20  A tries again
        03:00:30  A gets no answer from B
        03:00:30  A searches within 1 road: B
        03:00:40  A hears of nothing newer, and gives up
      Chase 2
        03:03:01  A offers it to T
        03:03:02  T SHOWS it. Trail: A
        03:03:03  A hears that it was delivered

    #3 "Refuel" for U, sent via A at 03:00:00
      Chase 1
        03:00:00  A forwards it to B (move 1)
        03:00:10  A tries again
        03:00:20  A tries again
        03:00:30  A gets no answer from B
        03:00:30  A searches within 1 road: B
        03:00:40  A hears of nothing newer, and gives up
      Chase 2
        03:05:00  A forwards it to B (move 1)
        03:05:01  B offers it to U
        03:05:02  U SHOWS it. Trail: A > B (move 1)
        03:05:04  A hears that it was delivered

    At 05:04:00: 3 sent, 3 shown, 0 still waiting.
    Packets: 34 sent, 0 lost by the network, 0 duplicated.

    """
  check_report(input, expected)
}

test "a hello begins a chase for what was shown, if the depot hasn't heard" with scenarios {
  input = """
    road A B
    truck T at A
    1:00 move T to B
    3:00 tell T via A "Go"
    3:00:03 cut A B
    3:02 move T to A
    """
  expected = """
    #1 "Go" for T, sent via A at 03:00:00
      Chase 1
        03:00:00  A forwards it to B (move 1)
        03:00:01  B offers it to T
        03:00:02  T SHOWS it. Trail: A > B (move 1)
      Chase 2
        03:02:01  A offers it to T
        03:02:02  T ignores a copy at A
        03:02:03  A hears that it was delivered

    At 05:02:00: 1 sent, 1 shown, 0 still waiting.
    Packets: 15 sent, 1 lost by the network, 0 duplicated.

    """
  check_report(input, expected)
}

test "a chase that's under way runs its course beside a hello's" with scenarios {
  input = """
    road A B
    truck T at A
    1:00 move T to B
    2:00 crash B
    3:00 tell T via A "Go"
    3:00:15 move T to A
    """
  expected = """
    #1 "Go" for T, sent via A at 03:00:00
      Chase 1
        03:00:00  A forwards it to B (move 1)
        03:00:10  A tries again
        03:00:20  A offers it to T
        03:00:21  T ignores a copy at A
      Chase 2
        03:00:16  A offers it to T
        03:00:17  T SHOWS it. Trail: A
        03:00:18  A hears that it was delivered

    At 05:00:15: 1 sent, 1 shown, 0 still waiting.
    Packets: 14 sent, 0 lost by the network, 0 duplicated.

    """
  check_report(input, expected)
}

test "the timed chase comes as usual after a hello's chase has missed" with scenarios {
  input = """
    road A B C
    truck T at A
    1:00 move T to B
    2:00 crash B
    3:00 tell T via A "Go"
    3:02 move T to A
    3:02:01 lose 100%
    3:02:01 move T to C
    3:04 lose 0%
    """
  expected = """
    #1 "Go" for T, sent via A at 03:00:00
      Chase 1
        03:00:00  A forwards it to B (move 1)
        03:00:10  A tries again
        03:00:20  A tries again
        03:00:30  A gets no answer from B
        03:00:30  A searches within 1 road: B
        03:00:40  A searches within 2 roads: B, C
        03:00:50  A hears of nothing newer, and gives up
      Chase 2
        03:02:01  A offers it to T
        03:02:11  A tries again
        03:02:21  A tries again
        03:02:31  A gets no answer from T
        03:02:31  A searches within 1 road: B
        03:02:41  A searches within 2 roads: B, C
        03:02:51  A hears of nothing newer, and gives up
      Chase 3
        03:05:00  A offers it to T
        03:05:10  A tries again
        03:05:20  A tries again
        03:05:30  A gets no answer from T
        03:05:30  A searches within 1 road: B
        03:05:40  A searches within 2 roads: B, C
        03:05:42  C tells A that T went to C (move 3)
        03:05:50  A forwards it to C (move 3)
        03:05:51  C offers it to T
        03:05:52  T SHOWS it. Trail: A > C (move 3)
        03:05:54  A hears that it was delivered

    At 05:04:00: 1 sent, 1 shown, 0 still waiting.
    Packets: 37 sent, 10 lost by the network, 0 duplicated.

    """
  check_report(input, expected)
}

test "a truck that calls for a second doesn't cost an instruction its deadline" with scenarios {
  input = """
    road A B
    truck T at B
    0:30 crash B
    1:00 tell T via A by 4:00 "Go"
    3:10 move T to A
    3:10:01 move T to B
    3:12 restart B
    """
  expected = """
    #1 "Go" for T by 04:00:00, sent via A at 01:00:00
      Chase 1
        01:00:00  A has no pointer to follow
        01:00:00  A searches within 1 road: B
        01:00:10  A hears of nothing newer, and gives up
      Chase 2 went the same way, from 01:05:00
      Chase 3 went the same way, from 01:15:00
      Chase 4 went the same way, from 01:35:00
      Chase 5 went the same way, from 02:15:00
      Chase 6
        03:10:01  A offers it to T
        03:10:11  A forwards it to B (move 2)
        03:10:21  A tries again
        03:10:31  A tries again
        03:10:41  A gets no answer from B
        03:10:41  A searches within 1 road: B
        03:10:51  A hears of nothing newer, and gives up
      Chase 7
        03:15:00  A forwards it to B (move 2)
        03:15:01  B offers it to T
        03:15:02  T SHOWS it. Trail: A > B (move 2)
        03:15:04  A hears that it was delivered

    At 05:12:00: 1 sent, 1 shown, 0 still waiting.
    Packets: 25 sent, 0 lost by the network, 0 duplicated.

    """
  check_report(input, expected)
}
