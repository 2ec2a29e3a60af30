// Whole reports that show which hellos count. What one then begins is in extra_chases.tests.
import server/scenarios
import ../main { check_report }

test "a truck that pulls in is handed what its depot was keeping" with scenarios {
  input = """
    road York Hull
    truck T7 at Hull
    2:00 move T7 to York
    8:00 crash York
    9:00 tell T7 via Hull "Collect 12 pallets"
    10:20 move T7 to Hull
    """
  expected = """
    #1 "Collect 12 pallets" for T7, sent via Hull at 09:00:00
      Chase 1
        09:00:00  Hull forwards it to York (move 1)
        09:00:10  Hull tries again
        09:00:20  Hull tries again
        09:00:30  Hull gets no answer from York
        09:00:30  Hull searches within 1 road: York
        09:00:40  Hull hears of nothing newer, and gives up
      Chase 2 went the same way, from 09:05:00
      Chase 3 went the same way, from 09:15:00
      Chase 4 went the same way, from 09:35:00
      Chase 5 went the same way, from 10:15:00
      Chase 6
        10:20:01  Hull offers it to T7
        10:20:02  T7 SHOWS it. Trail: Hull
        10:20:03  Hull hears that it was delivered

    At 12:20:00: 1 sent, 1 shown, 0 still waiting.
    Packets: 30 sent, 0 lost by the network, 0 duplicated.

    """
  check_report(input, expected)
}

test "if a hello is lost, the next one begins the chase" with scenarios {
  input = """
    road A B
    truck T at A
    1:00 move T to B
    2:00 crash B
    3:00 tell T via A "Go"
    3:01 lose 100%
    3:02 move T to A
    3:02:30 lose 0%
    """
  expected = """
    #1 "Go" for T, sent via A at 03:00:00
      Chase 1
        03:00:00  A forwards it to B (move 1)
        03:00:10  A tries again
        03:00:20  A tries again
        03:00:30  A gets no answer from B
        03:00:30  A searches within 1 road: B
        03:00:40  A hears of nothing newer, and gives up
      Chase 2
        03:03:01  A offers it to T
        03:03:02  T SHOWS it. Trail: A
        03:03:03  A hears that it was delivered

    At 05:02:30: 1 sent, 1 shown, 0 still waiting.
    Packets: 15 sent, 2 lost by the network, 0 duplicated.

    """
  check_report(input, expected)
}

test "a hello counts though another instruction's chase told of the move first" with scenarios {
  input = """
    road Hull Leeds
    truck T7 at Hull
    7:00 crash Leeds
    8:00 lose 100%
    8:00 move T7 to Leeds
    8:00:01 lose 0%
    9:00 tell T7 via Hull "Collect"
    10:20 lose 100%
    10:20 move T7 to Hull
    10:20:01 lose 0%
    10:20:05 tell T7 via Hull "Other"
    """
  expected = """
    #1 "Collect" for T7, sent via Hull at 09:00:00
      Chase 1
        09:00:00  Hull offers it to T7
        09:00:10  Hull tries again
        09:00:20  Hull tries again
        09:00:30  Hull gets no answer from T7
        09:00:30  Hull searches within 1 road: Leeds
        09:00:40  Hull hears of nothing newer, and gives up
      Chase 2 went the same way, from 09:05:00
      Chase 3 went the same way, from 09:15:00
      Chase 4 went the same way, from 09:35:00
      Chase 5 went the same way, from 10:15:00
      Chase 6
        10:21:01  Hull offers it to T7
        10:21:02  T7 SHOWS it. Trail: Hull
        10:21:03  Hull hears that it was delivered

    #2 "Other" for T7, sent via Hull at 10:20:05
      Chase 1
        10:20:05  Hull offers it to T7
        10:20:06  T7 SHOWS it. Trail: Hull
        10:20:07  Hull hears that it was delivered

    At 12:20:05: 2 sent, 2 shown, 0 still waiting.
    Packets: 171 sent, 4 lost by the network, 0 duplicated.

    """
  check_report(input, expected)
}

test "a move to the truck's own depot begins one chase, after its goodbye" with scenarios {
  input = """
    road A B
    truck T at A
    0:30 lose 100%
    1:00 tell T via A about order#12 "#12 goes to "bay 4", dock #2"
    1:02 lose 0%
    1:02 duplicate 100%
    1:03 move T to A
    """
  expected = """
    #1 "#12 goes to "bay 4", dock #2" for T about order#12, sent via A at 01:00:00
      Chase 1
        01:00:00  A offers it to T
        01:00:10  A tries again
        01:00:20  A tries again
        01:00:30  A gets no answer from T
        01:00:30  A searches within 1 road: B
        01:00:40  A hears of nothing newer, and gives up
      Chase 2
        01:03:01  A offers it to T
        01:03:02  T SHOWS it. Trail: A
        01:03:02  T ignores a copy at A
        01:03:03  A hears that it was delivered

    At 03:03:00: 1 sent, 1 shown, 0 still waiting.
    Packets: 13 sent, 4 lost by the network, 7 duplicated.

    """
  check_report(input, expected)
}

test "a repeated hello begins no second chase" with scenarios {
  input = """
    road A B
    truck T at A
    1:00 move T to B
    2:00 crash B
    3:00 tell T via A "Go"
    3:02 duplicate 100%
    3:02 move T to A
    """
  expected = """
    #1 "Go" for T, sent via A at 03:00:00
      Chase 1
        03:00:00  A forwards it to B (move 1)
        03:00:10  A tries again
        03:00:20  A tries again
        03:00:30  A gets no answer from B
        03:00:30  A searches within 1 road: B
        03:00:40  A hears of nothing newer, and gives up
      Chase 2
        03:02:01  A offers it to T
        03:02:02  T SHOWS it. Trail: A
        03:02:02  T ignores a copy at A
        03:02:03  A hears that it was delivered

    At 03:04:00: 1 sent, 1 shown, 0 still waiting.
    Packets: 16 sent, 0 lost by the network, 7 duplicated.

    """
  check_report(input, expected, arguments: "--until 3:04")
}

test "a hello at another depot begins no chase" with scenarios {
  input = """
    road A B C
    truck T at A
    1:00 move T to B
    2:00 crash B
    3:00 tell T via A "Go"
    3:02 move T to C
    """
  expected = """
    #1 "Go" for T, sent via A at 03:00:00
      Chase 1
        03:00:00  A forwards it to B (move 1)
        03:00:10  A tries again
        03:00:20  A tries again
        03:00:30  A gets no answer from B
        03:00:30  A searches within 1 road: B
        03:00:40  A searches within 2 roads: B, C
        03:00:50  A hears of nothing newer, and gives up
      Chase 2
        03:05:00  A forwards it to B (move 1)
        03:05:10  A tries again
        03:05:20  A tries again
        03:05:30  A gets no answer from B
        03:05:30  A searches within 1 road: B
        03:05:40  A searches within 2 roads: B, C
        03:05:42  C tells A that T went to C (move 2)
        03:05:50  A forwards it to C (move 2)
        03:05:51  C offers it to T
        03:05:52  T SHOWS it. Trail: A > C (move 2)
        03:05:54  A hears that it was delivered

    At 05:02:00: 1 sent, 1 shown, 0 still waiting.
    Packets: 26 sent, 0 lost by the network, 0 duplicated.

    """
  check_report(input, expected)
}
