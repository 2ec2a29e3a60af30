// Whole reports of deadlines, corrections and withdrawals, in that order.
import server/scenarios
import ../main { check_report }

test "a depot hears what the truck did with the first copy, from a later one" with scenarios {
  input = """
    road A B
    truck T at A
    1:00 tell T via A by 1:00:05 "Call the office"
    1:00 tell T via A by 1:00 "Leave now"
    1:00:01 lose 100%
    1:00:02 lose 0%
    2:00 tell T via A about gate "Use gate 4"
    2:00 tell T via A about gate "Use gate 9"
    """
  expected = """
    #1 "Call the office" for T by 01:00:05, sent via A at 01:00:00
      Chase 1
        01:00:00  A offers it to T
        01:00:01  T SHOWS it. Trail: A
        01:00:10  A tries again
        01:00:11  T ignores a copy at A
        01:00:12  A hears that it was delivered

    #2 "Leave now" for T by 01:00:00, sent via A at 01:00:00
      Chase 1
        01:00:00  A offers it to T
        01:00:01  T DROPS it: too late. Trail: A
        01:00:10  A tries again
        01:00:11  T ignores a copy at A
        01:00:12  A hears that it was dropped

    #3 "Use gate 4" for T about gate, sent via A at 02:00:00
      Chase 1
        02:00:00  A offers it to T
        02:00:01  T SHOWS it. Trail: A
        02:00:02  A hears that it was delivered

    #4 "Use gate 9" for T about gate, sent via A at 02:00:00
      Chase 1
        02:00:00  A offers it to T
        02:00:01  T SHOWS it. Trail: A
        02:00:02  A hears that it was delivered

    Dropped:
      #2 "Leave now" for T by 01:00:00: too late

    At 04:00:00: 4 sent, 3 shown, 1 dropped, 0 still waiting.
    Packets: 14 sent, 2 lost by the network, 0 duplicated.

    """
  check_report(input, expected)
}

test "a deadline passes even if the instruction was never handed in" with scenarios {
  input = """
    road A B C
    truck T at C
    1:00 crash A
    1:00 crash B
    2:00 tell T via B by 3:00 "Take a break"
    3:30 restart B
    4:00 tell T via A by 4:59:59 "Call the office"
    4:00 tell T via A about gate by 5:00 "Use gate 4"
    4:30 withdraw gate from T via A
    6:00 tell T via C about gate "Use gate 9"
    """
  expected = """
    #1 "Take a break" for T by 03:00:00, sent via B at 02:00:00
      No chase has begun.

    #2 "Call the office" for T by 04:59:59, sent via A at 04:00:00
      No chase has begun.

    #3 "Use gate 4" for T about gate by 05:00:00, sent via A at 04:00:00
      No chase has begun.

    #4 withdrawal for T about gate, sent via A at 04:30:00
      No chase has begun.

    Dropped:
      #1 "Take a break" for T by 03:00:00: too late
      #2 "Call the office" for T by 04:59:59: too late

    Still waiting:
      #3 "Use gate 4" for T about gate by 05:00:00: not yet handed to A (down), and T is at C
      #4 withdrawal for T about gate: not yet handed to A (down), and T is at C

    At 05:00:00: 4 sent, 0 shown, 2 dropped, 2 still waiting.
    Packets: 2 sent, 0 lost by the network, 0 duplicated.

    """
  check_report(input, expected, arguments: "--until 5:00")
}

test "a truck drops an instruction that a newer one on its subject has overtaken" with scenarios {
  input = """
    road A B C
    truck T at A
    truck U at C
    1:00 move T to B
    1:30 move T to C
    2:00 crash A
    3:00 tell T via A about gate "Use gate 4"
    3:00 tell T via A about Gate "Shut it behind you"
    3:20 tell T via C about gate "Use gate 9"
    3:10 tell T via B about gate "Use gate 6"
    3:30 tell U via C about gate "Use gate 1"
    4:00 restart A
    """
  expected = """
    #1 "Use gate 4" for T about gate, sent via A at 03:00:00
      Chase 1
        04:00:00  A forwards it to B (move 1)
        04:00:01  B forwards it to C (move 2)
        04:00:02  C offers it to T
        04:00:03  T DROPS it: replaced by #3. Trail: A > B (move 1) > C (move 2)
        04:00:05  A takes a shortcut to C (move 2)
        04:00:05  A hears that it was dropped

    #2 "Shut it behind you" for T about Gate, sent via A at 03:00:00
      Chase 1
        04:00:00  A forwards it to B (move 1)
        04:00:01  B forwards it to C (move 2)
        04:00:02  C offers it to T
        04:00:03  T SHOWS it. Trail: A > B (move 1) > C (move 2)
        04:00:05  A hears that it was delivered

    #3 "Use gate 9" for T about gate, sent via C at 03:20:00
      Chase 1
        03:20:00  C offers it to T
        03:20:01  T SHOWS it. Trail: C
        03:20:02  C hears that it was delivered

    #4 "Use gate 6" for T about gate, sent via B at 03:10:00
      Chase 1
        03:10:00  B forwards it to C (move 2)
        03:10:01  C offers it to T
        03:10:02  T SHOWS it. Trail: B > C (move 2)
        03:10:04  B hears that it was delivered

    #5 "Use gate 1" for U about gate, sent via C at 03:30:00
      Chase 1
        03:30:00  C offers it to U
        03:30:01  U SHOWS it. Trail: C
        03:30:02  C hears that it was delivered

    Dropped:
      #1 "Use gate 4" for T about gate: replaced by #3

    At 06:00:00: 5 sent, 4 shown, 1 dropped, 0 still waiting.
    Packets: 35 sent, 0 lost by the network, 0 duplicated.

    """
  check_report(input, expected)
}

test "a correction that came too late still replaces what it corrects" with scenarios {
  input = """
    road A B C
    truck T at A
    1:00 move T to B
    2:00 tell T via A by 2:00:02 "Just in time"
    2:30 move T to C
    3:00 tell T via A about gate "Use gate 4"
    3:00 tell T via C about gate by 3:00 "Use gate 9"
    """
  expected = """
    #1 "Just in time" for T by 02:00:02, sent via A at 02:00:00
      Chase 1
        02:00:00  A forwards it to B (move 1)
        02:00:01  B offers it to T
        02:00:02  T SHOWS it. Trail: A > B (move 1)
        02:00:04  A hears that it was delivered

    #2 "Use gate 4" for T about gate, sent via A at 03:00:00
      Chase 1
        03:00:00  A forwards it to B (move 1)
        03:00:01  B forwards it to C (move 2)
        03:00:02  C offers it to T
        03:00:03  T DROPS it: replaced by #3. Trail: A > B (move 1) > C (move 2)
        03:00:05  A takes a shortcut to C (move 2)
        03:00:05  A hears that it was dropped

    #3 "Use gate 9" for T about gate by 03:00:00, sent via C at 03:00:00
      Chase 1
        03:00:00  C offers it to T
        03:00:01  T DROPS it: too late. Trail: C
        03:00:02  C hears that it was dropped

    Dropped:
      #2 "Use gate 4" for T about gate: replaced by #3
      #3 "Use gate 9" for T about gate by 03:00:00: too late

    At 05:00:00: 3 sent, 1 shown, 2 dropped, 0 still waiting.
    Packets: 23 sent, 0 lost by the network, 0 duplicated.

    """
  check_report(input, expected)
}

test "a withdrawal is shown only if there's something to withdraw" with scenarios {
  input = """
    road A B
    truck T at A
    1:00 move T to B
    2:10 withdraw load from T via A
    2:00 tell T via B about load "Collect 12 pallets"
    2:20 withdraw load from T via B
    3:00 crash A
    3:10 tell T via A about fuel "Fill up at B"
    3:20 withdraw fuel from T via B
    3:30 restart A
    4:00 tell T via B about load "Collect 6 pallets"
    """
  expected = """
    #1 withdrawal for T about load, sent via A at 02:10:00
      Chase 1
        02:10:00  A forwards it to B (move 1)
        02:10:01  B offers it to T
        02:10:02  T SHOWS it. Trail: A > B (move 1)
        02:10:04  A hears that it was delivered

    #2 "Collect 12 pallets" for T about load, sent via B at 02:00:00
      Chase 1
        02:00:00  B offers it to T
        02:00:01  T SHOWS it. Trail: B
        02:00:02  B hears that it was delivered

    #3 withdrawal for T about load, sent via B at 02:20:00
      Chase 1
        02:20:00  B offers it to T
        02:20:01  T DROPS it: nothing to withdraw. Trail: B
        02:20:02  B hears that it was dropped

    #4 "Fill up at B" for T about fuel, sent via A at 03:10:00
      Chase 1
        03:30:00  A forwards it to B (move 1)
        03:30:01  B offers it to T
        03:30:02  T DROPS it: replaced by #5. Trail: A > B (move 1)
        03:30:04  A hears that it was dropped

    #5 withdrawal for T about fuel, sent via B at 03:20:00
      Chase 1
        03:20:00  B offers it to T
        03:20:01  T DROPS it: nothing to withdraw. Trail: B
        03:20:02  B hears that it was dropped

    #6 "Collect 6 pallets" for T about load, sent via B at 04:00:00
      Chase 1
        04:00:00  B offers it to T
        04:00:01  T SHOWS it. Trail: B
        04:00:02  B hears that it was delivered

    Dropped:
      #3 withdrawal for T about load: nothing to withdraw
      #4 "Fill up at B" for T about fuel: replaced by #5
      #5 withdrawal for T about fuel: nothing to withdraw

    At 06:00:00: 6 sent, 3 shown, 3 dropped, 0 still waiting.
    Packets: 23 sent, 0 lost by the network, 0 duplicated.

    """
  check_report(input, expected)
}

test "a correction that misses its deadline still cancels a withdrawal at its depot"
    with scenarios {
  input = """
    road A B
    truck T at A
    1:00 tell T via A about gate "Use gate 4"
    2:00 move T to B
    3:00 crash B
    4:00 withdraw gate from T via A
    4:10 tell T via A about gate by 4:30 "Use gate 9"
    5:00 move T to A
    """
  expected = """
    #1 "Use gate 4" for T about gate, sent via A at 01:00:00
      Chase 1
        01:00:00  A offers it to T
        01:00:01  T SHOWS it. Trail: A
        01:00:02  A hears that it was delivered

    #2 withdrawal for T about gate, sent via A at 04:00:00
      Chase 1
        04:00:00  A forwards it to B (move 1)
        04:00:10  A tries again
        04:00:20  A tries again
        04:00:30  A gets no answer from B
        04:00:30  A searches within 1 road: B
        04:00:40  A hears of nothing newer, and gives up
      Chase 2 went the same way, from 04:05:00

    #3 "Use gate 9" for T about gate by 04:30:00, sent via A at 04:10:00
      Chase 1
        04:10:00  A forwards it to B (move 1)
        04:10:10  A tries again
        04:10:20  A tries again
        04:10:30  A gets no answer from B
        04:10:30  A searches within 1 road: B
        04:10:40  A hears of nothing newer, and gives up
      Chase 2 went the same way, from 04:15:00
      Chase 3 went the same way, from 04:25:00

    Dropped:
      #2 withdrawal for T about gate: replaced by #3
      #3 "Use gate 9" for T about gate by 04:30:00: too late

    At 07:00:00: 3 sent, 1 shown, 2 dropped, 0 still waiting.
    Packets: 30 sent, 0 lost by the network, 0 duplicated.

    """
  check_report(input, expected)
}
