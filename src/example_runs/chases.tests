// Whole reports of chases: their trails, their searches and shortcuts, and the next one's time.
import server/scenarios
import ../main { check_report }

const broken_trail: [u8] = embed "../../examples/broken-trail.txt"
const broken_trail_report: [u8] = embed "../../examples/broken-trail.out"

test "the README's example" with scenarios {
  check_report(broken_trail.utf8_lossy(), broken_trail_report.utf8_lossy())
}

test "a chase comes back to its first depot, which missed the truck's return" with scenarios {
  input = """
    road A B
    truck T at A
    1:00 move T to B
    2:00 crash A
    2:00 move T to A
    2:00:10 restart A
    2:00:20 tell T via A "Unload here"
    """
  expected = """
    #1 "Unload here" for T, sent via A at 02:00:20
      Chase 1
        02:00:20  A forwards it to B (move 1)
        02:00:21  B forwards it to A (move 2)
        02:00:22  A offers it to T
        02:00:23  T SHOWS it. Trail: A > B (move 1) > A (move 2)
        02:00:24  A hears that it was delivered

    At 04:00:20: 1 sent, 1 shown, 0 still waiting.
    Packets: 16 sent, 0 lost by the network, 0 duplicated.

    """
  check_report(input, expected)
}

test "a search doubles its radius until it finds the truck" with scenarios {
  input = """
    road A B C D E F G H I J
    truck T at J
    1:00 tell T via A "Call the office"
    """
  expected = """
    #1 "Call the office" for T, sent via A at 01:00:00
      Chase 1
        01:00:00  A has no pointer to follow
        01:00:00  A searches within 1 road: B
        01:00:10  A searches within 2 roads: B, C
        01:00:20  A searches within 4 roads: B, C, D, E
        01:00:30  A searches within 8 roads: B, C, D, E, F, G, H, I
        01:00:40  A searches within 16 roads: B, C, D, E, F, G, H, I and 1 more
        01:00:42  J tells A that T went to J (move 0)
        01:00:50  A forwards it to J (move 0)
        01:00:51  J offers it to T
        01:00:52  T SHOWS it. Trail: A > J (move 0)
        01:00:54  A hears that it was delivered

    At 03:00:00: 1 sent, 1 shown, 0 still waiting.
    Packets: 32 sent, 0 lost by the network, 0 duplicated.

    """
  check_report(input, expected)
}

test "a lead that comes after its search has given up serves the next chase" with scenarios {
  input = """
    road A B
    truck T at B
    0:30 delay 6s to 6s
    1:00 tell T via A "Go"
    """
  expected = """
    #1 "Go" for T, sent via A at 01:00:00
      Chase 1
        01:00:00  A has no pointer to follow
        01:00:00  A searches within 1 road: B
        01:00:10  A hears of nothing newer, and gives up
      Chase 2
        01:05:00  A forwards it to B (move 0)
        01:05:06  B offers it to T
        01:05:10  A tries again
        01:05:12  T SHOWS it. Trail: A > B (move 0)
        01:05:16  B tries again
        01:05:22  T ignores a copy at B
        01:05:24  A hears that it was delivered

    At 03:00:00: 1 sent, 1 shown, 0 still waiting.
    Packets: 14 sent, 0 lost by the network, 0 duplicated.

    """
  check_report(input, expected)
}

test "a shortcut that leads into a cut leaves the next instruction waiting" with scenarios {
  input = """
    road A B C
    truck T at A
    1:00 move T to B
    2:00 move T to C
    3:00 tell T via A "One"
    4:00 cut A C
    23:50 tell T via A "Two"
    """
  expected = """
    #1 "One" for T, sent via A at 03:00:00
      Chase 1
        03:00:00  A forwards it to B (move 1)
        03:00:01  B forwards it to C (move 2)
        03:00:02  C offers it to T
        03:00:03  T SHOWS it. Trail: A > B (move 1) > C (move 2)
        03:00:05  A takes a shortcut to C (move 2)
        03:00:05  A hears that it was delivered

    #2 "Two" for T, sent via A at 23:50:00
      Chase 1
        23:50:00  A forwards it to C (move 2)
        23:50:10  A tries again
        23:50:20  A tries again
        23:50:30  A gets no answer from C
        23:50:30  A searches within 1 road: B
        23:50:40  A searches within 2 roads: B, C
        23:50:50  A hears of nothing newer, and gives up
      Chase 2 went the same way, from 23:55:00
      Chase 3 went the same way, from 24:05:00
      Chase 4 went the same way, from 24:25:00

    Still waiting:
      #2 "Two" for T: kept at A, and T is at C

    At 24:30:00: 2 sent, 1 shown, 1 still waiting.
    Packets: 40 sent, 16 lost by the network, 0 duplicated.

    """
  check_report(input, expected, arguments: "--until 24:30")
}
