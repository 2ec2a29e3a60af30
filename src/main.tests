// These tests run the real main on a simulated machine, to check its options, its exit codes and
// the characters that it prints. An example of a rule that depots or trucks follow goes in
// example_runs/, which has a file for each subject.
import server/scenarios { CommandResult, run_command, write_file }

fn with_tool(scene: fn()) { scenarios.run(main, autostart: false, scene) }

// The command succeeds on this scenario, and prints just this report.
pub fn check_report(input: Str, expected: Str, arguments: Str = "") {
  with_tool(() => {
    expect run_command(arguments, input: input) == CommandResult { stdout: expected }
  })
}

fn check_mistake(input: Str, message: Str) {
  stderr = "follow: {message}\n"
  with_tool(() => {
    expect run_command("", input: input) == CommandResult { exit_code: 1, stderr }
  })
}

// Options, and when a run ends.

const stranded = """
  road A B
  truck T at A
  1:00 move T to B
  2:00 crash B
  3:00 tell T via A "Stop"
  3:00 tell T via B "Go"
  4:00 tell T via A "Later"
  4:00 restart B
  """

const stranded_report = """
  #1 "Stop" for T, sent via A at 03:00:00
    Chase 1
      03:00:00  A forwards it to B (move 1)
      03:00:10  A tries again
      03:00:20  A tries again
      03:00:30  A gets no answer from B
      03:00:30  A searches within 1 road: B
      03:00:40  A hears of nothing newer, and gives up
    Chase 2 went the same way, from 03:05:00

  #2 "Go" for T, sent via B at 03:00:00
    No chase has begun.

  Still waiting:
    #1 "Stop" for T: kept at A, and T is at B (down)
    #2 "Go" for T: not yet handed to B (down), and T is at B (down)

  At 03:10:00: 2 sent, 0 shown, 2 still waiting.
  Packets: 13 sent, 0 lost by the network, 0 duplicated.

  """

test "waiting instructions are listed, until their truck's depot is back" with scenarios {
  with_tool(() => {
    expect run_command("--until 3:10", input: stranded) == CommandResult { stdout: stranded_report }
    expect run_command("", input: stranded).stdout.contains("At 06:00:00: 3 sent, 3 shown, 0 still")
  })
}

test "a run ends two hours after the latest step, wherever that is in the file" with scenarios {
  with_tool(() => {
    output = run_command("", input: stranded + "\n0:30 move T to A").stdout
    expect output.contains("At 06:00:00: 3 sent")
  })
}

test "a seed repeats its run" with scenarios {
  input = stranded + "\n0:00 lose 30%\n0:00 delay 1s to 20s"
  with_tool(() => {
    first = run_command("--seed 5", input: input)
    expect run_command("--seed 5", input: input) == first
    expect run_command("--seed 6", input: input) != first
  })
}

test "a scenario is read from the file that's named, whose lines may end in CR LF" with scenarios {
  input = """
    # Monday
    road A B C
    truck T at A
    1:00 move T to B
    2:00 move T to C
    4:00 cut B C
    5:00 tell T via A "Refuel"
    5:00:05 crash B

    """
  expected = """
    #1 "Refuel" for T, sent via A at 05:00:00
      Chase 1
        05:00:00  A forwards it to B (move 1)
        05:00:01  B forwards it to C (move 2)
        05:00:05  B crashes, and loses its copy
      Chase 2
        05:05:00  A forwards it to B (move 1)
        05:05:10  A tries again
        05:05:20  A tries again
        05:05:30  A gets no answer from B
        05:05:30  A searches within 1 road: B
        05:05:40  A searches within 2 roads: B, C
        05:05:42  C tells A that T went to C (move 2)
        05:05:50  A forwards it to C (move 2)
        05:05:51  C offers it to T
        05:05:52  T SHOWS it. Trail: A > C (move 2)
        05:05:54  A hears that it was delivered

    At 07:00:05: 1 sent, 1 shown, 0 still waiting.
    Packets: 23 sent, 1 lost by the network, 0 duplicated.

    """
  with_tool(() => {
    write_file("plans/monday.txt", input.replace("\n", "\r\n"))
    expect run_command("plans/monday.txt") == CommandResult { stdout: expected }
  })
}

// Mistakes and exit codes.

test "each kind of bad input has its message and exit code" with scenarios {
  with_tool(() => {
    expect run_command("", input: "road A")
      == CommandResult { exit_code: 1, stderr: "follow: line 1: expected: road DEPOT DEPOT...\n" }
    expect run_command("x")
      == CommandResult { exit_code: 2, stderr: "follow: \"x\": no such file or folder\n" }
    expect run_command("--until noon")
      == CommandResult { exit_code: 2, stderr: "follow: --until takes a time, such as 9:30\n" }
  })
}

test "all the roads have to join up" with scenarios {
  input = """
    road York Leeds
    road Derby Stoke
    truck T at Derby
    1:00 tell T via York "Go"
    """
  check_mistake(input, "no roads lead from York to Derby")
}

test "a deadline can be at its line's time, but not before it" with scenarios {
  input = """
    road A B
    truck T at A
    8:00 tell T via A by 8:00 "Start"
    9:00 tell T via A by 8:59:59 "Use gate 4"
    """
  check_mistake(input, "line 4: the deadline is before the line's own time")
}

test "neither a later tell nor another truck's can be withdrawn" with scenarios {
  input = """
    road A B
    truck T at A
    truck U at B
    8:00 tell U via A about gate "Use gate 1"
    9:30 tell T via A about gate "Use gate 4"
    9:00 withdraw gate from T via A
    10:00 move T to B
    """
  check_mistake(input, "line 6: there's no older tell for T about gate")
}

test "a comment isn't taken for depots, or for words to the driver" with scenarios {
  roads = """
    road York Leeds# the north
    road Derby Stoke# the south
    truck T at Derby
    1:00 tell T via York "Go"
    """
  tell = """
    road A B
    truck T at A
    1:00 tell T via A "Use gate 4" # was "Use gate 9"
    """
  (input, line, limit) = each(
    (roads, 1, "a road's line can't have a #"),
    (tell, 3, "only a tell's first quote can have a # after it"),
  )
  check_mistake(input, "line {line}: a comment needs a line of its own, and {limit}")
}

// Which characters are printed.

test "an instruction's text can't control the terminal" with scenarios {
  with_tool(() => {
    output = run_command("", input: stranded.replace("Stop", "{Char(27)}[2J")).stdout
    expect output.contains("[2J") and not output.has(27)
  })
}

test "the report keeps a tab and direction marks, but not an escape or an override" with scenarios {
  input = """
    road A B
    truck T at A
    1:00 tell T via A "Bay 4\t12 pallets"
    1:01 tell T via A "\u{5e9}\u{5e2}\u{5e8} 4\u{200f}, \u{200e}B2, \u{61c}5"
    1:02 tell T via A "a\u{1b}[2Jb\u{202e}c"
    """
  expected = """
    #1 "Bay 4\t12 pallets" for T, sent via A at 01:00:00
      Chase 1
        01:00:00  A offers it to T
        01:00:01  T SHOWS it. Trail: A
        01:00:02  A hears that it was delivered

    #2 "\u{5e9}\u{5e2}\u{5e8} 4\u{200f}, \u{200e}B2, \u{61c}5" for T, sent via A at 01:01:00
      Chase 1
        01:01:00  A offers it to T
        01:01:01  T SHOWS it. Trail: A
        01:01:02  A hears that it was delivered

    #3 "a\u{fffd}[2Jb\u{fffd}c" for T, sent via A at 01:02:00
      Chase 1
        01:02:00  A offers it to T
        01:02:01  T SHOWS it. Trail: A
        01:02:02  A hears that it was delivered

    At 03:02:00: 3 sent, 3 shown, 0 still waiting.
    Packets: 8 sent, 0 lost by the network, 0 duplicated.

    """
  check_report(input, expected)
}

// Controls but the tab, line and paragraph separators, direction overrides, embeddings and
// isolates, and the private characters that stand for bytes that aren't UTF-8.
fn could_spoil(code: Int) -> Bool {
  code is 0..=8 | 0xa..=0x1f | 0x7f..=0x9f | 0x2028..=0x202e | 0x2066..=0x2069 | 0x10fe80..=0x10feff
}

test "every character in a text is printed as it is, unless it could spoil the report"
    with scenarios {
  plane = each(0..=16)
  var text = "", expected = ""
  for code in plane * 0x10000..(plane + 1) * 0x10000 {
    char = Char.of(u32(code)) else continue
    if char is '\n' | '\r' | '"' { continue }  // These would end the line or the text.
    text.push_char(char)
    expected.push_char(if could_spoil(code) { '\u{fffd}' } else { char })
  }

  with_tool(() => {
    output = run_command("", input: "road A B\ntruck T at A\n1:00 tell T via A \"{text}\"").stdout
    expect output.lines()[0] == "#1 \"{expected}\" for T, sent via A at 01:00:00"
  })
}
