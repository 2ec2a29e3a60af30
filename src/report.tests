// Checks the wording and the rules of the report that the README's example doesn't reach.
import ./scenario

fn report_of(steps: [Str], end: Duration) -> Text {
  plan = scenario.parse(steps.join("\n"))
  var text = ""
  write(plan, Simulation.run(plan, 1, end), line => text.add("{line}\n"))
  text
}

test "a search names the nearest eight depots, and counts the rest" {
  (road, radius, asked) = each(
    ("A A", "1 road", "there's no other depot"),
    ("A B C D E F G H I", "8 roads", "B, C, D, E, F, G, H, I"),
    ("A B C D E F G H I J", "16 roads", "B, C, D, E, F, G, H, I and 1 more"),
  )
  steps = ["road {road}", "truck T at A", "0:00 lose 100%", `1:00 tell T via A "Stop"`]
  expect report_of(steps, 1h + 2m).contains("A searches within {radius}: {asked}\n")
}

test "instructions are numbered in the file's order, and those after the end are left out" {
  steps: List<Str> = [
    "road A B",
    "truck T at A",
    "truck U at B",
    `3:00 tell U via B "Stop"`,
    `3:00:01 tell T via A "Late"`,
    `1:00 tell T via A "Stop"`,
    `2:00 tell T via A "Stop"`,
  ]
  expect report_of(steps, 3h).lines().filter(line => line.contains("#") or line.starts_with("At"))
    == [
      `#1 "Stop" for U, sent via B at 03:00:00`,
      `#3 "Stop" for T, sent via A at 01:00:00`,
      `#4 "Stop" for T, sent via A at 02:00:00`,
      `  #1 "Stop" for U: kept at B, and U is at B`,
      "At 03:00:00: 3 sent, 2 shown, 1 still waiting.",
    ]
}

test "an instruction stops waiting when it's shown, though its depot hasn't heard" {
  steps = ["road A B", "truck T at A", `1:00 tell T via A "Stop"`, "1:00:01 crash A"]
  text = report_of(steps, 2h)
  expect text.contains("01:00:01  A crashes, and loses its copy\n")
  expect text.contains("1 sent, 1 shown, 0 still waiting.") and not text.contains("A hears")
}

test "a silent truck and an ignored copy are reported, and a chase that differs is in full" {
  steps = [
    "road A B",
    "truck T at A",
    `1:00 tell T via A "Stop"`,
    "1:00:01 lose 100%",
    "1:04 lose 0%",
  ]
  expect report_of(steps, 2h).lines()[1..13] == [
    "  Chase 1",
    "    01:00:00  A offers it to T",
    "    01:00:01  T SHOWS it. Trail: A",
    "    01:00:10  A tries again",
    "    01:00:20  A tries again",
    "    01:00:30  A gets no answer from T",
    "    01:00:30  A searches within 1 road: B",
    "    01:00:40  A hears of nothing newer, and gives up",
    "  Chase 2",
    "    01:05:00  A offers it to T",
    "    01:05:01  T ignores a copy at A",
    "    01:05:02  A hears that it was delivered",
  ]
}

test "every waiting instruction is printed, however many there are" {
  tells = `1:00 tell T via A "Stop"` + "\n"
  text = report_of(["road A B", "truck T at B", "0:00 crash B", tells.repeat(500)], 1h)
  expect text.lines().filter(line => line.starts_with("  #")).map(line => copy line)
    == List.filled_by(500, n => "  #{n + 1} \"Stop\" for T: kept at A, and T is at B (down)")
}

test "a chase is given in full if it differs from the last in only a move count" {
  steps = [
    "road A B",
    "truck T at A",
    "1:00 move T to B",
    "2:00 crash B",
    `3:00 tell T via A "Stop"`,
  ]

  // A only hears the goodbye, since a hello would begin a chase.
  visit = "3:02 lose 100%\n3:02 move T to A\n3:02 lose 0%\n3:02:30 move T to B"
  text = report_of([steps.join("\n"), visit], 3h + 20m)
  expect text.contains("  Chase 2\n    03:05:00  A forwards it to B (move 3)\n")
  expect text.contains("  Chase 3 went the same way, from 03:15:00\n")
}

test "a title has just the parts that were given" {
  (terms, printed) = each(
    ("about gate", "about gate"),
    ("by 34:30", "by 34:30:00"),
    ("about gate by 1:30", "about gate by 01:30:00"),
  )
  text = report_of(["road A B", "truck T at A", "1:00 tell T via A {terms} \"Stop\""], 1h)
  expect text.starts_with("#1 \"Stop\" for T {printed}, sent via A at 01:00:00\n")
  expect text.contains("\n  #1 \"Stop\" for T {printed}: kept at A, and T is at A\n")
}

test "of a deadline and the handing in of a newer instruction, the earlier gives the reason" {
  (restart, reason) = each(("3:00", "replaced by #3"), ("3:00:01", "too late"))
  steps: List<Str> = [
    "road A B",
    "truck T at B",
    "0:00 crash B",
    `1:00 tell T via A about gate by 3:00 "4"`,
    "1:30 crash A",
    `2:30 tell T via A about gate "9"`,
    `2:00 tell T via A about gate by 2:00 "6"`,
  ]
  expect report_of([steps.join("\n"), "{restart} restart A"], 4h)
    .contains("Dropped:\n  #1 \"4\" for T about gate by 03:00:00: {reason}\n")
}

test "what the truck did counts, though the first depot had dropped the instruction" {
  steps = [
    "road A B",
    "truck T at A",
    `1:00 tell T via A about gate "4"`,
    `1:00 tell T via A about gate "9"`,
  ]
  expect report_of(steps, 1h).contains("2 sent, 0 shown, 1 dropped, 1 still waiting.")
  expect report_of(steps, 1h + 1s).contains("2 sent, 2 shown, 0 still waiting.")
}
