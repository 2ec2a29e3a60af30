import random
import ./samples { depots, van }

const every_form = """
  # A comment, and then a blank line.

  road York Leeds
    road Leeds Hull
  truck T7 at Leeds
  2:00 move T7 to Hull
  1:00:30 tell T7 via York "Use gate #2, marked "Goods""
  3:00 crash Leeds
  3:00 restart Leeds
  3:00 cut York Hull
  3:00 mend York Hull
  3:00 lose 100%
  3:00 duplicate 5%
  3:00 delay 0s to 9s
  4:00 tell T7 via Hull about gate by 4:30 "Use gate 4"
  4:10 withdraw gate from T7 via York
  """

test "every form of line is read" {
  scenario = parse(every_form)
  (york, leeds, hull) = (DepotId(0), DepotId(1), DepotId(2))
  expect scenario.depots.list == ["York", "Leeds", "Hull"]
  expect scenario.roads.around(leeds, 1) == depots([0, 2])
  expect scenario.truck_name(van) == "T7" and scenario.starts == [leeds]
  expect scenario.steps[1].at == 1h + 30s
  expect scenario.steps.map(step => step.action) == [
    :move(van, hull),
    :tell(york, Instruction {
      id: InstructionId(0),
      truck: van,
      sent_at: 1h + 30s,
      text: `Use gate #2, marked "Goods"`,
    }),
    :crash(leeds),
    :restart(leeds),
    :fault(:cut(york, hull)),
    :fault(:mend(york, hull)),
    :fault(:loss(100)),
    :fault(:duplicates(5)),
    :fault(:delay(0s, 9s)),
    :tell(hull, Instruction {
      id: InstructionId(1),
      truck: van,
      sent_at: 4h,
      text: "Use gate 4",
      subject: "gate",
      deadline: 4h + 30m,
    }),
    :tell(york, Instruction {
      id: InstructionId(2),
      truck: van,
      sent_at: 4h + 10m,
      text: none,
      subject: "gate",
    }),
  ]
}

test "any word can be a subject" {
  word = each("Gate", "by", "about", "2:00", "#4")
  told = parse("road A B\ntruck T at A\n1:00 tell T via A about {word} \"by 3:00\"").instructions[0]
  expect told.subject == word and told.deadline is none
}

test "a subject is one word, and comes before the deadline" {
  terms = each("about", "by", "about the gate", "by 2:00 about gate", "about a about b", "soon")
  expect complaint("road A B\ntruck T at A\n1:00 tell T via A {terms} \"Stop\"")
    == `line 3: after the time, expected: tell TRUCK via DEPOT [about SUBJECT] [by TIME] "TEXT"`
}

test "a mistake is reported with its line" {
  (line, message) = each(
    ("road A", "expected: road DEPOT DEPOT..."),
    ("truck U", "expected: truck TRUCK at DEPOT"),
    ("truck T at B", "there's already a truck called T"),
    ("noon crash A", "expected road, truck or a time such as 9:30"),
    (`"hello"`, "expected road, truck or a time such as 9:30"),
    ("1:00 crash C", "no road above has a depot called C"),
    ("1:00 move U to A", "no truck above is called U"),
    ("1:00 move T B", "after the time, expected: move TRUCK to DEPOT"),
    (`1:00 tell T via A "Stop`, "the line has to end with a quote"),
    (`1:00 tell T via A by noon "Stop"`, "expected a time such as 9:30, but found noon"),
    (`1:00 tell T via A about a by 0:59:59 "Stop"`, "the deadline is before the line's own time"),
    ("1:00 lose 101%", "expected 0% to 100%, but found 101%"),
    ("1:00 delay 5s to 1s", "expected whole seconds, the shorter first, such as 1s to 30s"),
  )
  expect complaint("road A B\ntruck T at A\n{line}") == "line 3: {message}"
}

test "a withdrawal has no text or deadline" {
  extra = each(`"Stop"`, "by 2:00")
  expect complaint("road A B\ntruck T at A\n1:00 withdraw gate from T via A {extra}")
    == "line 3: after the time, expected: withdraw SUBJECT from TRUCK via DEPOT"
}

test "a withdrawal needs an older tell on its subject, anywhere in the file" {
  (above, below, is_refused) = each(
    (`2:00 tell T via B about gate "4"`, "", false),
    (`3:00 tell T via B about gate "4"`, `1:00 tell T via B about gate "9"`, false),
    ("", `2:00 tell T via B about gate "4"`, true),
    (`2:00:01 tell T via B about gate "4"`, "", true),
    (`1:00 tell T via B about Gate "4"`, `1:00 tell T via B "gate"`, true),
    ("", "1:00 withdraw gate from T via A", true),
  )
  lines = ["road A B", "truck T at A", above, "2:00 withdraw gate from T via A", below]
  expected: Text? = if is_refused { "line 4: there's no older tell for T about gate" } else { none }
  expect complaint(lines.join("\n")) == expected
}

test "a map in two pieces is refused" {
  expect complaint("road A B\nroad C D") == "no roads lead from A to C"
}

test "a comment after a road isn't read as more depots" {
  expect complaint("road York Leeds  # the north\nroad Derby Stoke  # the south")
    == "line 1: a comment needs a line of its own, and a road's line can't have a #"
}

// Nothing, ordinary white space, the three no-break spaces, and a mixture.
const gaps: List<Text> = ["", " ", "\t", "\u{a0}", "\u{2007}", "\u{202f}", " \u{a0}\u{3000}\u{b} "]

test "a comment after any line is refused, or else changes nothing" (remark: Text, seed: u64) {
  var rng = random.new(seed)
  lines = every_form.lines()
  at = each(0..lines.size)

  // A line break would end the comment.
  words = remark.split_in(ascii_set("\r\n")).join(" ")
  comment = gaps[rng.below(gaps.size)] + each("#{words}", "# {words}", "# was \"{words}\"")
  text = List.filled_by(lines.size, n => lines[n] + if n == at { comment } else { "" }).join("\n")
  expect complaint(text) is not none or parse(text) == parse(every_form)
}

test "a comment after a road or a tell is named as the mistake" {
  line = each("road A", "road A C", `1:00 tell T via A "Go"`, `1:00 tell T via A about a "" "b"`)
  comment = gaps[each(0..gaps.size)] + each("#", "#4", "# the north", `# was "Stop"`, `#"`)
  expect complaint("road A B\ntruck T at A\n{line}{comment}") is some(message)
    and message.starts_with("line 3: a comment needs a line of its own")
}

test "any other # in a text, a subject or a truck's name is kept" {
  text = each("#12", " # 12", "dock #2", `"bay 4", #2`, `#"`, `"a" b #`)
  name = each("#", "#7", "T#7")
  scenario = parse("road A B\ntruck {name} at A\n1:00 tell {name} via A about {name} \"{text}\"")
  expect scenario.truck_name(van) == name
  expect scenario.instructions[0].subject == name and scenario.instructions[0].text == text
}

test "a file whose lines end in CR alone isn't taken for one long comment" {
  scenario = parse("# Monday\rroad A B\rtruck T at A\r1:00 tell T via B \"Stop\"\r")
  expect scenario.instructions.map(instruction => copy instruction.text) == ["Stop"]
}

const line_endings: List<Text> = ["\n", "\r\n", "\r"]

test "a scenario means the same however each of its lines ends" (seed: u64) {
  var rng = random.new(seed), text = ""
  for line in every_form.lines() { text += line + line_endings[rng.below(line_endings.size)] }
  expect parse(text) == parse(every_form)
}

test "a mistake has the same line number however the lines end" {
  ending = line_endings[each(0..line_endings.size)]
  expect complaint(["road A B", "", "road C"].join(ending))
    == "line 3: expected: road DEPOT DEPOT..."
}

test "damaged text is read or refused, with no panic" (position: u16, new_byte: u8?) {
  var input = copy every_form.bytes
  index = Int(position) % input.size
  if new_byte is some(byte) { input[index] = byte } else { input.truncate(index) }
  _ = complaint(input.utf8_lossy())
}

fn complaint(text: Str) -> Text? {
  _ = parse(text) catch e { return e.message }
  none
}
