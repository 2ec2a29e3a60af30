import ./ids { InstructionId }
import ./samples { pointer, van }
import ./pointers { Pointer }

// Depots A to E are numbers 0 to 4, along one road, and the truck starts at A.
fn run(steps: [Str]) -> Simulation {
  var simulation =
    Simulation.new(scenario.parse("road A B C D E\ntruck T at A\n" + steps.join("\n")), 1)
  simulation.run_until(12h)
  simulation
}

const tell_at_five = `5:00 tell T via A "Stop"`

pub fn shown_trails(simulation: Simulation) -> List<List<Pointer>> {
  simulation.log.filter_map(entry => if entry.event is :shown(trail) {
    copy trail.hops
  } else {
    none
  })
}

fn Simulation.search_radii(self) -> List<Int> {
  @log.filter_map(entry => if entry.event is :searched(radius, _) { radius } else { none })
}

test "the first instruction follows the whole trail, and the second takes the shortcut" {
  simulation = run([
    "1:00 move T to B",
    "2:00 move T to C",
    "3:00 move T to D",
    tell_at_five,
    `6:00 tell T via A "Go"`,
  ])
  expect shown_trails(simulation)
    == [[pointer(1, 1), pointer(2, 2), pointer(3, 3)], [pointer(3, 3)]]
  expect simulation.site(DepotId(1)).depot.pointers.get(van) == pointer(3, 3)
  expect simulation.search_radii() == []
}

test "a chase skips the loop that a truck drove" {
  simulation = run([
    "1:00 move T to B",
    "2:00 move T to C",
    "3:00 move T to B",
    "4:00 move T to E",
    tell_at_five,
  ])
  expect shown_trails(simulation) == [[pointer(1, 1), pointer(4, 4)]]
}

test "a search widens only until it bridges the crashed depot" {
  (next, number, radii) = each(("C", 2, "[1, 2]"), ("E", 4, "[1, 2, 4]"))
  simulation = run(["1:00 move T to B", "2:00 move T to {next}", "3:00 crash B", tell_at_five])
  expect "{simulation.search_radii()}" == radii
  expect shown_trails(simulation) == [[pointer(number, 2)]]
}

test "a depot that was down when the truck left searches for it" {
  simulation = run(["1:00 crash A", "2:00 move T to B", "3:00 restart A", tell_at_five])
  expect simulation.search_radii() == [1]
  expect shown_trails(simulation) == [[pointer(1, 1)]]
}

test "a move that both depots missed is found once the new one is up" {
  simulation = run([
    "1:00 crash A",
    "1:00 crash E",
    "2:00 move T to E",
    "3:00 restart A",
    tell_at_five,
    "9:00 restart E",
  ])
  expect shown_trails(simulation) == [[pointer(4, 1)]]
}

test "a chase that's lost in a crash is sent again" {
  simulation =
    run(["1:00 move T to B", "2:00 move T to C", "4:00 cut B C", tell_at_five, "5:00:05 crash B"])
  expect simulation.log.any(entry => entry.event is :lost_in_crash)
  expect shown_trails(simulation) == [[pointer(2, 2)]]
}

test "an instruction for a depot that's down goes in when it restarts" {
  simulation = run(["1:00 crash A", tell_at_five, "7:00 restart A"])
  expect simulation.log[0].at == 7h and simulation.truck(van).screen.size == 1
}

test "when every packet is repeated, the copies don't multiply along the trail" {
  simulation = run([
    "0:00 duplicate 100%",
    "1:00 move T to B",
    "2:00 move T to C",
    "3:00 move T to D",
    tell_at_five,
  ])
  expect shown_trails(simulation).size == 1
  expect simulation.log.count(entry => entry.event is :copy_ignored) == 1
}

test "a delivery is confirmed even if every answer comes after its depot has given up" {
  simulation = run(["0:00 delay 600s to 600s", "1:00 move T to B", tell_at_five])
  expect shown_trails(simulation).size == 1
  expect simulation.site(DepotId(0)).depot.outbox.is_empty()
}

// When each chase began, in a run with one instruction.
fn Simulation.chase_starts(self) -> List<Duration> {
  @log.group_by(entry => entry.chase.attempt).values().map(entries => entries[0].at)
}

// Leaves the truck at a depot that's down, so that no chase can succeed.
const stranding = "1:00 move T to B\n2:00 crash B"

test "a new chase begins after 5, 10, 20 and 40 minutes, and then every hour" {
  expect run([stranding, tell_at_five]).chase_starts()
    == [0, 5, 15, 35, 75, 135, 195, 255, 315, 375].map(minutes => 5h + 1m * minutes)
}

test "a depot that's down begins no chase until it restarts" {
  simulation = run([stranding, tell_at_five, "5:01 crash A", "11:45 restart A"])
  expect simulation.chase_starts() == [5h, 11h + 45m, 11h + 55m]
}

test "restarting a depot that's up, crashing one that's down or a cut from itself does nothing" {
  idle_step = each("5:00:15 restart A", "5:02 restart A", "5:00:15 crash B", "4:00 cut A A")
  steps = [stranding, tell_at_five, "7:00 restart B"]
  (plain, with_step) = (run(steps), run([steps.join("\n"), idle_step]))
  expect with_step.log == plain.log and with_step.network.traffic == plain.network.traffic
}

test "a truck says hello every minute until it's answered" {
  // Hellos at 0:00, 0:01 and so on to 0:31, and one welcome.
  expect run(["0:00 crash A", "0:30:30 restart A"]).network.traffic.sent == 33

  // One hello and its welcome at A, a goodbye, hellos from 1:00 to 1:10, and one more welcome.
  expect run(["0:00 crash B", "1:00 move T to B", "1:10 restart B"]).network.traffic.sent == 15
}

test "a truck's first hello goes at 0:00, after that moment's faults" {
  var simulation = Simulation.new(scenario.parse("road A B\ntruck T at A\n0:00 lose 100%"), 1)
  simulation.run_until(0s)
  expect simulation.network.traffic.sent == 1 and simulation.network.traffic.lost == 1
}

test "a search waits 10 seconds for each try and each round" {
  simulation = run(["1:00 move T to B", "2:00 move T to E", "3:00 crash B", tell_at_five])
  steps = simulation.log.filter(entry => entry.event is :tried_again | :searched(_, _))
  expect steps.map(entry => entry.at - 5h) == [10s, 20s, 30s, 40s, 50s]
}

test "one delivery shortens the whole of a long trail" {
  last = each(9, 10, 300)
  names = List.filled_by(last + 1, n => "D{n}")
  var text = "road {names.join(" ")}\ntruck T at D0\n400:00 tell T via D0 \"Stop\"\n"
  for n in 1..=last { text += "{n}:00 move T to D{n}\n" }
  var simulation = Simulation.new(scenario.parse(text), 1)
  simulation.run_until(402h)

  expect shown_trails(simulation) == [List.filled_by(last, n => pointer(n + 1, n + 1))]
  expect simulation.sites.all(site => site.depot.pointers.get(van) == pointer(last, last))

  // On the longest trail a second chase has begun by then, so see which one brought the news.
  expect simulation.log.any(entry => entry.event is :confirmed(:shown) and entry.chase.attempt == 1)
}

test "a truck doesn't hear an offer from a depot that it has left" {
  simulation = run(["4:00 delay 5s to 5s", tell_at_five, "5:00:01 move T to B"])
  expect shown_trails(simulation) == [[pointer(1, 1)]]
}

test "steps at the same time happen in the file's order, and before a packet that's due then" {
  moved = run(["1:00 move T to B", "1:00 move T to C", "1:00 move T to D"])
  expect moved.truck(van).position == pointer(3, 3)

  // The chase is due at B at 5:00:01.
  crashed = run(["1:00 move T to B", tell_at_five, "5:00:01 crash B"])
  expect crashed.log.all(entry => entry.depot == DepotId(0))
}

test "a move to the truck's own depot counts" {
  expect run(["1:00 move T to A"]).site(DepotId(0)).depot.pointers.get(van) == pointer(0, 1)
}

test "a restart chases only the newest on a subject, whether the others were kept or waiting" {
  simulation = run([
    stranding,
    `5:00 tell T via A about gate "4"`,
    "5:01 crash A",
    "5:03 withdraw gate from T via A",
    `5:02 tell T via A about gate "9"`,
    "11:50 restart A",
  ])
  starts = simulation.log.filter(entry => entry.event is :forwarded(_))
  expect starts.map(entry => (Int(entry.chase.instruction), entry.at))
    == [(0, 5h), (1, 11h + 50m), (1, 11h + 55m)]
}

test "a late instruction that overtakes a withdrawal leaves the driver with what was withdrawn" {
  simulation = run([
    `1:00 tell T via A about gate "Use gate 4"`,
    "2:00 withdraw gate from T via B",
    `2:00 tell T via A about gate by 2:00 "Use gate 9"`,
  ])
  drops =
    simulation.log.filter_map(entry => if entry.event is :dropped(why, _) { why } else { none })
  expect drops == [:too_late, :replaced(InstructionId(2))]
  expect simulation.truck(van).screen.map(shown => shown.id) == [InstructionId(0)]
}

test "a correction that never reaches the truck still cancels a withdrawal at its depot" {
  simulation = run([
    `0:30 tell T via A about gate "Use gate 4"`,
    stranding,
    "4:00 withdraw gate from T via A",
    `4:10 tell T via A about gate by 4:30 "Use gate 9"`,
    "5:00 move T to A",
  ])
  expect simulation.truck(van).outcomes.keys() == [InstructionId(0)]
  expect simulation.truck(van).screen.map(shown => shown.id) == [InstructionId(0)]
}
