import ./samples { pointer, van }
import ./pointers { Pointer }

// Depots A to E are numbers 0 to 4, along one road, and the truck starts at A.
fn run(steps: [Str]) -> Simulation {
  var simulation =
    Simulation.new(scenario.parse("road A B C D E\ntruck T at A\n" + steps.join("\n")), 1)
  simulation.run_until(12h)
  simulation
}

const tell_at_five = `5:00 tell T via A "Stop"`

fn Simulation.shown_trails(self) -> List<List<Pointer>> {
  @log.filter_map(entry => if entry.event is :shown(trail) { copy trail.hops } else { none })
}

fn Simulation.search_radii(self) -> List<Int> {
  @log.filter_map(entry => if entry.event is :searched(radius, _) { radius } else { none })
}

test "the first instruction follows the whole trail, and the second takes the shortcut" {
  simulation = run([
    "1:00 move T to B",
    "2:00 move T to C",
    "3:00 move T to D",
    tell_at_five,
    `6:00 tell T via A "Go"`,
  ])
  expect simulation.shown_trails()
    == [[pointer(1, 1), pointer(2, 2), pointer(3, 3)], [pointer(3, 3)]]
  expect simulation.site(DepotId(1)).depot.pointers.get(van) == pointer(3, 3)
  expect simulation.search_radii() == []
}

test "a chase skips the loop that a truck drove" {
  simulation = run([
    "1:00 move T to B",
    "2:00 move T to C",
    "3:00 move T to B",
    "4:00 move T to E",
    tell_at_five,
  ])
  expect simulation.shown_trails() == [[pointer(1, 1), pointer(4, 4)]]
}

test "a search widens only until it bridges the crashed depot" {
  (next, number, radii) = each(("C", 2, "[1, 2]"), ("E", 4, "[1, 2, 4]"))
  simulation = run(["1:00 move T to B", "2:00 move T to {next}", "3:00 crash B", tell_at_five])
  expect "{simulation.search_radii()}" == radii
  expect simulation.shown_trails() == [[pointer(number, 2)]]
}

test "a depot that was down when the truck left searches for it" {
  simulation = run(["1:00 crash A", "2:00 move T to B", "3:00 restart A", tell_at_five])
  expect simulation.search_radii() == [1]
  expect simulation.shown_trails() == [[pointer(1, 1)]]
}

test "a move that both depots missed is found once the new one is up" {
  simulation = run([
    "1:00 crash A",
    "1:00 crash E",
    "2:00 move T to E",
    "3:00 restart A",
    tell_at_five,
    "9:00 restart E",
  ])
  expect simulation.shown_trails() == [[pointer(4, 1)]]
}

test "a chase that's lost in a crash is sent again" {
  simulation =
    run(["1:00 move T to B", "2:00 move T to C", "4:00 cut B C", tell_at_five, "5:00:05 crash B"])
  expect simulation.log.any(entry => entry.event is :lost_in_crash)
  expect simulation.shown_trails() == [[pointer(2, 2)]]
}

test "an instruction for a depot that's down goes in when it restarts" {
  simulation = run(["1:00 crash A", tell_at_five, "7:00 restart A"])
  expect simulation.log[0].at == 7h and simulation.truck(van).screen.size == 1
}

test "when every packet is repeated, the copies don't multiply along the trail" {
  simulation = run([
    "0:00 duplicate 100%",
    "1:00 move T to B",
    "2:00 move T to C",
    "3:00 move T to D",
    tell_at_five,
  ])
  expect simulation.shown_trails().size == 1
  expect simulation.log.count(entry => entry.event is :copy_ignored) == 1
}

test "a delivery is confirmed even if every answer comes after its depot has given up" {
  simulation = run(["0:00 delay 600s to 600s", "1:00 move T to B", tell_at_five])
  expect simulation.shown_trails().size == 1
  expect simulation.site(DepotId(0)).depot.outbox.is_empty()
}
