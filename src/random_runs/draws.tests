// Helpers that draw random scenarios. A storm has a random map, journeys and faults. Its trucks
// move as often as every minute, so that they often move in the middle of a chase.
import random { Rng }
import ../times

pub const truck_count = 2
pub const storm_seconds = 900
pub const longest_delay = 44  // In seconds.

// On a small map the faults often overlap, and on a large one the trails and searches are long.
pub fn draw_depot_count(edit rng: Rng, is_large: Bool) -> Int {
  if is_large { rng.between(10, 40) } else { rng.between(2, 9) }
}

// The storm is over by 0:15, but leaves its faults in place.
pub fn storm(edit rng: Rng, depot_count: Int) -> Text {
  var text = ""
  for depot in 1..depot_count { text += "road D{rng.below(depot)} D{depot}\n" }
  for truck in 0..truck_count { text += "truck T{truck} at D{rng.below(depot_count)}\n" }
  for _ in 0..rng.between(5, max(80, 6 * depot_count)) {
    (a, b, truck) = (rng.below(depot_count), rng.below(depot_count), rng.below(truck_count))
    action = match rng.below(16) {
      0..=4 => "move T{truck} to D{a}"
      5..=7 => "tell T{truck} via D{a} \"Stop\""
      8 => "crash D{a}"
      9..=10 => "restart D{a}"
      11 => "cut D{a} D{b}"
      12 => "mend D{a} D{b}"
      13 => "lose {rng.below(70)}%"
      14 => "duplicate {rng.below(101)}%"
      else => "delay 0s to {rng.below(longest_delay + 1)}s"
    }

    text += "{times.format(1s * rng.below(storm_seconds))} {action}\n"
  }

  text
}

// The times are coarse, so that lines often tie with each other and with deadlines.
pub fn corrections(edit rng: Rng, depot_count: Int) -> Text {
  var text = ""
  for _ in 0..rng.between(1, 30) {
    (at, truck, subject) = (30s * rng.below(30), rng.below(truck_count), rng.below(3))
    about = if subject > 0 { "about s{subject}" } else { "" }
    deadline = at + 30s * rng.below(12) + [0s, 1s, 29s][rng.below(3)]
    due = if rng.below(2) == 0 { "by {times.format(deadline)}" } else { "" }
    text += "{times.format(at)} tell T{truck} via D{rng.below(depot_count)} {about} {due} \"Go\"\n"
    while subject > 0 and rng.below(3) == 0 {
      later = times.format(at + 30s * rng.below(6))
      text += "{later} withdraw s{subject} from T{truck} via D{rng.below(depot_count)}\n"
    }
  }

  text
}

pub fn network_repairs(depot_count: Int) -> Text {
  var text = "1:00 lose 0%\n1:00 duplicate 0%\n1:00 delay 1s to 1s\n"
  for a in 0..depot_count {
    for b in 0..a { text += "1:00 mend D{a} D{b}\n" }
  }

  text
}
