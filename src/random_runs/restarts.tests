// Checks which instructions a restart chases, and in what order, after random outages.
import random { Rng }
import ../scenario
import ../simulation { Simulation }
import ./timeline { corrects }

// A's trucks confirm all that's sent before 1:00, and nothing later. It's down from 2:00 to 3:00.
fn outage(edit rng: Rng) -> Text {
  var text = "road A B\ntruck T0 at A\ntruck T1 at A\n1:00 lose 100%\n2:00 crash A\n"
  for _ in 0..rng.below(16) {
    at = ["0:30", "1:20", "1:40", "2:20", "2:40"][rng.below(5)]
    about = ["", "about gate", "about load"][rng.below(3)]
    due = ["", "", "by 2:59:59", "by 3:00"][rng.below(4)]
    text += "{at} tell T{rng.below(2)} via A {about} {due} \"Go\"\n"
  }

  text + "3:00 restart A"
}

test "a restart chases once all that isn't confirmed, late or replaced, the kept first" (
  seed: u64,
) {
  var rng = random.new(seed)
  plan = scenario.parse(outage(edit rng))
  kept = plan.instructions.filter(told => 1h < told.sent_at < 2h)
  queued = plan.instructions.filter(told => told.sent_at > 2h).sorted_by(told => told.sent_at)
  wanted = (kept + queued).filter(told => {
    (told.deadline else 3h) >= 3h and not plan.instructions.any(other => corrects(other, told))
  })

  offers = Simulation.run(plan, seed, 3h).log.filter(entry => entry.at == 3h)
  expect offers.map(entry => entry.chase.instruction) == wanted.map(told => told.id)
}
