// Whole reports of chases: their trails, their searches and shortcuts, and the next one's time.
import server/scenarios
import ../main { check_report }

const broken_trail: [u8] = embed "../../examples/broken-trail.txt"
const broken_trail_report: [u8] = embed "../../examples/broken-trail.out"

test "the README's example" with scenarios {
  check_report(broken_trail.utf8_lossy(), broken_trail_report.utf8_lossy())
}
