// A simulated network, which loses, repeats and reorders packets as its faults say.
import random
import ./ids { DepotId }
import ./protocol { Packet }

pub type Percent = Int where 0 <= it <= 100

// A change to how the network behaves, which lasts until another one undoes it.
pub type Fault =
  | loss(Percent)
  | duplicates(Percent)
  | delay(shortest: Duration, longest: Duration)
  | cut(DepotId, DepotId)
  | mend(DepotId, DepotId)

pub data Traffic { sent: Int = 0, lost: Int = 0, duplicated: Int = 0 }

pub type Network {
  rng: random.Rng,
  loss: Percent = 0,
  duplicates: Percent = 0,
  shortest: Duration = 1s,
  longest: Duration = 1s,
  cut_links: Set<(DepotId, DepotId)> = Set(),
  pub readonly traffic: Traffic = Traffic {},
}

pub fn Network.new(seed: u64) -> Network { Network { rng: random.new(seed) } }

pub fn Network.apply(edit self, fault: Fault) {
  match fault {
    :loss(percent) => @loss = percent
    :duplicates(percent) => @duplicates = percent
    :delay(shortest, longest) => (@shortest, @longest) = (shortest, longest)
    :cut(a, b) => @cut_links.add(link(a, b))
    :mend(a, b) => _ = @cut_links.swap_remove(link(a, b))
  }
}

// Decides a packet's fate, and returns how long each copy of it takes to arrive.
pub fn Network.carry(edit self, packet: Packet) -> List<Duration> {
  @traffic.sent += 1
  is_cut = packet is :across(from, to, _) and @cut_links.has(link(from, to))
  if is_cut or @happens(@loss) {
    @traffic.lost += 1
    return []
  }

  if not @happens(@duplicates) { return [@draw_delay()] }
  @traffic.duplicated += 1
  [@draw_delay(), @draw_delay()]
}

fn Network.happens(edit self, chance: Percent) -> Bool { @rng.below(100) < chance }

fn Network.draw_delay(edit self) -> Duration {
  Duration.from_seconds(@rng.between(@shortest.seconds(), @longest.seconds()))
}

fn link(a: DepotId, b: DepotId) -> (DepotId, DepotId) {
  if a < b { (a, b) } else { (b, a) }
}
