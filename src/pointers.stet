// What one depot knows of where the trucks went.
import ./ids { DepotId, TruckId }

// Says that a truck's move number `moves` took it to `depot`. Move 0 is where it started.
pub data Pointer { depot: DepotId, moves: Int }

// Any pointer is newer than having none.
pub fn Pointer.is_newer_than(self, other: Pointer?) -> Bool {
  if other is some(known) { @moves > known.moves } else { true }
}

pub type Pointers { pub readonly by_truck: Map<TruckId, Pointer> }
  claim every method { only_advances(old self, self) }

// No pointer is lost, and one that has changed has a higher move count than it had.
pub spec fn only_advances(before: Pointers, after: Pointers) -> Bool {
  every truck: TruckId {
    if before.by_truck.get(truck) is some(was) {
      after.by_truck.get(truck) is some(now) and (now == was or now.moves > was.moves)
    }
  }
}

pub fn Pointers.new() -> Pointers { Pointers { by_truck: Map() } }

pub fn Pointers.get(self, truck: TruckId) -> Pointer? {
  claim result == @by_truck.get(truck)

  @by_truck.get(truck)
}

// The truck's pointer is at least as new as this one.
pub spec fn Pointers.has_caught_up(self, truck: TruckId, news: Pointer) -> Bool {
  @by_truck.get(truck) is some(known) and known.moves >= news.moves
}

// Keeps the pointer if it's news, and returns whether it was.
pub fn Pointers.learn(edit self, truck: TruckId, pointer: Pointer) -> ignorable Bool {
  // News is never turned away, in whatever order it comes.
  claim @get(truck) is some(now) and now.moves >= pointer.moves
  claim result == (@get(truck) != (old self).get(truck))
  claim if result { @get(truck) == pointer }
  claim every other: TruckId { other == truck or @get(other) == (old self).get(other) }

  if not pointer.is_newer_than(@get(truck)) { return false }
  @by_truck[truck] = pointer
  true
}
