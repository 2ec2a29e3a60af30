// Values that several modules' tests use.
import ./chase { Trail }
import ./ids { DepotId, TruckId }
import ./pointers { Pointer }

pub const van = TruckId(0)

pub fn pointer(depot: Int, moves: Int) -> Pointer { Pointer { depot: DepotId(depot), moves } }

pub fn trail(origin: Int, hops: [Pointer]) -> Trail {
  var followed = Trail.new(DepotId(origin))
  for hop in hops {
    followed = followed.following(hop) else panic("the hops have to rise")
  }

  followed
}
