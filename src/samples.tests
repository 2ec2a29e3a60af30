// Values that several modules' tests use.
import ./ids { DepotId, TruckId }
import ./pointers { Pointer }

pub const van = TruckId(0)

pub fn pointer(depot: Int, moves: Int) -> Pointer { Pointer { depot: DepotId(depot), moves } }
