import ./ids { TruckId }
import ./protocol { Ticket }
import ./samples { pointer }

fn packet(from: Int, to: Int) -> Packet { :across(DepotId(from), DepotId(to), :taken(Ticket(0))) }

test "a cut stops packets both ways on that link alone, until it's mended" {
  var network = Network.new(1)
  network.apply(:cut(DepotId(0), DepotId(1)))
  expect network.carry(each(packet(0, 1), packet(1, 0))) == []
  expect network.carry(packet(0, 2)) == [1s]

  network.apply(:mend(DepotId(1), DepotId(0)))
  expect network.carry(packet(0, 1)) == [1s]
}

test "packets are lost and repeated at about the given rates, and counted" {
  var network = Network.new(1), arrived = 0
  network.apply(:loss(20))
  network.apply(:duplicates(50))
  for _ in 0..10_000 { arrived += network.carry(packet(0, 1)).size }

  Traffic { sent, lost, duplicated } = network.traffic
  expect 1850 < lost < 2150 and 3800 < duplicated < 4200
  expect sent == 10_000 and arrived == sent - lost + duplicated
}

test "delays cover their whole range" {
  var network = Network.new(1), delays = Set<Duration>()
  network.apply(:delay(2s, 4s))
  for _ in 0..100 { delays.extend(network.carry(packet(0, 1))) }
  expect delays == Set.of([2s, 3s, 4s])
}

test "faults apply between a truck and its depot too, but cuts don't" {
  (truck, depot) = (TruckId(0), DepotId(1))
  sent =
    each(Packet.up(truck, depot, :hello(pointer(1, 0))), Packet.down(depot, truck, :welcome(0)))
  var network = Network.new(1)
  network.apply(:cut(DepotId(0), depot))
  network.apply(:delay(7s, 7s))
  network.apply(:duplicates(100))
  expect network.carry(sent) == [7s, 7s]

  network.apply(:loss(100))
  expect network.carry(sent) == []
}

test "each copy of a packet has its own delay" {
  var network = Network.new(1), fates = Set<List<Duration>>()
  network.apply(:delay(1s, 2s))
  network.apply(:duplicates(100))
  for _ in 0..100 { fates.add(network.carry(packet(0, 1))) }
  expect fates.size == 4
}
