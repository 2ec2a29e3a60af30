import ./protocol { Ticket }

fn packet(from: Int, to: Int) -> Packet { :across(DepotId(from), DepotId(to), :taken(Ticket(0))) }

test "a cut stops packets both ways on that link alone, until it's mended" {
  var network = Network.new(1)
  network.apply(:cut(DepotId(0), DepotId(1)))
  expect network.carry(each(packet(0, 1), packet(1, 0))) == []
  expect network.carry(packet(0, 2)) == [1s]

  network.apply(:mend(DepotId(1), DepotId(0)))
  expect network.carry(packet(0, 1)) == [1s]
}

test "packets are lost and repeated at about the given rates, and counted" {
  var network = Network.new(1), arrived = 0
  network.apply(:loss(20))
  network.apply(:duplicates(50))
  for _ in 0..10_000 { arrived += network.carry(packet(0, 1)).size }

  Traffic { sent, lost, duplicated } = network.traffic
  expect 1850 < lost < 2150 and 3800 < duplicated < 4200
  expect sent == 10_000 and arrived == sent - lost + duplicated
}

test "delays cover their whole range" {
  var network = Network.new(1), delays = Set<Duration>()
  network.apply(:delay(2s, 4s))
  for _ in 0..100 { delays.extend(network.carry(packet(0, 1))) }
  expect delays == Set.of([2s, 3s, 4s])
}
