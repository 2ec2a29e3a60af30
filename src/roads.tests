import ./samples { depots }

test "depots are found nearest first, in both directions, and once each on a ring road" {
  var roads = Roads.new()
  roads.lay(depots([0, 1, 2, 3, 4, 0]))
  roads.lay(depots([2, 5]))
  expect roads.around(DepotId(0), 1) == depots([1, 4])
  expect roads.around(DepotId(0), 2) == depots([1, 4, 2, 3])
  expect roads.around(DepotId(0), each(3, 8)) == depots([1, 4, 2, 3, 5])
}
