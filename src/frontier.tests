import ./samples { pose }

fn costing(cost: Int) -> Visit { Visit { entry: pose(0, 0, :east), cost, previous: none } }

test "each visited area comes out once, cheapest first" {
  var frontier = Frontier.new(4)
  for (area, cost) in [(0, 5), (1, 9), (3, 7), (1, 2), (0, 8)] {
    frontier.offer(area, costing(cost))
  }

  expect frontier.next() == 1
  frontier.offer(1, costing(1))
  expect frontier.next() == 0
  expect frontier.next() == 3
  expect frontier.next() is none
  expect frontier.visits.map(visit => visit?.cost) == [5, 2, none, 7]
}
