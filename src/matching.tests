import graph

fn fresh_seats(teams: [Size]) -> List<Seat> { teams.map(team => Seat { team, owes: 2, needs: 2 }) }

test "three students each review the other two" {
  expect best_plan(fresh_seats([0, 1, 2])).map(pair => (pair.reviewer, pair.author)).sorted()
    == [(0, 1), (0, 2), (1, 0), (1, 2), (2, 0), (2, 1)]
}

test "a team of more than half the class can't all be served" {
  expect best_plan(fresh_seats([0, 0, 1, 2])).size == 8
  expect best_plan(fresh_seats([0, 0, 0, 1, 2])).size == 8
  expect best_plan(fresh_seats([0, 0, 0])).is_empty()
  expect best_plan([]).is_empty()
}

test "a hint that leaves the last student with her own work is undone" {
  seats = List.filled_by(3, team => Seat { team, owes: 1, needs: 1 })
  swap_of_two = [Pair { reviewer: 0, author: 1 }, Pair { reviewer: 1, author: 0 }]
  expect best_plan(seats, swap_of_two).size == 3
}

// Numbers this small make teams and earlier draws collide often.
type Small = Int where 0 <= it <= 7
data Row { team: Small, owes: Quota, needs: Quota, drawn: (Small, Small) }

fn seats_of(rows: [Row]) -> List<Seat> {
  rows.map(row => Seat {
    team: row.team % 4,
    owes: row.owes,
    needs: row.needs,
    drawn: [row.drawn.0, row.drawn.1],
  })
}

// The library's maximum flow, on the whole graph.
fn most_by_flow(seats: [Seat]) -> Int {
  (source, sink) = (2 * seats.size, 2 * seats.size + 1)
  var edges = List<(Int, Int)>(), capacities = List<u32>()
  for at, seat in seats {
    edges.extend([(source, at), (seats.size + at, sink)])
    capacities.extend([u32(seat.owes), u32(seat.needs)])
    for author, other in seats {
      if other.team == seat.team or seat.drawn.has(author) { continue }
      edges.push((at, seats.size + author))
      capacities.push(1)
    }
  }

  network = graph.Network.from_edges(sink + 1, edges) else panic("every node is in range")
  network.max_flow(source, sink, capacities).total
}

test "a plan keeps the rules, and is as large as a maximum flow" (
  rows: List<Row>,
  hint: List<(Small, Small)>,
) {
  seats = seats_of(rows.first_items(40))
  plan = best_plan(seats, hint.map(((reviewer, author)) => Pair { reviewer, author }))
  expect plan.size == most_by_flow(seats)
  for pair in plan {
    expect seats[pair.reviewer].team != seats[pair.author].team
    expect not seats[pair.reviewer].drawn.has(pair.author)
    expect plan.count(other => other == pair) == 1
    expect plan.count(other => other.reviewer == pair.reviewer) <= seats[pair.reviewer].owes
    expect plan.count(other => other.author == pair.author) <= seats[pair.author].needs
  }
}

test "the check refuses a teammate, a repeat, an earlier draw and an exceeded quota" {
  var seats = fresh_seats([0, 0, 1, 2, 3])
  seats[4].drawn.push(0)
  expect keeps_the_rules(seats, pairs([(0, 2), (0, 3), (1, 2)]))
  expect not keeps_the_rules(seats, pairs([(0, 0)]))
  expect not keeps_the_rules(seats, pairs([(0, 1)]))
  expect not keeps_the_rules(seats, pairs([(0, 2), (0, 2)]))
  expect not keeps_the_rules(seats, pairs([(4, 0)]))
  expect not keeps_the_rules(seats, pairs([(0, 2), (0, 3), (0, 4)]))
  expect not keeps_the_rules(seats, pairs([(0, 2), (1, 2), (3, 2)]))
}

fn pairs(numbers: [(Size, Size)]) -> List<Pair> {
  numbers.map(((reviewer, author)) => Pair { reviewer, author })
}
