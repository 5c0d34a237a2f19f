part of matching

// What the first `count` students' quotas add to a bottleneck's capacity.
spec fn quotas_through(marks: Bottleneck, seats: [Seat], count: Int) -> Int {
  require count <= seats.size, marks.is_stuck.size == seats.size
  require marks.is_contested.size == seats.size

  if count <= 0 { return 0 }
  quotas_through(marks, seats, count - 1)
    + (if marks.is_stuck[count - 1] { 0 } else { seats[count - 1].owes })
    + (if marks.is_contested[count - 1] { seats[count - 1].needs } else { 0 })
}

spec fn is_marked(marks: [Bool], student: Int) -> Bool {
  0 <= student < marks.size and marks[student]
}

spec fn goes_around(marks: Bottleneck, seats: [Seat], reviewer: Int, author: Int) -> Bool {
  0 <= reviewer < seats.size
    and 0 <= author < seats.size
    and is_marked(marks.is_stuck, reviewer)
    and not is_marked(marks.is_contested, author)
    and seats[reviewer].team != seats[author].team
    and not seats[reviewer].drawn.has(author)
}

// `ways` has every way around the bottleneck for the first `count` reviewers.
spec fn has_ways_around(marks: Bottleneck, seats: [Seat], ways: [Pair], count: Int) -> Bool {
  every pair: Pair {
    if pair.reviewer < count and goes_around(marks, seats, pair.reviewer, pair.author) {
      ways.has(pair)
    }
  }
}

// How many reviews the first `count` students write while not stuck, or receive while contested.
spec fn uses_through(marks: Bottleneck, plan: [Pair], count: Int) -> Int {
  plan.count(pair => pair.reviewer < count and not is_marked(marks.is_stuck, pair.reviewer))
    + plan.count(pair => pair.author < count and is_marked(marks.is_contested, pair.author))
}

proof fn uses_of_one_more(marks: Bottleneck, plan: [Pair], student: Int) {
  claim uses_through(marks, plan, student + 1)
    == uses_through(marks, plan, student)
      + (if is_marked(marks.is_stuck, student) { 0 } else { written_by(plan, student) })
      + (if is_marked(marks.is_contested, student) { received_by(plan, student) } else { 0 })

  if plan.size > 0 { uses_of_one_more(marks, plan[..plan.size - 1], student) }
}

proof fn uses_are_within_quotas(marks: Bottleneck, seats: [Seat], plan: [Pair], count: Int) {
  require 0 <= count <= seats.size, is_plan(seats, plan)
  require marks.is_stuck.size == seats.size, marks.is_contested.size == seats.size
  claim uses_through(marks, plan, count) <= quotas_through(marks, seats, count)

  if count > 0 {
    uses_are_within_quotas(marks, seats, plan, count - 1)
    uses_of_one_more(marks, plan, count - 1)
  }
}

spec fn pairs_around(marks: Bottleneck, plan: [Pair]) -> [Pair] {
  plan.filter(
    pair => is_marked(marks.is_stuck, pair.reviewer)
      and not is_marked(marks.is_contested, pair.author)
  )
}

proof fn each_pair_is_counted(marks: Bottleneck, plan: [Pair], count: Int) {
  require every pair in plan { pair.reviewer < count and pair.author < count }
  claim plan.size <= uses_through(marks, plan, count) + pairs_around(marks, plan).size

  if plan.size > 0 { each_pair_is_counted(marks, plan[..plan.size - 1], count) }
}

proof fn no_plan_exceeds(marks: Bottleneck, seats: [Seat], ways: [Pair], plan: [Pair]) {
  require marks.is_stuck.size == seats.size, marks.is_contested.size == seats.size
  require is_plan(seats, plan), has_ways_around(marks, seats, ways, seats.size)
  claim plan.size <= quotas_through(marks, seats, seats.size) + ways.size

  uses_are_within_quotas(marks, seats, plan, seats.size)
  each_pair_is_counted(marks, plan, seats.size)
  pigeonhole(pairs_around(marks, plan), pair => pair, ways)
}
