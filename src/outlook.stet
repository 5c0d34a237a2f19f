// How a round will end, at best.
import ./matching { Pair, Seat, is_best_plan, received_by, written_by }

pub data Outlook {
  plan: List<Pair>,  // one best way to share out the draws that remain

  // For each student, how many reviews that plan leaves them short of writing, and of receiving.
  // Another best plan may leave other students short, but has the same totals.
  unwritten: List<Int>,
  unreceived: List<Int>,
}

pub fn Outlook.of(seats: [Seat], hint: [Pair] = []) -> Outlook {
  claim is_best_plan(seats, result.plan)
  claim result.unwritten.size == seats.size and result.unreceived.size == seats.size
  claim every at, seat in seats {
    result.unwritten[at] == seat.owes - written_by(result.plan, at)
      and result.unreceived[at] == seat.needs - received_by(result.plan, at)
  }

  plan = matching.best_plan(seats, hint)
  var unwritten = seats.map(seat => Int(seat.owes)), unreceived = seats.map(seat => Int(seat.needs))
  for pair in plan {
    unwritten[pair.reviewer] -= 1
    unreceived[pair.author] -= 1
  }

  Outlook { plan, unwritten, unreceived }
}

pub fn Outlook.is_completable(self) -> Bool {
  @unwritten.all(count => count == 0) and @unreceived.all(count => count == 0)
}

test "it counts what's missing on each side" {
  outlook = Outlook.of([Seat { team: 0, owes: 2, needs: 0 }, Seat { team: 1, owes: 0, needs: 1 }])
  expect outlook.unwritten == [1, 0] and outlook.unreceived == [0, 0]
  expect not outlook.is_completable()
}
