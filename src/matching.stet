// Shares out the reviews that remain, as a matching between students and works in which each side
// has a quota. A student and their work have the same number: the position of their seat.
import ./search

part proofs/matching

pub const reviews_each = 2

pub type Quota = Int where 0 <= it <= reviews_each

// What matters about one student to the rest of the round.
pub data Seat {
  team: Size,
  owes: Quota,             // how many more works they have to draw
  needs: Quota,            // how many more students have to draw their work
  drawn: List<Size> = [],  // the authors whose work they've already drawn
}

pub data Pair { reviewer: Size, author: Size }

// Everyone is on their own team, so this rules out their own work too.
pub fn may_review(seats: [Seat], reviewer: Size, author: Size) -> Bool {
  reviewer < seats.size
    and author < seats.size
    and seats[reviewer].team != seats[author].team
    and not seats[reviewer].drawn.has(author)
}

pub spec fn written_by(plan: [Pair], student: Int) -> Int {
  plan.count(pair => pair.reviewer == student)
}

pub spec fn received_by(plan: [Pair], student: Int) -> Int {
  plan.count(pair => pair.author == student)
}

// A plan has only allowed pairs, has none twice, and takes nobody over a quota.
pub spec fn is_plan(seats: [Seat], plan: [Pair]) -> Bool {
  (every pair in plan {
    pair.reviewer < seats.size
      and pair.author < seats.size
      and seats[pair.reviewer].team != seats[pair.author].team
      and not seats[pair.reviewer].drawn.has(pair.author)
  })
    and plan.all_distinct(pair => pair)
    and every student in 0..seats.size {
      written_by(plan, student) <= seats[student].owes
        and received_by(plan, student) <= seats[student].needs
    }
}

pub spec fn is_best_plan(seats: [Seat], plan: [Pair]) -> Bool {
  is_plan(seats, plan) and every other: List<Pair> {
    if is_plan(seats, other) { other.size <= plan.size }
  }
}

// Returns a way to share out as many reviews as possible. `hint` only affects the speed and the
// choice among equals: pass the plan for similar seats, if there is one.
pub fn best_plan(seats: [Seat], hint: [Pair] = []) -> List<Pair> {
  // The search isn't proved. Its answer is checked on every call, and the checks are proved.
  claim is_best_plan(seats, result)

  (plan, bottleneck) = search.run(seats, hint)
  if not keeps_the_rules(seats, plan) { panic("the search gave a plan that breaks a rule") }
  if bottleneck.capacity(seats) != plan.size { panic("the search missed a larger plan") }
  plan
}

fn keeps_the_rules(seats: [Seat], plan: [Pair]) -> Bool {
  claim if result { is_plan(seats, plan) }

  var written = List.filled(seats.size, 0), received = List.filled(seats.size, 0)
  var seen = Set<Pair>()
  for at, pair in plan {
    invariant every i in 0..at { seen.has(plan[i]) }
    invariant plan[..at].all_distinct(earlier => earlier)
    invariant every student in 0..seats.size {
      written[student] == written_by(plan[..at], student)
        and received[student] == received_by(plan[..at], student)
    }

    if not may_review(seats, pair.reviewer, pair.author) or not seen.add(pair) { return false }
    written[pair.reviewer] += 1
    received[pair.author] += 1
  }

  every student in 0..seats.size {
    written[student] <= seats[student].owes and received[student] <= seats[student].needs
  }
}

// Evidence that no plan is larger: some reviewers who are stuck, and the works that they compete
// for. In a flow network, this is a cut.
pub data Bottleneck { is_stuck: List<Bool>, is_contested: List<Bool> }

// Each review is by someone who isn't stuck, or of a contested work, or one of the few others that
// are allowed. So no plan is larger than those three amounts together, whatever the marks are.
fn Bottleneck.capacity(self, seats: [Seat]) -> Int {
  require @is_stuck.size == seats.size, @is_contested.size == seats.size
  claim every plan: List<Pair> {
    if is_plan(seats, plan) { plan.size <= result }
  }

  var total = 0
  for student, seat in seats {
    // This ties the loop to the term that `no_plan_exceeds` is stated in.
    invariant total == quotas_through(self, seats, student)

    if not @is_stuck[student] { total += seat.owes }
    if @is_contested[student] { total += seat.needs }
  }

  ways = @ways_around(seats)
  prove every plan: List<Pair> {
    if is_plan(seats, plan) { plan.size <= total + ways.size }
  } by {
    no_plan_exceeds(self, seats, ways, plan)
  }

  total + ways.size
}

// The allowed pairs of a stuck reviewer and a work that isn't contested.
fn Bottleneck.ways_around(self, seats: [Seat]) -> List<Pair> {
  require @is_stuck.size == seats.size, @is_contested.size == seats.size
  claim has_ways_around(self, seats, result, seats.size)

  var ways = List<Pair>()
  for reviewer in 0..seats.size {
    if not @is_stuck[reviewer] { continue }
    for author in 0..seats.size {
      invariant every earlier in 0..author {
        if goes_around(self, seats, reviewer, earlier) {
          ways.has(Pair { reviewer, author: earlier })
        }
      }

      if not @is_contested[author] and may_review(seats, reviewer, author) {
        ways.push(Pair { reviewer, author })
      }
    }
  }

  ways
}
