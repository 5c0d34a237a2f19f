// Finds a largest matching by augmenting paths. Nearly every pair is allowed, so it doesn't build
// the graph. It keeps a list of the works that a search hasn't reached, which soon becomes short.
import ./matching { Bottleneck, Pair, Seat, may_review }

type Search {
  reviewers_of: List<List<Size>>,  // the plan so far, by author
  loads: List<Size>,               // how many works it gives each reviewer

  // No path can ever succeed through what a failed search reached, so later ones leave that out.
  is_stuck: List<Bool>,
  open_works: List<Size>,
}

// Returns a plan, and the bottleneck that shows there's no larger one.
pub fn run(seats: [Seat], hint: [Pair]) -> (List<Pair>, Bottleneck) {
  var search = Search {
    reviewers_of: List.filled(seats.size, List<Size>()),
    loads: List.filled(seats.size, Size(0)),
    is_stuck: List.filled(seats.size, false),
    open_works: List.filled_by(seats.size, author => Size(author)),
  }

  for pair in hint { search.add_if_it_fits(seats, pair) }
  for reviewer, seat in seats {
    while search.loads[reviewer] < seat.owes and not search.is_stuck[reviewer] {
      search.augment(seats, reviewer)
    }
  }

  (search.plan(), search.bottleneck())
}

fn Search.bottleneck(self) -> Bottleneck {
  var is_contested = List.filled(@is_stuck.size, true)
  for author in @open_works { is_contested[author] = false }
  Bottleneck { is_stuck: @is_stuck, is_contested }
}

fn Search.plan(self) -> List<Pair> {
  var plan = List<Pair>()
  for author, reviewers in @reviewers_of {
    for reviewer in reviewers { plan.push(Pair { reviewer, author }) }
  }

  plan
}

fn Search.may_add(self, seats: [Seat], reviewer: Size, author: Size) -> Bool {
  may_review(seats, reviewer, author) and not @reviewers_of[author].has(reviewer)
}

fn Search.has_room(self, seats: [Seat], author: Size) -> Bool {
  @reviewers_of[author].size < seats[author].needs
}

fn Search.add_if_it_fits(edit self, seats: [Seat], pair: Pair) {
  fits = @may_add(seats, pair.reviewer, pair.author)
    and @has_room(seats, pair.author)
    and @loads[pair.reviewer] < seats[pair.reviewer].owes
  if fits {
    @reviewers_of[pair.author].push(pair.reviewer)
    @loads[pair.reviewer] += 1
  }
}

// Gives `start` one more work, moving others to different works if need be, or else marks `start`
// as stuck.
fn Search.augment(edit self, seats: [Seat], start: Size) {
  // For each reviewer who's reached: the work that they would give up, and who would take it.
  var handovers = Map<Size, Pair>()
  var is_reached = copy @is_stuck, unreached = copy @open_works, waiting = Deque<Size>()
  is_reached[start] = true
  waiting.push_back(start)

  while waiting.pop_front() is some(reviewer) {
    var passed_over = List<Size>()
    for author in unreached {
      if not @may_add(seats, reviewer, author) {
        passed_over.push(author)
        continue
      }

      if @has_room(seats, author) { return @shift(Pair { reviewer, author }, handovers) }
      for holder in @reviewers_of[author] {
        if is_reached[holder] { continue }
        is_reached[holder] = true
        handovers[holder] = Pair { reviewer, author }
        waiting.push_back(holder)
      }
    }

    unreached = passed_over
  }

  @is_stuck = is_reached
  @open_works = unreached
}

// Adds `last` to the plan, and makes each handover on the way back to the search's start.
fn Search.shift(edit self, last: Pair, handovers: Map<Size, Pair>) {
  @reviewers_of[last.author].push(last.reviewer)
  var giver = last.reviewer
  while handovers.get(giver) is some(handover) {
    @reviewers_of[handover.author].retain(holder => holder != giver)
    @reviewers_of[handover.author].push(handover.reviewer)
    giver = handover.reviewer
  }

  @loads[giver] += 1
}
