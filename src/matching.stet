// Shares out the reviews that remain, as a matching between students and works in which each side
// has a quota. A student and their work have the same number: the position of their seat.
import ./search

pub const reviews_each = 2

pub type Quota = Int where 0 <= it <= reviews_each

// What matters about one student to the rest of the round.
pub data Seat {
  team: Size,
  owes: Quota,             // how many more works they have to draw
  needs: Quota,            // how many more students have to draw their work
  drawn: List<Size> = [],  // the authors whose work they've already drawn
}

pub data Pair { reviewer: Size, author: Size }

// Everyone is on their own team, so this rules out their own work too.
pub fn may_review(seats: [Seat], reviewer: Size, author: Size) -> Bool {
  reviewer < seats.size
    and author < seats.size
    and seats[reviewer].team != seats[author].team
    and not seats[reviewer].drawn.has(author)
}

// Returns a way to share out as many reviews as possible. `hint` only affects the speed and the
// choice among equals: pass the plan for similar seats, if there is one.
pub fn best_plan(seats: [Seat], hint: [Pair] = []) -> List<Pair> { search.run(seats, hint) }
