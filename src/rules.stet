// The terms in which the round's claims are stated. The code doesn't use them.
import ./matching { Pair, received_by, written_by }
import ./round { Draw, Round, Student }

pub spec fn drawn_by(draws: [Draw], student: Int) -> Int {
  draws.count(draw => draw.reviewer == student and draw.progress is :open | :returned(_))
}

pub spec fn drawn_from(draws: [Draw], student: Int) -> Int {
  draws.count(draw => draw.author == student and draw.progress is :open | :returned(_))
}

// How many more works the round counts on this student to draw.
pub spec fn owed_by(students: [Student], draws: [Draw], at: Int) -> Int {
  if students[at].has_dropped or students[at].is_excused {
    0
  } else {
    max(2 - drawn_by(draws, at), 0)
  }
}

// How many more draws their work is due. A third doesn't count against anyone else's.
pub spec fn due_to(students: [Student], draws: [Draw], at: Int) -> Int {
  if students[at].has_dropped { 0 } else { max(2 - drawn_from(draws, at), 0) }
}

pub spec fn has_drawn(draws: [Draw], reviewer: Int, author: Int) -> Bool {
  any draw in draws { draw.reviewer == reviewer and draw.author == author }
}

// The reviewer has already drawn a file with the same checksum as this author's, from anyone.
pub spec fn is_repeat(students: [Student], draws: [Draw], pair: Pair) -> Bool {
  any draw in draws {
    draw.reviewer == pair.reviewer
      and students[draw.author].work?.digest == students[pair.author].work?.digest
  }
}

pub spec fn has_open_draw(draws: [Draw], reviewer: Int) -> Bool {
  any draw in draws { draw.reviewer == reviewer and draw.progress is :open }
}

// Of the reviewer's draws that are no longer open, this one is the latest.
pub spec fn is_latest_closed_draw(draws: [Draw], reviewer: Int, at: Int) -> Bool {
  0 <= at < draws.size
    and draws[at].reviewer == reviewer
    and draws[at].progress is not :open
    and every later in at + 1..draws.size {
      draws[later].reviewer != reviewer or draws[later].progress is :open
    }
}

// A draw is never removed, given to someone else or pointed at another file. One whose review is
// back stays that way, and so does one that's canceled or taken back.
pub spec fn keeps_draws(was: Round, now: Round) -> Bool {
  now.draws.size >= was.draws.size
    and now.students.size == was.students.size
    and every at, draw in was.draws {
      now.draws[at].reviewer == draw.reviewer
        and now.draws[at].author == draw.author
        and now.students[draw.author].work == was.students[draw.author].work
        and (draw.progress is not :returned(_) or now.draws[at].progress is :returned(_))
        and (draw.progress is not :canceled or now.draws[at].progress is :canceled)
        and (draw.progress is not :taken_back or now.draws[at].progress is :taken_back)
    }
}

// Names and teams never change, work that's handed in is never taken out, an excuse is for good,
// and a student who has dropped out stays as they were.
pub spec fn keeps_students(was: Round, now: Round) -> Bool {
  now.students.size == was.students.size and every at, student in was.students {
    now.students[at].name == student.name
      and now.students[at].team == student.team
      and (student.work is none or now.students[at].work is not none)
      and (not student.is_excused or now.students[at].is_excused)
      and (not student.has_dropped or now.students[at] == student)
  }
}

// Each work and each review that the round had is still there, with the same checksum.
pub spec fn keeps_files(was: Round, now: Round) -> Bool {
  now.students.size == was.students.size
    and now.draws.size >= was.draws.size
    and (every at, student in was.students {
      student.work is none or now.students[at].work?.digest == student.work?.digest
    })
    and every at, draw in was.draws {
      draw.progress is not :returned(_) or now.draws[at].progress == draw.progress
    }
}

// Drawing these pairs would break no rule, and would leave everyone who's still in the round with
// two reviews of their work and, unless they're excused, two to their name. It counts on work that
// isn't handed in yet.
pub spec fn completes(students: [Student], draws: [Draw], rest: [Pair]) -> Bool {
  (every pair in rest {
    pair.reviewer < students.size
      and pair.author < students.size
      and students[pair.reviewer].team != students[pair.author].team
      and not has_drawn(draws, pair.reviewer, pair.author)
  })
    and rest.all_distinct(pair => pair)
    and every at in 0..students.size {
      written_by(rest, at) == owed_by(students, draws, at)
        and received_by(rest, at) == due_to(students, draws, at)
    }
}

pub spec fn is_completable(students: [Student], draws: [Draw]) -> Bool {
  any rest: List<Pair> { completes(students, draws, rest) }
}

// Drawing these pairs would break no rule, though it may leave some students short.
pub spec fn can_follow(students: [Student], draws: [Draw], rest: [Pair]) -> Bool {
  (every pair in rest {
    pair.reviewer < students.size
      and pair.author < students.size
      and students[pair.reviewer].team != students[pair.author].team
      and not has_drawn(draws, pair.reviewer, pair.author)
  })
    and rest.all_distinct(pair => pair)
    and every at in 0..students.size {
      written_by(rest, at) <= owed_by(students, draws, at)
        and received_by(rest, at) <= due_to(students, draws, at)
    }
}

// No way to go on shares out more reviews than this one.
pub spec fn is_best_way(students: [Student], draws: [Draw], rest: [Pair]) -> Bool {
  can_follow(students, draws, rest) and every other: List<Pair> {
    if can_follow(students, draws, other) { other.size <= rest.size }
  }
}

// The pair is part of some best way to go on.
pub spec fn is_safe_draw(students: [Student], draws: [Draw], pair: Pair) -> Bool {
  any rest: List<Pair> { is_best_way(students, draws, rest + [pair]) }
}

// The round can still end with at least this many draws.
pub spec fn can_reach(students: [Student], draws: [Draw], total: Int) -> Bool {
  any rest: List<Pair> {
    can_follow(students, draws, rest) and draws.size + rest.size >= total
  }
}

// Everyone who's still in the round has been given two reviews and, unless they're excused, has
// handed back two.
pub spec fn is_complete(students: [Student], draws: [Draw]) -> Bool {
  completes(students, draws, []) and every draw in draws { draw.progress is not :open }
}

// No student and no work has gained a draw beyond their second.
pub spec fn adds_no_third(was: Round, now: Round) -> Bool {
  every at in 0..was.students.size {
    drawn_by(now.draws, at) <= max(drawn_by(was.draws, at), 2)
      and drawn_from(now.draws, at) <= max(drawn_from(was.draws, at), 2)
  }
}

// Nothing about these two students keeps the teacher from starting a draw for them.
pub spec fn may_assign(students: [Student], draws: [Draw], pair: Pair) -> Bool {
  pair.reviewer < students.size
    and pair.author < students.size
    and not students[pair.reviewer].has_dropped
    and not students[pair.author].has_dropped
    and students[pair.reviewer].work is not none
    and students[pair.author].work is not none
    and not students[pair.reviewer].is_excused
    and not has_open_draw(draws, pair.reviewer)
    and students[pair.reviewer].team != students[pair.author].team
    and not has_drawn(draws, pair.reviewer, pair.author)
    and drawn_by(draws, pair.reviewer) < 2
    and drawn_from(draws, pair.author) < 2
}

// The work is due a draw that no classmate needs, since some best way to go on does without it.
pub spec fn is_spare_work(students: [Student], draws: [Draw], author: Int) -> Bool {
  any rest: List<Pair> {
    is_best_way(students, draws, rest)
      and received_by(rest, author) < due_to(students, draws, author)
  }
}

// The student has handed in, holds no copy and has room for a review, but no plain draw is left for
// them.
pub spec fn may_make_up(students: [Student], draws: [Draw], reviewer: Size) -> Bool {
  reviewer < students.size
    and not students[reviewer].has_dropped
    and students[reviewer].work is not none
    and not has_open_draw(draws, reviewer)
    and drawn_by(draws, reviewer) < 3
    and every author in 0..students.size {
      not can_follow(students, draws, [Pair { reviewer, author }])
    }
}

// The pair would do as a make-up, once the work is in.
pub spec fn is_make_up(students: [Student], draws: [Draw], pair: Pair) -> Bool {
  may_make_up(students, draws, pair.reviewer)
    and pair.author < students.size
    and not students[pair.author].has_dropped
    and students[pair.reviewer].team != students[pair.author].team
    and not has_drawn(draws, pair.reviewer, pair.author)
    and if owed_by(students, draws, pair.reviewer) > 0 {
      drawn_from(draws, pair.author) == 2
    } else {
      is_spare_work(students, draws, pair.author)
    }
}

pub spec fn has_make_up_in_box(students: [Student], draws: [Draw], reviewer: Size) -> Bool {
  any author in 0..students.size {
    students[author].work is not none and is_make_up(students, draws, Pair { reviewer, author })
  }
}

// The two sides of the round's shortfall, if it goes on in this way.
pub spec fn too_few_written(students: [Student], draws: [Draw], rest: [Pair]) -> Int {
  range_list(0, students.size).sum(at => owed_by(students, draws, at)) - rest.size
}

pub spec fn too_few_received(students: [Student], draws: [Draw], rest: [Pair]) -> Int {
  range_list(0, students.size).sum(at => due_to(students, draws, at)) - rest.size
}

// At best, the round now ends one review less short than it did, and neither side is any shorter.
pub spec fn fills_one_gap(students: [Student], was: [Draw], now: [Draw]) -> Bool {
  every before: List<Pair> {
    every after: List<Pair> {
      if is_best_way(students, was, before) and is_best_way(students, now, after) {
        written = too_few_written(students, was, before) - too_few_written(students, now, after)
        received = too_few_received(students, was, before) - too_few_received(students, now, after)
        written >= 0 and received >= 0 and written + received == 1
      }
    }
  }
}
