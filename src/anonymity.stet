// The proof that the round's answers to a student don't depend on who wrote or reviewed a work.
// Nothing calls these functions. Each asks the same of two rounds that look alike to the student.
import ./refusal { Refusal }
import ./round { CopyNumber, Digest, Round, Work }
import ./rules { drawn_by, has_open_draw }

// The rounds agree on all that the student may know: their own standing, the works that they drew,
// and what became of the draws by them and of their work. Anything else may differ, such as who is
// on the other side of those draws, and every classmate's name and team.
pub spec fn look_alike(one: Round, other: Round, student: Int) -> Bool {
  0 <= student < min(one.students.size, other.students.size)
    and one.students[student] == other.students[student]
    and one.draws.size == other.draws.size
    and every at, draw in one.draws {
      twin = other.draws[at]
      (draw.reviewer == student) == (twin.reviewer == student)
        and (draw.author == student) == (twin.author == student)
        and (if draw.reviewer == student or draw.author == student {
          draw.progress == twin.progress
        })
        and (if draw.reviewer == student {
          one.students[draw.author].work == other.students[twin.author].work
        })
    }
}

pub proof fn feedback_is_anonymous(one: Round, other: Round, student: Size) {
  require look_alike(one, other, student)
  claim one.feedback(student) == other.feedback(student)
}

pub proof fn drawn_copy_is_anonymous(one: Round, other: Round, student: Size, at: Size) {
  require look_alike(one, other, student), at < one.draws.size, one.draws[at].reviewer == student
  claim one.drawn_copy(at) == other.drawn_copy(at)
}

pub proof fn lost_copy_is_anonymous(one: Round, other: Round, student: Size) {
  require look_alike(one, other, student)
  claim one.lost_copy(student) == other.lost_copy(student)
}

pub fn hand_in_is_anonymous(edit one: Round, edit other: Round, student: Size, work: Work) -> Bool
    fails nothing {
  proved require look_alike(one, other, student)
  claim result

  outcome_of(() => one.hand_in(student, work)) == outcome_of(() => other.hand_in(student, work))
}

pub fn hand_back_is_anonymous(
  edit one: Round,
  edit other: Round,
  student: Size,
  number: CopyNumber,
  review: Digest,
) -> Bool fails nothing {
  proved require look_alike(one, other, student)
  claim result

  outcome_of(() => one.hand_back(student, number, review))
    == outcome_of(() => other.hand_back(student, number, review))
}

// Whether a new draw is granted has to depend on the rest of the class, or it couldn't keep the
// round completable. That's the only way in which the two answers can differ.
pub fn plain_draw_is_anonymous(edit one: Round, edit other: Round, student: Size) -> Bool
    fails nothing {
  proved require look_alike(one, other, student)
  claim result

  prove drawn_by(one.draws, student) == drawn_by(other.draws, student)
  next = one.draws.size
  (first, second) =
    (answer_to_plain_draw(edit one, student), answer_to_plain_draw(edit other, student))
  first == second or (is_up_to_the_matching(first, next) and is_up_to_the_matching(second, next))
}

// For the whole command, the same goes for whether a make-up is granted, and so for whether
// `--extra` is suggested.
pub fn draw_is_anonymous(edit one: Round, edit other: Round, student: Size, extra: Bool) -> Bool
    fails nothing {
  proved require look_alike(one, other, student)
  claim result

  prove drawn_by(one.draws, student) == drawn_by(other.draws, student)
  next = one.draws.size
  first = without_hint(answer_to_draw(edit one, student, extra))
  second = without_hint(answer_to_draw(edit other, student, extra))
  first == second
    or ((is_up_to_the_matching(first, next) or first is :refused(:no_make_up))
      and (is_up_to_the_matching(second, next) or second is :refused(:no_make_up)))
}

// Whatever work a student draws, the teacher could have assigned it instead, and that would have
// left the very same round. So nothing that the student is shown can tell the two apart.
pub fn assigning_leaves_no_trace(edit drawn: Round, edit assigned: Round, student: Size) -> Bool
    fails nothing {
  proved require identical(drawn, assigned), student < drawn.students.size
  claim result

  at = drawn.draw_plain(student) catch _ { return true }
  (assigned.assign(student, drawn.draws[at].author) catch _ { return false }) == at
    and assigned == drawn
}

type Answer = drawn(Size) | refused(Refusal)

fn answer_to_plain_draw(edit round: Round, student: Size) -> Answer {
  :drawn(round.draw_plain(student) catch refusal { return :refused(refusal) })
}

fn answer_to_draw(edit round: Round, student: Size, extra: Bool) -> Answer {
  :drawn(round.draw(student, extra) catch refusal { return :refused(refusal) })
}

fn without_hint(take answer: Answer) -> Answer {
  if answer is :refused(:needs_extra(otherwise)) { :refused(otherwise) } else { answer }
}

fn is_up_to_the_matching(answer: Answer, next: Size) -> Bool {
  answer == :drawn(next) or answer is :refused(:not_yet | :nothing_left)
}

type Outcome = accepted(has_replaced: Bool) | refused(Refusal)

fn outcome_of(change: fn() -> Bool fails Refusal) -> Outcome {
  :accepted(change() catch refusal { return :refused(refusal) })
}
