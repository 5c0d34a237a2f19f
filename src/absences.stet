// Students who drop out, or are excused from reviewing.
part of round

// Takes a student out of the round. Reviews that have been handed back still count.
pub fn Round.drop_out(edit self, student: Size) {
  require student < @students.size

  // Only that student drops out.
  claim @students == (old @students).with_item_at(student, Student {
    ..(old @students)[student],
    has_dropped: true,
  })

  // It cancels the open draws by them and of their work, and leaves every other draw alone.
  claim @draws.size == old @draws.size
  claim every at, was in old @draws {
    if was.progress is :open and (was.reviewer == student or was.author == student) {
      @draws[at] == Draw { ..was, progress: :canceled }
    } else {
      @draws[at] == was
    }
  }

  @draws = @draws.map(draw => {
    if draw.depends_on(student) { Draw { ..draw, progress: :canceled } } else { draw }
  })

  @students[student].has_dropped = true
}

// Whether the draw would be canceled if this student dropped out.
pub fn Draw.depends_on(self, student: Size) -> Bool {
  @progress is :open and (@reviewer == student or @author == student)
}

// Stops counting on a student's reviews. Returns the draw that's taken back, if one was open.
pub fn Round.excuse(edit self, student: Size) -> Size? {
  require student < @students.size

  // Anyone who's still in the round can be excused, and nobody else is changed by it.
  claim fails == (old @students)[student].has_dropped
  claim if fails { identical(self, old self) }
  claim if succeeds {
    @students == (old @students).with_item_at(student, Student {
      ..(old @students)[student],
      is_excused: true,
    })
  }

  // It takes back their open draw, and leaves every other draw alone.
  claim @draws.size == old @draws.size
  claim if succeeds {
    (if result is some(taken) { taken < @draws.size }) and every at, was in old @draws {
      if was.progress is :open and was.reviewer == student {
        @draws[at] == Draw { ..was, progress: :taken_back } and result == at
      } else {
        @draws[at] == was and result != at
      }
    }
  }

  // Excusing me changes no draw of my work, and loses no review.
  claim every at, was in old @draws {
    if was.author == student or was.progress is :returned(_) { @draws[at] == was }
  }

  if @students[student].has_dropped { fail Objection.excusing_dropout }
  @students[student].is_excused = true
  at = @open_draw(student) else return none
  @draws[at].progress = :taken_back
  at
}
