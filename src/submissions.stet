// The works that students hand in, and the reviews that they hand back.
part of round

// Returns whether the work took the place of one with different bytes.
pub fn Round.hand_in(edit self, author: Size, work: Work) -> Bool {
  require author < @students.size

  // The work becomes that student's, and nothing else changes.
  claim if succeeds {
    @students == (old @students).with_item_at(author, Student { ..(old @students)[author], work })
      and @draws == old @draws
  }

  claim if fails { identical(self, old self) }

  // A student's first work is always accepted. It can be replaced until they're part of a draw.
  spec was = (old @students)[author]
  claim if was.work is none and not was.has_dropped { succeeds }
  claim fails
    == (was.has_dropped
      or (was.work != work
        and any draw in old @draws { draw.author == author or draw.reviewer == author }))

  claim if succeeds {
    result == (was.work is not none and was.work?.digest != work.digest)
  }

  if @students[author].has_dropped { fail Refusal.dropped }
  if @students[author].work == work { return false }
  if @draws.any(draw => draw.author == author) { fail Refusal.work_was_drawn }
  if @draws.any(draw => draw.reviewer == author) { fail Refusal.has_seen_others }
  replaces = @students[author].work is some(earlier) and earlier.digest != work.digest
  @students[author].work = work
  replaces
}

// Records a review. Returns whether it took the place of a different one for that draw.
pub fn Round.hand_back(edit self, reviewer: Size, copy_number: CopyNumber, review: Digest) -> Bool {
  // It's accepted exactly when the copy is the reviewer's own, and isn't out. If they are, it has
  // to be the very review that the copy already has.
  claim succeeds
    == (copy_number <= old @draws.size
      and (old @draws)[copy_number - 1].reviewer == reviewer
      and (old @draws)[copy_number - 1].progress is :open | :returned(_)
      and (not (old @students)[reviewer].has_dropped
        or (old @draws)[copy_number - 1].progress == :returned(review)))

  // The review goes on that draw, and nothing else changes.
  claim if succeeds {
    @students == old @students
      and @draws == (old @draws).with_item_at(copy_number - 1, Draw {
        ..(old @draws)[copy_number - 1],
        progress: :returned(review),
      })
  }

  claim if fails or (old @students)[reviewer].has_dropped { identical(self, old self) }
  claim if succeeds {
    was = (old @draws)[copy_number - 1].progress
    result == (was is :returned(_) and was != :returned(review))
  }

  at = copy_number - 1
  if at >= @draws.size or @draws[at].reviewer != reviewer { fail Refusal.not_your_copy }
  if @draws[at].progress == :returned(review) { return false }
  if @students[reviewer].has_dropped { fail Refusal.dropped }
  if @draws[at].loss() is some(loss) { fail Refusal.copy_is_lost(loss) }
  replaces = @draws[at].progress is :returned(_)
  @draws[at].progress = :returned(review)
  replaces
}

// The reviews of an author's work, without their reviewers.
pub fn Round.feedback(self, author: Size) -> List<Digest> {
  // The author gets each review of their work once, and no review of anyone else's.
  claim every review: Digest {
    result.count_of(review)
      == @draws.count(draw => draw.author == author and draw.progress == :returned(review))
  }

  @draws.filter_map(draw => {
    if draw.author == author and draw.progress is :returned(review) { review } else { none }
  })
}
