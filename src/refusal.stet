// Why the rules say no to a student. None of these may name a classmate. The teacher gets an
// Objection instead, except for a name that isn't on the roster.
import ./lost_copy { Loss, LostCopy }
import ./round { CopyNumber }

pub type Refusal =
  | unknown_name(Text)
  | dropped
  | empty_file
  | work_was_drawn
  | has_seen_others
  | hand_in_first
  | excused
  | all_done
  | not_yet
  | nothing_left
  | needs_extra(otherwise: Refusal)
  | no_make_up
  | copy_is_in_the_way(file_name: Text)
  | not_your_copy
  | copy_is_lost(Loss)
  | not_text
  | signed
  | already_there(Submission)
  | signed_and_already_there(Submission)

// What a student sends a file as.
pub type Submission = work | review(CopyNumber)

pub Refusal is Shown {
  fn text(self) -> Text {
    match self {
      :unknown_name(name) => "{name} isn't on the roster"
      :dropped => "you've been dropped from this round"
      :empty_file => "that file is empty"
      :work_was_drawn => "your work has already been drawn, so it can't be replaced"
      :has_seen_others => "you've drawn a classmate's work, so yours can't be replaced"
      :hand_in_first => "hand in your own work before you draw"
      :excused => "you've been excused from reviewing"
      :all_done => "you've handed back both of your reviews, so there's nothing more to draw"
      :not_yet =>
        "there's nothing that you can draw yet. Ask again when more work has been handed in"
      :nothing_left => "no work is left that you may review. Tell your teacher"
      :needs_extra(otherwise) => "{otherwise}. You can still ask for a make-up, with --extra"
      :no_make_up => "there's no make-up that you can draw now"
      :copy_is_in_the_way(file_name) =>
        "your draw stands, but a different {file_name} is already there. Move it, and draw again"
      :not_your_copy => "you haven't drawn a copy with that number"
      :copy_is_lost(:canceled) => "that copy {Loss.canceled.news}. Draw again"
      :copy_is_lost(:taken_back) =>
        "that copy {Loss.taken_back.news}, since you've been excused from reviewing"
      :not_text => "a review has to be plain text, in UTF-8"
      :signed =>
        "your name is in the file. Take it out, or add --anyway if it's just an ordinary word there"
      :already_there(:work) => "a different work is already there. Check the name, or add --replace"
      :already_there(:review(_)) =>
        "a different review is already there. Check the name and the copy number, or add --replace"
      :signed_and_already_there(submission) =>
        "{Refusal.signed}. Also, {Refusal.already_there(submission)}"
    }
  }
}

// The answer to every draw that the round refuses.
pub data NoCopy { reason: Refusal, lost: LostCopy? }

pub fn NoCopy.is_worth_asking_later(self) -> Bool { @reason is :not_yet }

// A copy that was taken back is only told of once there's another to give.
pub NoCopy is Shown {
  fn text(self) -> Text {
    if @lost is some(lost) and lost.loss is :canceled {
      "{@reason}. Also, copy {lost.number} {lost.loss.news}"
    } else {
      "{@reason}"
    }
  }
}
