// What the program says, where several tests expect it. It's spelled out here, and never taken from
// the code.

// Any command
pub const unknown_name = "Zed isn't on the roster"
pub const dropped = "you've been dropped from this round"

// `open`
pub const other_round = "this box already has a round with another roster. Use a new folder"

// `hand-in` and `hand-back`
pub const handed_in = "Your work is handed in.\n"
pub const handed_back = "Your review of copy 1 is handed back.\n"
pub const empty_file = "that file is empty"
pub const not_text = "a review has to be plain text, in UTF-8"
pub const not_your_copy = "you haven't drawn a copy with that number"
pub const canceled = "that copy was canceled, since its author dropped out. Draw again"

pub const signed =
  "your name is in the file. Take it out, or add --anyway if it's just an ordinary word there"

pub const work_is_there = "a different work is already there. Check the name, or add --replace"

pub const review_is_there =
  "a different review is already there. Check the name and the copy number, or add --replace"

// `draw`
pub const hand_in_first = "hand in your own work before you draw"
pub const excused = "you've been excused from reviewing"
pub const all_done = "you've handed back both of your reviews, so there's nothing more to draw"

pub const not_yet =
  "there's nothing that you can draw yet. Ask again when more work has been handed in"

pub const nothing_left = "no work is left that you may review. Tell your teacher"
pub const try_extra = "You can still ask for a make-up, with --extra"
pub const no_make_up = "there's no make-up that you can draw now"

pub fn canceled_note(number: Int) -> Text {
  "Also, copy {number} was canceled, since its author dropped out"
}

// `feedback` and `status`
pub const no_feedback = "No review of your work has come back yet.\n"
pub const complete = "\nThe round is complete.\n"
