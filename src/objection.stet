// Why the rules say no to the teacher. Only the teacher is told, so unlike a Refusal, an Objection
// may name anyone.
import ./round { CopyNumber }

pub type Objection =
  | dropped(name: Text)
  | not_handed_in(name: Text)
  | excused(name: Text)
  | holds_another(name: Text, copy_number: CopyNumber)
  | own_work
  | teammates(reviewer: Text, author: Text)
  | drawn_before(reviewer: Text, author: Text)
  | reviewer_has_two(name: Text)
  | work_has_two(name: Text)
  | spoils_round
  | shortens_round
  | excusing_dropout

pub Objection is Shown {
  fn text(self) -> Text {
    match self {
      :dropped(name) => "{name} has been dropped from this round"
      :not_handed_in(name) => "{name} hasn't handed in yet"
      :excused(name) => "{name} is excused from reviewing"
      :holds_another(name, copy_number) => "{name} is still reviewing copy {copy_number}"
      :own_work => "nobody reviews their own work"
      :teammates(reviewer, author) => "{reviewer} and {author} are teammates"
      :drawn_before(reviewer, author) => "{reviewer} has drawn {author}'s work before"
      :reviewer_has_two(name) => "{name} has drawn two works already"
      :work_has_two(name) => "{name}'s work has been drawn twice already"
      :spoils_round =>
        "that pairing would make the round impossible to complete. Choose another reviewer or work"
      :shortens_round =>
        "that pairing would leave the round shorter. Choose another reviewer or work"
      :excusing_dropout => "that student has dropped out, so they can't be excused"
    }
  }
}
