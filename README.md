# swapbox

A shared folder for peer review. Students hand in their work whenever they finish, and each draws
two classmates' works to review. Before it grants a draw, swapbox checks by bipartite matching that
the remaining reviews can still be shared out, so the last student isn't left with her own work.

Build it with `stet release -o out/swapbox`, and put out/ on the classroom login's PATH.

## A round
The teacher writes a roster, with a line for each team and commas between teammates:

    export SWAPBOX=$PWD/week1     # the shared folder, which --box can name too
    printf 'Ann, Bob\nCy\nDee\n' > roster.txt
    swapbox open roster.txt

Each round needs a new folder. If the folder already holds that roster's round, `open` changes
nothing, and says so, with the number of works that have been handed in.

Students use their roster names:

    echo 'print(sorted([2, 1]))' > sort.py
    swapbox hand-in Ann sort.py
    swapbox hand-in Cy sort.py
    swapbox draw Ann              # writes copy-1.py in the current folder
    echo 'Short and clear.' > review.txt
    swapbox hand-back Ann 1 review.txt
    swapbox feedback Cy           # the reviews of Cy's work, without names

`draw` gives the same copy until its review is handed back, so it's always safe to run again. If no
work in the box can safely be given out yet, it says to ask later. A student who's still in the round
is also told if their latest copy was canceled, whether or not there's another to give them.

`hand-in` and `hand-back` refuse two likely slips, and keep nothing, unless they're given an option:
- `--anyway` sends a file that has the student's name in it, for when that's just an ordinary word.
- `--replace` puts the file in place of a different work or review that's already there. A work can't
  be replaced once it has been drawn, or its author has drawn.

The name is looked for as a word, in works and in reviews:
- Every file is read as UTF-8. One that begins with a UTF-16 byte-order mark, in either order, is
  also read as UTF-16, and any other that isn't valid UTF-8 is also read as Latin-1. A review still
  has to be UTF-8.
- A word may begin straight after `\n`, `\r` or `\t`, written with a backslash as in a notebook. It
  may begin or end next to any Chinese, Japanese, Korean or Thai letter.

It guesses no further, so students should still check their files. It can miss a name in any other
encoding (Shift JIS, or UTF-16 with no mark), one that's written with other escapes (`Jos\u00e9`),
and one in a compressed file (.zip, .docx). It doesn't look for teammates' names.

If a review's file is missing, unreadable or altered, `feedback` and `reviews` mark it as damaged,
print the others, and exit with 2. Handing back the original file again mends it, even for a
student who has been dropped.

The teacher can choose the work that a student reviews next:

    swapbox assign Cy Ann         # Copy 2 is assigned: Cy's review of Ann's work.

That starts an ordinary draw, and writes no copy. Tell the student to collect it with `draw`, which
shows neither the author nor that it was assigned. Running `assign` again while that draw is open
just prints the line again. Otherwise it's refused, and says why, if:
- either student isn't on the roster, has been dropped, or hasn't handed in;
- the reviewer is excused, or has another draw open;
- the work is the reviewer's own, a teammate's, or one that they've drawn before;
- the reviewer or the work has two draws already, leaving out those canceled or taken back;
- the round can be completed, and that pairing would make it impossible;
- the round is already short, and that pairing would lower the number of reviews it can end with.

Like any draw, an assigned one can only be undone by `drop` or `excuse`.

The teacher follows along:

    swapbox status                # who has done what, and whether the round can be completed
    swapbox reviews               # every review, with names
    swapbox what-if               # what each student's dropping out would cost
    swapbox what-if Dee           # the same for one student, in detail
    swapbox drop Dee
    swapbox excuse Bob            # stop counting on Bob's reviews, but keep his work in
    swapbox make-ups              # who could draw a make-up now

Dropping or excusing a student is for good, and can leave the round short. `excuse` also takes back
the student's open draw. A student who has nothing left to draw can then ask for a make-up, with
`draw --extra NAME`, and plain `draw` says so when there's one for them:
- One who still owes a review gets a work that has two draws already.
- One who has finished, or is excused, is a volunteer. They get a work that would be left short, and
  never one that a classmate needs.

Nobody writes more than three reviews, and no work gets more than three. The outlook only counts the
make-ups that have been drawn.

The exit code is 0 if it's done, 1 if it's refused, 2 for a wrong command line or trouble with a
file, and 3 for "try again later".

Names are taken on trust, and anyone at the login can run the teacher's commands or read the folder.
NOTES.md has more on that, and the smaller rules.

## What's proved
These are rules of the round's record, which says who has handed in, drawn and reviewed what. They
stop short of the printed words and the exit codes. A command can also be refused for a reason that
they leave out: a blank file, a review that isn't text, a missing `--anyway` or `--replace`, a busy
lock, or trouble with a file.
- Nobody draws their own work or a teammate's, or draws from the same classmate twice. This goes by
  who handed a work in, so a student may get a file just like their own from another team.
- Nobody draws more than three works, and no work is drawn more than three times, leaving out draws
  that were canceled or taken back.
- A student who has an open draw gets that one again, with or without `--extra`, and nothing
  changes.
- When these rules refuse a draw, a hand-in, a hand-back, an excuse or an `assign`, nothing changes.
  But a draw that's granted stands even if its copy can't be written, and `draw` exits with 1 or 2.
- Without `--extra`, an excused student is given no new draw.
- A student's first work is accepted unless they've been dropped, and changes nobody else's.
- A review is accepted exactly when it's for the reviewer's own copy, and the copy isn't canceled or
  taken back. It goes on that draw alone, and into that author's feedback alone. A dropped student
  can only send the same review again, which changes nothing in the record.
- A drop cancels the open draws by that student and of their work, and no others.
- Anyone who hasn't been dropped can be excused. That takes back their open draw, changes no draw of
  their work, and loses no review.
- `assign` adds that one draw, with the next copy number, and changes nothing else. If that draw is
  open already, it succeeds and changes nothing.
- Assigning the work that a plain `draw` would have picked leaves the very same record as drawing
  it.
- A student's own four commands give the same answers whoever wrote the works that they drew, and
  whoever drew theirs. The exception is whether they can have a new draw or a make-up, and which
  work it is. That can give an author away (see NOTES.md). What's in the files, and timing, aren't
  covered.

These are rules of the commands. They take the disk on trust, and leave out reading the command
line. It's only tested that what's saved goes in the right file and is read back the same, and that
the lock is held throughout.
- No command changes a name or a team, brings back a dropped student, or undoes an excuse. `open`
  never replaces a round that's there. When it succeeds, it says "The round is open" exactly if the
  box had none. The numbers that it prints are only tested.
- No command removes a draw, or changes its reviewer or its work. A draw that's handed back,
  canceled or taken back stays that way.
- Without `--extra`, no command gives a student or a work a third draw.
- Without `--replace`, no command removes a work or a review from the record, or puts a different
  one in its place.
- Without `--anyway`, no command saves a work or a review in which the search finds the sender's
  name. That search is only tested, and has the limits given above.
- A hand-in, a hand-back, an excuse, a drop or an `assign` only succeeds once it's saved, for the
  students who were named. A work or a review is saved before the round that names it. `assign`
  writes no copy.
- A copy is only written after its draw has been saved, and has the checksum of the drawn work. Its
  name is just its number, and perhaps an extension from a fixed list.
- `feedback` opens no review but those of the named student's work.

## What's checked on every call
The matching search isn't proved. Each of its answers is checked to be valid and as large as
possible, and the program stops without saving if one isn't. Given that check, the rules below are
proved, with the same limits as the rules of the record above.

They all assume that everyone still in the round will hand in and, unless excused, write their
reviews. A round is *completable* if each of them could then get two reviews and, unless excused,
write two, with no further make-ups. Otherwise it's *short*. A work is *safe* for a student if they
may draw it, and that wouldn't lower the number of reviews that the round can end with.
- Nothing but a drop or an excuse makes a completable round short, or lowers the number of reviews
  that a round can end with, not counting make-ups that haven't been drawn.
- A plain `draw` and `assign` only give out safe works. That protects the class's total, and not any
  one student's share.
- A student who has handed in is only refused a draw if no work in the box is safe for them. A plain
  `draw` tells them to wait exactly when only a work that isn't in yet would be safe.
- If classmates hand in identical files, `draw` only gives a student that file a second time when no
  file that's new to them is safe. The teacher can still assign it.
- `assign` starts a new draw exactly when none of the reasons to refuse it, listed above, applies.
  Which reason it gives is only tested.
- Every make-up lowers the total shortfall by exactly one. It raises neither the reviews too few
  written nor the reviews too few received.
- A student may ask for a make-up if they've handed in, are still in the round, hold no copy, have
  under three reviews and have no plain draw left. They get one exactly when a work in the box would
  do, and are told to wait exactly when only a work that isn't in yet would. For one who still owes
  a review, that's a work with two draws. For a volunteer, it's one that's short of a draw that no
  classmate needs.
- Plain `draw` suggests `--extra` exactly when a make-up would be granted, and `make-ups` finds just
  those students.
- `open` refuses a roster as unworkable only if its round can't be completed, and opens no such
  round.
- `status` and `what-if NAME` say that the round is complete, can be completed or can't be, exactly
  when that's so. Here the printed verdict is proved too. Each "yes" or "no" that's worked out for
  the table of `what-if` is also right. A damaged review still counts toward "complete".

Whenever the saved round is read, it's checked against the first two rules under "What's proved". A
work or a review is checked against its checksum only when it's copied or shown, so `status` doesn't
notice a damaged one.

## What's only tested
- The search passes its check, and agrees with a maximum flow. Whole rounds with dropouts, excuses,
  make-ups and assigned draws are compared with a model, which tries every way to go on in classes
  of five, and uses a flow in those up to 20. That also checks that `draw` puts the least drawn work
  first.
- Reading the roster, and which spellings of a name match. A roster is workable if it has three
  students and no team of over half, which is tried for every split of up to 14.
- Commands that run at once act as if they took turns. After a kill, a power cut or a failing disk,
  running a command again finishes it. Network file systems haven't been tried.
- A command that can't get the lock in 30 seconds exits with 3, and changes no file.
- What a student is shown, refusals included, stays the same when their classmates swap parts. Ties
  between works are broken evenly, and a known extension is kept whatever its author is called.
- `draw` prints the same lines and writes the same copy, whether the work was drawn or assigned.
- When `draw` has no copy to give, it tells of a canceled one exactly if that's the student's latest
  and they're still in the round. The rest of the message and the exit code are the same either way.
- Noticing a student's name in their file, the refusal of a blank file, and the command that `draw`
  suggests.
- `--anyway` and `--replace` are only asked for when they're needed and would help, and each lets
  its own slip through.
- A damaged review hides no other, is counted, and is mended by handing it back again.
- Boxes that were saved before there were excuses open and carry on.
- Writing the copy and printing the feedback, the rest of the teacher's reports, and a class of
  1,000.
