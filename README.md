# swapbox

swapbox runs peer review for a class, through a shared folder called the box. Students hand in their
work whenever they finish, and each draws anonymous copies of two classmates' works to review.
Before it grants a draw, swapbox checks by bipartite matching that the remaining reviews can still
be shared out, so the last student isn't left with her own work.

Build it with `stet release -o out/swapbox`, and put out/ on the classroom login's PATH.

## Running a round
This example plays a whole round for a class of four. You can run it as it is, in an empty folder.

```sh
# The teacher names a new box, and opens the round. Each line of the roster is a team.
export SWAPBOX="$PWD/week1"
printf 'Ann, Bob\nCy\nDee\n' > roster.txt
swapbox open roster.txt

# Each student hands in one file, under their name on the roster.
echo 'print(sorted([2, 1]))' > sort.py
for name in Ann Bob Cy Dee; do swapbox hand-in $name sort.py; done

# Ann draws a work, which arrives as copy-1.py, and hands back her review of copy 1.
swapbox draw Ann
echo 'Short and clear.' > review.txt
swapbox hand-back Ann 1 review.txt

# The other seven reviews go the same way. Each draw prints the number of its copy.
copy=2
for name in Ann Bob Bob Cy Cy Dee Dee; do
  swapbox draw $name
  swapbox hand-back $name $copy review.txt
  copy=$((copy + 1))
done

# Cy reads the reviews of his work, without names. The teacher reads them all, with names.
swapbox feedback Cy
swapbox reviews

# The teacher can see at any time who has done what. By now, the round is complete.
swapbox status
```

In a real class, students draw as soon as they've handed in, and are told to ask later if no work
can be given out yet. `draw` gives the same copy until its review is handed back, so it does no harm
to run it again. Each round needs a new box, which `--box` can name in place of SWAPBOX.

The exit code is 0 if a command is done, 1 if it's refused, 2 for a wrong command line or trouble
with a file, and 3 for "try again later".

## Rarer cases
**A student sends the wrong file.** `hand-in` and `hand-back` refuse a blank file. They refuse one
that has the student's name in it unless they're given `--anyway`, and one that would replace a
different work or review unless they're given `--replace`. A work can't be replaced once it has been
drawn, or its author has drawn.

**A student leaves or stalls.** `what-if` shows what each student's dropping out would cost, and
`what-if Dee` gives the details for one. `drop Dee` takes her out of the round, and cancels the open
draws by her and of her work. `excuse Bob` stops counting on Bob's reviews and takes back his open
draw, but keeps his work in. A drop or an excuse is for good, and can leave the round short.

**The round is short.** A student who has nothing left to draw can ask for a make-up, with
`draw --extra NAME`, and `make-ups` shows the teacher who could. One who still owes a review gets a
work that has two draws already. One who has finished or is excused is a volunteer, and gets a
*spare* work, which is due a review that no classmate needs to write.

**The teacher wants to choose.** `assign Cy Ann` starts Cy's review of Ann's work, and Cy collects
the copy with `draw`. It's refused, with the reason, if Cy may not draw that work now, or if that
would cost the round a review.

**A review is damaged.** If its file is missing, unreadable or altered, `feedback` and `reviews`
mark it, print the others, and exit with 2. Handing back the original file again mends it.

NOTES.md has the smaller rules.

## Known limits
- Names are taken on trust. Anyone at the login can act as a classmate, run the teacher's commands
  or read the box.
- A student can sometimes work out an author, from when a draw or a make-up is offered, or from who
  dropped out when their copy was canceled. In a class of three, everyone knows.
- Students should still check their files for names. The search misses teammates' names, and a name
  that's compressed (.zip, .docx), escaped (`Jos\u00e9`) or in an encoding such as Shift JIS.
- Turkish capitals don't match, so `IŞIK` isn't taken for `Işık`, in a command or in a file.
- A file can't be sent through a link in the box that leads out of it, or a link that's named
  `copy-…`. The box's own files/ can't be moved and replaced by a link either.
- In a box from a very early version, a work whose extension is in capitals or isn't a known one,
  such as `.R`, can't be handed in again to mend it once it has been drawn.
- The command that `draw` suggests misses a box whose name isn't UTF-8.
- A pasted roster can open with the wrong students, and can't be changed, so check it with `status`.
  `"Lee, Ann"` is two students, `小明，小红` is one, and `Ann #1, Bob #2` is just Ann. A no-break space
  in a name doesn't match a typed space, and a line with a zero-width space is a student.
- The untouched copy passes for a review, and so does the review of another copy.
- A damaged work is still drawn or assigned, and `status` doesn't notice. Its reviewer gets exit
  code 2 until its author hands in the same bytes again, or a drop or an excuse ends the draw.
- A review's number in `feedback` changes if the review of an earlier copy comes back after it.
- A review's direction marks, as in Hebrew or Arabic, are shown as `�`. So is a line break that's
  U+2028 or a lone CR.
- Huge teams make draws slow. With 2,000 students and half of them on one team, a draw can take
  several seconds, so a few at once could outlast the 30 seconds that each waits for the lock.

## How far it's checked
The proofs are about the round's record, which says who has handed in, drawn and reviewed what, and
about what the commands save. They take the disk on trust. They leave out the command line, the exit
codes, nearly all of the printed words, and refusals over a file, a missing option or the lock.

### What's proved
- Nobody draws their own work or a teammate's, or draws from the same classmate twice.
- No student or work has over three draws that still count, or gains a third without `--extra`.
- A student who has an open draw gets that one again. Neither that nor a refusal by the round's
  rules changes the record.
- A hand-in, a hand-back, a drop, an excuse or an `assign` changes only the work, the student and
  the draws that it's about, and only succeeds once it's saved.
- No command removes a draw, changes the roster, or undoes a drop or an excuse. Without `--replace`,
  none puts different bytes in place of a work or a review.
- Without `--anyway`, no file is saved in which the search finds the sender's name.
- A copy is only written after its draw is saved. It has the drawn work's checksum, and its name is
  just its number and perhaps an extension from a fixed list.
- `feedback` opens no review but those of the named student's work.
- The record gives a student the same answers whoever wrote the works that they drew, and whoever
  drew theirs. The exception is whether they can have a new draw or a make-up, and of which work.
  Timing, and what's in the files, aren't covered. Assigning the work that a plain draw would have
  picked leaves the same record as drawing it.

### What rests on the check of the matching
The matching search isn't proved. On every call, its answer is checked to be valid and as large as
possible, and the program stops without saving if it isn't. Given that check, these rules are
proved. They suppose that everyone still in the round will hand in and, unless excused, write their
reviews. A draw is *safe* if it's allowed, and doesn't lower the number of reviews that the round
can end with, leaving out future make-ups.
- Only a drop or an excuse can lower that number, or make a completable round impossible to
  complete.
- A plain `draw` and `assign` only start safe draws. A student who has handed in is only refused a
  draw if no work in the box is safe for them, and a plain `draw` only gives them the same file
  twice if none of those that are new to them is safe.
- A make-up is granted exactly when the student may ask for one and a work in the box would do. It
  lowers the round's shortfall by exactly one.
- `open` opens no round that can't be completed. `status` and `what-if NAME` say that a round is
  complete, can be completed or can't be, exactly when that's so.

### What's only tested
- The search passes its check, and whole rounds agree with a slow model of the rules. The least
  drawn work comes first, and ties are broken evenly.
- What's saved goes in the right file and is read back the same, and older boxes carry on.
- Commands that run at once act as if they took turns. After a kill, a power cut or a failing disk,
  running a command again finishes it. Network file systems haven't been tried.
- What a student is shown stays the same when their classmates swap parts.
- Tests alone cover reading the roster, noticing names and blank files, mending damaged reviews, the
  other messages and reports, the exit codes, and a class of 1,000.
