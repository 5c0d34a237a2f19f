# Notes

## Rules that must always hold
1. Nobody draws their own work, a teammate's, or the same work twice.
2. No draw lowers the number of reviews that the round can end with, even if the teacher assigns it. So none makes a completable round impossible to complete.
3. After an interruption, running the very same command again finishes it. If I ask for a draw again, I get the same copy and use up no other, unless a drop or an excuse has ended that draw.
4. I'm only turned away from a draw that I'm due if there's no work that I could safely be given.
5. Only a make-up gives a student or a work a third review, and nothing gives a fourth. Every make-up lowers the round's total shortfall by exactly one, and raises neither side of it.
6. What the box has accepted is never lost or mixed up, even if two of us run it at once or the power fails. Its bytes are never replaced without `--replace`.
7. The box never tells me whose work I drew, who reviewed mine, or whether my copy was assigned.
8. Without `--anyway`, the box accepts no file in which it notices my name.
9. Excusing me changes no draw of my work, and loses no review.
10. Assigning adds that one draw and changes no other. A refused pairing or file changes nothing.

## Other rules
### The round
- A box holds one round. Opening it again with the same roster changes nothing, and says that it was already open, even if the first run was interrupted before it could answer. Its count of works includes those of dropped students.
- A roster that could never be completed is refused: one of under three students, or with a team of over half the class.
- In a roster, `#` starts a comment. Names match in any case, so two can't differ only by case.
- A round is complete when no draw is open, and everyone still in it has received at least two reviews and, unless excused, written at least two. A damaged review counts, but a draw that was canceled or taken back doesn't, here or in any limit. One student's third review doesn't offset another's shortfall.
- Commands that only read don't wait for the lock. Files and folders that swapbox makes are private to the login.

### Works and reviews
- Each student's hand-in is a work of its own, even on a team. A program of several files goes in as an archive. A review has to be UTF-8.
- A file is blank if it has only spaces and invisible characters, such as the zero character. For that it's read as UTF-16 if it begins with that byte-order mark, and otherwise as UTF-8. Bytes that are no character there count as visible.
- A file takes `--anyway` if its sender's name, or a part of it, is a word in it, even if the box already has those bytes. Initials, and numbers of under four digits, don't count as parts. A short name can turn up by chance, as in a compressed file.
- The name is looked for in UTF-8. It's also looked for in UTF-16 if the file begins with that mark, in either order, and in Latin-1 in any other file that isn't valid UTF-8.
- A word may begin after a written `\n`, `\r` or `\t`, even if its backslash is doubled, but not after `\N`, `\R` or `\T`. It may also begin or end wherever the letter on either side is Chinese, Japanese, Korean or Thai.
- Only different bytes take `--replace`. The same bytes under another extension just change the extension. Like any replacement of a work, that's refused once the student is part of a draw, even one that was canceled, taken back or never collected.
- Every other refusal comes before those that ask for `--anyway` or `--replace`, and neither option overrides one. If both are needed, the message names both.
- A review can be replaced at any time, unless its writer has been dropped. Then they can only hand back the very bytes that were accepted, which mends it. A damaged review keeps its heading and its number, but none of its text is shown.

### Draws
- A student has to hand in before drawing, even to volunteer.
- Plain draws and make-ups both prefer a file that the student hasn't had, then the works that have been drawn least, and pick among those at random. A student may get a file just like their own from another team, and the teacher may assign one that they've had.
- A copy keeps the work's extension, in lower case, if that's on the list in src/privacy.stet. Any other is left off, since it could name the author.
- A draw never overwrites a different file that has the copy's name. Whenever its copy can't be written, the draw stands.
- If a student's last copy was canceled or taken back, `draw` says so with their next one, even if they never collected it. Until then, each refusal ends with the news of a canceled copy, unless the student has been dropped too.
- `assign` takes two students who have handed in and are still in the round. The reviewer can't be excused or hold another copy, and neither the reviewer nor the work can have two draws already. If the reviewer's open draw is of that work, `assign` just prints its line, whoever chose it, even if it's a make-up or the reviewer is excused.

### Dropouts, excuses and make-ups
- A dropped student can only read feedback and mend a review. They can't be excused, and their work is never given out. Reviews that were already handed back still count, for both the reviewer and the author.
- An excused student can still hand in, read feedback, and replace or mend reviews. Each `excuse` takes back their open draw, even one that they volunteered for. Its review is refused, they never get that work again, and `status` goes on calling it taken back if they're later dropped.
- In a short round, draws protect the total and not any one student's share. So a draw may change who is left short, and a student may write or get fewer than two reviews, or even none. The teacher is shown the shortfall.
- `draw --extra` only starts a make-up where a plain `draw` is refused because the student has finished, is excused or has no work left to draw. That refusal mentions `--extra`, and `make-ups` lists the student, exactly when one would be granted if they asked next. If only a work that isn't in yet would do, `--extra` tells them to wait. A make-up counts as one of the two reviews of a student who still owes one.
