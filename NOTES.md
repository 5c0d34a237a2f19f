# Notes

## Open questions
None.

## Rules that must always hold
1. Nobody draws their own work, a teammate's, or the same work twice.
2. A draw never makes a completable round impossible to complete, even if the teacher assigns it.
3. If I ask again after an interruption, I get the same assignment, and it doesn't use up another.
4. I'm only turned away from a draw that I'm due if there's no work that I could safely be given.
5. Without `--extra`, no draw gives a student or a work a third review. Nothing gives a fourth.
6. What the box has accepted is never lost or mixed up, even if two of us run it at once or the power fails.
7. The box never tells me whose work I drew, or who reviewed mine.
8. Without `--anyway`, the box accepts no file in which it notices my name.
9. Without `--replace`, the bytes of a work or a review that the box has accepted are never replaced, even if two of us run it at once.
10. After an interruption, running the very same command again finishes it.
11. Every make-up lowers the round's total shortfall by exactly one, and raises neither side of it.
12. Excusing me changes no draw of my work, and loses no review.
13. Assigning adds that one draw and changes no other. A refused pairing or file changes nothing.
14. What `draw` shows me for an assigned copy is just what it would show if I'd drawn that work myself.
15. Assigning never lowers the number of reviews that the round can end with.

## Other rules
- A round is complete when no draw is open, and everyone still in it has received at least two reviews and, unless excused, written at least two. Canceled and taken-back draws aren't counted, here or in rule 5.
- The outlook counts the make-ups that have been drawn, and never counts on future ones. A third review doesn't offset somebody else's shortfall.
- A box holds one round, and its roster can't change. Opening it again with the same roster changes nothing and says that it was already open, even if the first run was interrupted before it could answer. Its count of works includes those of dropped students.
- A roster that could never be completed is refused: one of under three students, or with a team of over half the class.
- In a roster, `#` starts a comment. Names match in any case, so two can't differ only by case.
- Each student's hand-in is a work of its own, even on a team, and is one file. A program of several files goes in as an archive. A work or a review that has only spaces and invisible characters, such as the zero character, is refused. For that it's read as UTF-16 if it begins with that byte-order mark, and otherwise as UTF-8. Bytes that are no character there count as visible.
- A student has to hand in before drawing, even to volunteer. They can replace their work until it has been drawn or they have drawn, even if that draw was canceled or taken back.
- `draw`, with or without `--extra`, prefers a file that the student hasn't had, then the works that have been drawn least, and picks among those at random. So if teammates hand in the same file, a reviewer only gets it twice when no other work in the box is safe for them, or the teacher assigns it.
- An assigned draw is an ordinary one even before it's collected. Neither student can replace their work from then on, and if it's canceled or taken back, the reviewer's next draw says so of a copy that they may never have seen.
- If the reviewer's open draw is of that work, `assign` prints its line whoever chose it, even if it's a make-up or the reviewer is excused. Once its review is back, the same command is refused.
- A copy keeps the work's bytes, and its extension in lower case if that's on the list in src/privacy.stet. Any other extension is left off, since it could name the author.
- A work or a review takes `--anyway` if its sender's own name, or a part of it, is a word in it, even if the box already has those bytes. Initials, and numbers of under four digits, don't count as parts. A short name can turn up by chance, as in a compressed file.
- A word may begin after `\n`, `\r` or `\t` even if its backslash is doubled, but not after `\N`, `\R` or `\T`. A name that begins with a Chinese, Japanese, Korean or Thai letter may come straight after any other letter, and likewise for one that ends with one.
- A draw never overwrites a different file that has the copy's name. The draw stands, and the student is asked to move the file.
- A review is UTF-8 text. It can be replaced at any time, unless its writer has been dropped. Then they can only hand back the very bytes that were accepted for that copy, which mends the review and changes nothing else.
- Only different bytes take `--replace`. The same bytes under another extension just change the extension, and like any replacement that's refused once the student is part of a draw.
- Every other refusal comes before those that ask for `--anyway` or `--replace`, and neither option overrides one. If both are needed, the message names both.
- A review whose file is missing, unreadable or altered keeps its heading and its number, but none of its text is shown. It still counts as handed back.
- Dropping a student can't be undone, and leaves them only `feedback` and mending a review. It cancels the open draws by them and of their work. That and excusing are the only exceptions to rule 3. Whoever held their work is told by `draw` that its author dropped out, which may give that author away. If there's no copy to give them, each refusal ends with that news, until they have a later copy or are dropped themselves.
- Reviews that were handed back before a dropout still count, for both the reviewer and the author.
- Excusing a student can't be undone. The round stops counting on their reviews, but their work is still due two, and they can still hand in, read feedback, and replace or mend reviews that are back. A dropped student can't be excused.
- Each `excuse` takes back the student's open draw, even one that they volunteered for. Its review is refused, and they never get that work again. The next draw that they're granted says that it was taken back, and `status` goes on saying so even if they're later dropped.
- If dropping or excusing a student leaves the round short, draws go on, but only those that don't lower the number of reviews that can still be shared out. That protects the total, so an assigned draw may still change who is left short. Unless make-ups fill the gap, a student may write or get fewer than two, or even none. The teacher is shown the shortfall.
- Only `draw --extra` starts a make-up, and only where a plain `draw` is refused because the student has finished, is excused or has no work left to draw. That refusal mentions `--extra` exactly when it would be granted.
- A make-up for a student who still owes a review is of a work that has two draws, and counts as one of their own two.
- A student who has finished or is excused is a volunteer. They get a work that has under two draws, and only if that lowers the total of reviews too few received without raising the total too few written. If only a work that isn't in yet would do, they're told to wait. A dropped student's work is never given out.
- `make-ups` lists each student who would be granted a new one if they asked next, so one student's make-up may use up another's.
- Names are taken on trust, since everyone shares one login. Anyone at it can act as a classmate, run the teacher's commands or read the box's files, so anonymity only holds for those who keep to their own commands.
- A student may sometimes work out an author, since whether a draw is granted, or `--extra` is suggested, depends on who has handed in and who has drawn what. Someone who knows that only one classmate has finished, or who is told to wait until a certain one does, can tell. In a class of three, everyone knows.
- A command waits up to 30 seconds for the box's lock, and then says to try again. Commands that only read don't wait.
- Files and folders that swapbox makes are private to the login.
