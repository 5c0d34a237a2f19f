# Reviews

## 2027-01-07, of commit 737de3c
I found five bugs, all in the handling of text. I found none in who may draw what, in `assign`'s
rules, or in saving.

### What I tried
All on the built program. These turned up nothing:
- About 2,500 random rounds of 3 to 8 students, with teams, drops, excuses, make-ups and `assign`,
  against a model of my own. The grants, exit codes, copies, feedback and shortfalls all agreed.
- Forty students at once, with `assign` among them, and with random kills. The round was completed.
- Links to the box, a work and the current folder; odd paths; drawing inside the box; piping the
  program into itself; a round.json that's cut short; a lost lock file; a full output.
- A 200 MB work (about a second), and classes of 1,000 in seven layouts (2.5 s at worst).

I also tried names, rosters and files in several encodings and scripts, and the gaps that README.md
and NOTES.md name. Network file systems and real power cuts weren't tried.

### Bugs, worst first
**1. A signed program that isn't in UTF-8 is given out with its author's name in it.** Some Windows
tools save text as UTF-16. With the roster `Ann Lee` / `Bob` / `Cy`:

    printf '# by Ann Lee\r\nWrite-Host 1\r\n' | iconv -t UTF-16 > sort.ps1
    swapbox hand-in 'Ann Lee' sort.ps1

- Right: it's refused without `--anyway`, as the same text in UTF-8 is. README.md and NOTES.md ask
  that of a file with the name as a word in it, and only warn of compressed files.
- Seen: "Your work is handed in.", exit 0. Bob handed in and drew, and his copy-1.ps1 began
  `# by Ann Lee`. By then Ann couldn't replace it. `# by José` in Latin-1, from `José`, is accepted
  too.

**2. A name is also missed in some UTF-8 files.** Each should be refused without `--anyway`, by the
same rule, since a reader sees the name as a word. Each was accepted with exit 0.

| Student | In the file | Where the name is |
|-|-|-|
| `Ann` | `{"cells": [{"cell_type": "code", "source": ["# Author:\tAnn\n"]}]}` | after a tab, as a notebook saves it |
| `Cy` | `print("Sorter\nCy")` | after `\n` in a string |
| `李明` | `# 作者是李明` ("the author is Li Ming") | in a script without spaces. `# 作者：李明` is refused |

**3. A blank file in UTF-16 counts as a work.** With the roster `Ann` / `Bob` / `Cy`:

    printf '\r\n' | iconv -t UTF-16 > sort.ps1
    swapbox hand-in Ann sort.ps1

- Right: "that file is empty", exit 1. NOTES.md refuses a work or a review that has only spaces and
  invisible characters.
- Seen: it's accepted. Bob drew it, and Ann's real work was then refused, even with `--replace`. A
  review of eight zero bytes is accepted too, and `feedback` shows it as eight `�`.

**4. A Turkish name doesn't match in every case.** The roster has `Işık`, whose capitals are `IŞIK`.
- Right: `hand-in IŞIK FILE` finds her, as NOTES.md says that names match in any case. A file that
  has `# by IŞIK` takes `--anyway`.
- Seen: "IŞIK isn't on the roster", exit 1. Under `Işık`, the signed file is accepted with exit 0.

**5. A student is told of a dropout when nobody has dropped out.** The roster is `Ann, Bob` / `Cy` /
`Dee` / `Eve`, and all have handed in. Run `excuse Bob`. Then `assign` Dee Cy, Eve Cy, Cy Dee,
Eve Dee and Ann Eve, handing each review back. Then run `draw Ann`.
- Right: a refusal that gives a true reason, or none.
- Seen: "after a dropout, no work is left that you may review. Tell your teacher. …" The refusal
  itself, and its mention of `--extra`, are right.

### For the owner to decide
I saw each of these. Most are named in NOTES.md or README.md, and may be just what you want.
- **`assign` can cost classmates reviews, with no warning.** In bug 5, `assign Eve Dee` took the
  shortfall from two reviews to four, and printed only its usual line. One excuse is enough to make
  a round short. Should it warn, or refuse? This is NOTES.md's second open question.
- **`assign` freezes both works before the copy is collected.** The reviewer's `hand-in --replace`
  is refused with "you've drawn a classmate's work", though they've never run `draw` for it.
- **The name check is of little use for archives,** which is how a program of several files goes in.
  A .tgz with the folder `AnnLee` and the file ann.py was accepted from `Ann Lee`. Yet `Al Li` was
  refused for 10 of 10 files of 20 KB of random bytes, which teaches him always to add `--anyway`.
  `class AnnLee`, and `Jose` from `José`, aren't noticed either.
- **A damaged work is still drawn or assigned.** The draw is saved, and the reviewer gets exit 2 and
  a file's checksum each time they ask. `status` just shows `under way`. If the author no longer has
  the very bytes, the reviewer is stuck until somebody is dropped or excused.
- **A roster that's pasted from elsewhere can open with the wrong students,** and can't be changed.
  With a no-break space in `Ann Lee`, she "isn't on the roster" when it's typed, though `status`
  seems to show her. A line with only a zero-width space becomes a student, `"Lee, Ann"` becomes
  two, and `小明，小红` becomes one.
- **A student can get the same file twice, or a file that's the same as their own.** With
  `Ann, Bob` / `Cy` / `Dee`, and one file from Ann and Bob, Cy reviews it twice.
- **Dropouts can leave a student with no review at all.** In that class, dropping Cy and Dee left
  Ann with none, and with nothing to draw, even with `--extra`.
- **Anonymity and the teacher's commands rest on trust.** Anyone can run `status` or `drop`, or act
  as a classmate. A student who waits until one classmate hands in knows whose work they drew, and
  so may one whose copy is canceled by a dropout.
- **Huge teams are slow.** With 2,000 students and a team of half the class, `draw` took up to 15 s,
  so a few at once could outlast the 30 s wait for the lock. With small teams it took under 1 s.

## 2027-01-07, a second review, of commit 5b2e440
The code is the same as above, so those bugs and gaps stand, and aren't repeated. I looked where that
review didn't, and found four small bugs. None loses data or gives out a wrong draw.

### What I tried
All on the built program. These turned up nothing:
- A kill, and five kinds of error, at each file operation of twelve commands, by `strace`: about
  6,400 runs. None reported a false success or left half a change, and running it again always
  finished it. Where the disk has no locks, `draw` stops with exit 2.
- The teacher's reports, in 600 random rounds of 3 to 12 students. The table of `what-if` agreed with
  `what-if NAME` and with a real `drop`, and `make-ups` with a real `draw --extra`. `status` and
  `reviews` agreed with what had been handed back.
- Slips on the command line, odd copy numbers and file names, closed streams, a folder or a pipe in
  the copy's place, and a box that's moved while a command waits for its lock.
- 400 students at once (6 s), 200 of them then excused, and 100 MB works and 50 MB reviews that are
  awkward to search or print (2.4 s at worst).

I also tried links inside the box, odd names for it, control characters in reviews, and boxes filled
by an earlier version. Real network file systems, and permissions for a login that isn't root,
weren't tried.

### Bugs, worst first
**1. A student whose copy is canceled isn't told by `draw`, unless it has another for them.** With the
roster `Ann` / `Bob` / `Cy` / `Dee`, where only Ann and Bob have handed in:

    swapbox draw Ann     # copy 1
    swapbox drop Bob
    swapbox draw Ann

- Right: she's told that copy 1 was canceled, and to ask later. NOTES.md says that whoever held the
  work "draws again and is told that its author dropped out". It's only for a copy that's taken back
  that it puts that off until a draw is granted.
- Seen: only "there's nothing that you can draw yet. Ask again when more work has been handed in",
  exit 3. She still has copy-1.py, and may write its review before `hand-back` tells her. The other
  refusals don't mention the copy either, such as "you've handed back both of your reviews" to a
  volunteer whose copy was canceled.

**2. A work can't be handed in through a link that's in the box's folder, or that's named `copy-…`.**
The first is likely if students keep their own folders in the shared one. With `SWAPBOX=$PWD/class`,
an open round, and a readable usb/sort.py:

    ln -s ../usb class/ann;            swapbox hand-in Ann class/ann/sort.py
    ln -s usb/sort.py copy-of-sort.py; swapbox hand-in Ann copy-of-sort.py

- Right: both are accepted, as the same file is through a link with any other name or place.
- Seen: "access is denied", exit 2, after a line that tells the student to edit package.stet.
- Likewise, if the box's files/ is moved and a link is left in its place, `feedback` says that an
  intact review "is damaged, and has to be handed back again". Handing it back is then denied too.

**3. In a box from an early version, some works can't be handed in again or mended.** With the roster
`Ann` / `Bob` / `Cy`, open the round with a build of fe9058d, and hand in a.py for Ann and sort.R for
Bob. Then, with today's program:

    swapbox draw Ann
    swapbox hand-in Bob sort.R

- Right: "Your work is handed in.", as in a new box, since the bytes and the extension are the same.
  README.md says that older boxes carry on.
- Seen: "your work has already been drawn, so it can't be replaced", exit 1, even with `--replace`.
  So when the box's file of that work was lost, Bob couldn't mend it, and Ann's `draw` kept exiting
  with 2. The same went for `.PY` and `.cbl`, but not for `.py`.

**4. The command that `draw` suggests misses a box whose name isn't UTF-8.** Run a round with
`--box $'\xe9t\xe9'`, which is "été" in Latin-1, up to `draw Ann`.
- Right: the suggested command hands back that copy, as it did for 22 other odd names.
- Seen: it has the bytes `f4 8f bb a9` for each `e9`, and fails with "no round has been opened in
  this box", exit 2.

### For the owner to decide
I saw each of these. They may be just what you want.
- **Opening next week's round in last week's folder looks like success.** With the same roster, `open`
  prints "The round is open, for 3 students in 3 teams.", just as for a new one. `feedback` then
  shows last week's reviews, and new work is refused as "already been drawn". But from a student who
  missed last week, it's accepted into the old round. Should `open` say that the round isn't new?
- **A teammate's name isn't looked for.** With `Ann, Bob`, a file that says `# by Ann` is accepted
  from Bob without `--anyway`, and Cy's copy shows it. Teams are likely to share such a file.
- **Two likely slips count as reviews, with no warning.** One is handing back the untouched copy,
  so that its author gets their own program as feedback. The other is handing back the first
  review's file for the second copy, so that an author gets a review of somebody else's program.
- **Some ordinary reviews are shown with `�` in them.** That happens to the direction marks in Hebrew
  or Arabic text, and to line breaks that are U+2028 or a lone CR, whose lines then run together.
  The writer isn't warned.
- **A review's number can change.** "Review 1 of your work" becomes "Review 2" when the review of an
  earlier copy comes back, so a student who reads only the last one misses the new one.
- **A `#` in a roster can drop a student silently.** `Ann #1, Bob #2` is read as `Ann` alone, and the
  roster can't be changed. Only the count that `open` prints shows it.
