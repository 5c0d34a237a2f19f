# Reviews

## 2027-01-07, of commit 737de3c
I found five bugs, all in the handling of text. I found none in who may draw what, in `assign`'s
rules, or in saving.

### What I tried
All on the built program. These turned up nothing:
- About 2,500 random rounds of 3 to 8 students, with teams, drops, excuses, make-ups and `assign`,
  against a model of my own. The grants, exit codes, copies, feedback and shortfalls all agreed.
- Forty students at once, with `assign` among them, and with random kills. The round was completed.
- Links to the box, a work and the current folder; odd paths; drawing inside the box; piping the
  program into itself; a round.json that's cut short; a lost lock file; a full output.
- A 200 MB work (about a second), and classes of 1,000 in seven layouts (2.5 s at worst).

I also tried names, rosters and files in several encodings and scripts, and the gaps that README.md
and NOTES.md name. Network file systems and real power cuts weren't tried.

### Bugs, worst first
**1. A signed program that isn't in UTF-8 is given out with its author's name in it.** Some Windows
tools save text as UTF-16. With the roster `Ann Lee` / `Bob` / `Cy`:

    printf '# by Ann Lee\r\nWrite-Host 1\r\n' | iconv -t UTF-16 > sort.ps1
    swapbox hand-in 'Ann Lee' sort.ps1

- Right: it's refused without `--anyway`, as the same text in UTF-8 is. README.md and NOTES.md ask
  that of a file with the name as a word in it, and only warn of compressed files.
- Seen: "Your work is handed in.", exit 0. Bob handed in and drew, and his copy-1.ps1 began
  `# by Ann Lee`. By then Ann couldn't replace it. `# by José` in Latin-1, from `José`, is accepted
  too.

**2. A name is also missed in some UTF-8 files.** Each should be refused without `--anyway`, by the
same rule, since a reader sees the name as a word. Each was accepted with exit 0.

| Student | In the file | Where the name is |
|-|-|-|
| `Ann` | `{"cells": [{"cell_type": "code", "source": ["# Author:\tAnn\n"]}]}` | after a tab, as a notebook saves it |
| `Cy` | `print("Sorter\nCy")` | after `\n` in a string |
| `李明` | `# 作者是李明` ("the author is Li Ming") | in a script without spaces. `# 作者：李明` is refused |

**3. A blank file in UTF-16 counts as a work.** With the roster `Ann` / `Bob` / `Cy`:

    printf '\r\n' | iconv -t UTF-16 > sort.ps1
    swapbox hand-in Ann sort.ps1

- Right: "that file is empty", exit 1. NOTES.md refuses a work or a review that has only spaces and
  invisible characters.
- Seen: it's accepted. Bob drew it, and Ann's real work was then refused, even with `--replace`. A
  review of eight zero bytes is accepted too, and `feedback` shows it as eight `�`.

**4. A Turkish name doesn't match in every case.** The roster has `Işık`, whose capitals are `IŞIK`.
- Right: `hand-in IŞIK FILE` finds her, as NOTES.md says that names match in any case. A file that
  has `# by IŞIK` takes `--anyway`.
- Seen: "IŞIK isn't on the roster", exit 1. Under `Işık`, the signed file is accepted with exit 0.

**5. A student is told of a dropout when nobody has dropped out.** The roster is `Ann, Bob` / `Cy` /
`Dee` / `Eve`, and all have handed in. Run `excuse Bob`. Then `assign` Dee Cy, Eve Cy, Cy Dee,
Eve Dee and Ann Eve, handing each review back. Then run `draw Ann`.
- Right: a refusal that gives a true reason, or none.
- Seen: "after a dropout, no work is left that you may review. Tell your teacher. …" The refusal
  itself, and its mention of `--extra`, are right.

### For the owner to decide
I saw each of these. Most are named in NOTES.md or README.md, and may be just what you want.
- **`assign` can cost classmates reviews, with no warning.** In bug 5, `assign Eve Dee` took the
  shortfall from two reviews to four, and printed only its usual line. One excuse is enough to make
  a round short. Should it warn, or refuse? This is NOTES.md's second open question.
- **`assign` freezes both works before the copy is collected.** The reviewer's `hand-in --replace`
  is refused with "you've drawn a classmate's work", though they've never run `draw` for it.
- **The name check is of little use for archives,** which is how a program of several files goes in.
  A .tgz with the folder `AnnLee` and the file ann.py was accepted from `Ann Lee`. Yet `Al Li` was
  refused for 10 of 10 files of 20 KB of random bytes, which teaches him always to add `--anyway`.
  `class AnnLee`, and `Jose` from `José`, aren't noticed either.
- **A damaged work is still drawn or assigned.** The draw is saved, and the reviewer gets exit 2 and
  a file's checksum each time they ask. `status` just shows `under way`. If the author no longer has
  the very bytes, the reviewer is stuck until somebody is dropped or excused.
- **A roster that's pasted from elsewhere can open with the wrong students,** and can't be changed.
  With a no-break space in `Ann Lee`, she "isn't on the roster" when it's typed, though `status`
  seems to show her. A line with only a zero-width space becomes a student, `"Lee, Ann"` becomes
  two, and `小明，小红` becomes one.
- **A student can get the same file twice, or a file that's the same as their own.** With
  `Ann, Bob` / `Cy` / `Dee`, and one file from Ann and Bob, Cy reviews it twice.
- **Dropouts can leave a student with no review at all.** In that class, dropping Cy and Dee left
  Ann with none, and with nothing to draw, even with `--extra`.
- **Anonymity and the teacher's commands rest on trust.** Anyone can run `status` or `drop`, or act
  as a classmate. A student who waits until one classmate hands in knows whose work they drew, and
  so may one whose copy is canceled by a dropout.
- **Huge teams are slow.** With 2,000 students and a team of half the class, `draw` took up to 15 s,
  so a few at once could outlast the 30 s wait for the lock. With small teams it took under 1 s.
