# swapbox

A shared folder for peer review. Students hand in their work whenever they finish, and each draws
two classmates' works to review. Before it grants a draw, swapbox checks by bipartite matching that
the remaining reviews can still be shared out, so the last student isn't left with her own work.

Build it with `stet release -o out/swapbox`, and put out/ on the classroom login's PATH.

## A round
The teacher writes a roster, with a line for each team and commas between teammates:

    export SWAPBOX=$PWD/week1     # the shared folder, which --box can name too
    printf 'Ann, Bob\nCy\nDee\n' > roster.txt
    swapbox open roster.txt

Students use their roster names:

    echo 'print(sorted([2, 1]))' > sort.py
    swapbox hand-in Ann sort.py
    swapbox hand-in Cy sort.py
    swapbox draw Ann              # writes copy-1.py in the current folder
    echo 'Short and clear.' > review.txt
    swapbox hand-back Ann 1 review.txt
    swapbox feedback Cy           # the reviews of Cy's work, without names

`draw` gives the same copy until its review is handed back, so it's always safe to run again. If no
work in the box can safely be given out yet, it says to ask later.

The teacher follows along:

    swapbox status                # who has done what, and whether the round can be completed
    swapbox reviews               # every review, with names
    swapbox what-if               # what each student's dropping out would cost
    swapbox what-if Dee           # the same for one student, in detail
    swapbox drop Dee

The exit code is 0 if it's done, 1 if it's refused, 2 for a wrong command line or trouble with a
file, and 3 for "try again later".

Names are taken on trust, and anyone at the login can run the teacher's commands or read the folder.
NOTES.md has more on that, and the smaller rules.

## What's proved
These are about the round's record. Reading the roster, looking up a name and printing are tested.
- Nobody draws their own work, a teammate's or the same work twice. Leaving out canceled draws,
  nobody draws more than two works, and no work is drawn more than twice.
- A student who has an open draw gets that one again, and nothing changes. A refused draw changes
  nothing either.
- No draw is ever removed or reassigned, a work can't change once it's drawn, and a draw whose
  review is back is never canceled or reopened.
- A copy is only written after the round has been saved.

## What's checked on every call
The matching search isn't proved. Each of its answers is checked to be valid and as large as
possible, and the program stops without saving if one isn't. It's proved that, given that check:
- A draw never makes a completable round impossible to complete.
- In a completable round, a student who has handed in is only refused a draw if no way of completing
  the round gives them another work that's in the box.

The saved round is checked against the first rule above whenever it's read, and each work and review
against its checksum.

## What's only tested
- The search passes its check, and agrees with a maximum flow.
- In a round that a dropout has left short, draws don't make it shorter. Whole rounds, with dropouts,
  are compared with a model that tries every way to go on.
- Commands that run at once act as if they took turns. After a kill, a power cut or a failing disk,
  running a command again finishes it. Network file systems haven't been tried.
- A student gets the right file and the right feedback, with no classmate's name added.
- The teacher's reports, and a class of 1,000.
