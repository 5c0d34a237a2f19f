# Notes

## Open questions
- **Who may act as whom?** Everyone shares one login, so the system can't tell students from each other or from the teacher. We take the name that's typed on trust, and anyone at that login can run the teacher's commands or read the box's files. Anonymity only holds for those who keep to the students' commands. If that isn't enough, the box has to move behind a second login.
- **When is a round complete?** The spec asks for two reviews by each student. We also ask for two reviews of each work, and never give a work more.
- **What if a dropout makes that impossible?** Draws go on, but only those that don't lower the number of reviews that can still be shared out. Nobody is asked for a third review to fill the gap, so a work may end up with fewer than two, or even none. The teacher is shown the shortfall.

## Rules that must always hold
1. Nobody draws their own work, a teammate's, or the same work twice.
2. A draw never makes a completable round impossible to complete.
3. If I ask again after an interruption, I get the same assignment, and it doesn't use up another.
4. I'm only turned away from a draw that I'm due if there's no work that I could safely be given.
5. Nobody is asked for more than two reviews, and no work gets more than two.
6. What the box has accepted is never lost or mixed up, even if two of us run it at once or the power fails.
7. The box never tells me whose work I drew, or who reviewed mine.
