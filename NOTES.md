# Notes

## Open questions
- **Does skipping a step break the orderings that it's in?** We say no. An ordering is broken only when an answer has both of its steps, the wrong way round. A missing step fails the answer, and the apprentice is told how many are missing, but not which or why. The brief lists the two faults separately, and this reading gives less away.
- **May an instructor change a job that people have answered?** We say yes, by publishing a new version. Earlier attempts keep their marks, and everyone starts the new version afresh.
- **Who sees a class when its instructor leaves?** Nobody, not even an admin. Her apprentices keep their own attempts. There's no way yet to hand a class to someone else.

## Rules that must always hold

### Who may see and do what
- **A visitor** can create an account, sign in and reset a password, and sees nothing else.
- **An apprentice** joins a class with its code, answers its open jobs, and sees only their own attempts. They don't see who else is in the class, or a job that hasn't been published.
- **An instructor** makes classes. She alone writes, publishes, closes and deletes their jobs, removes their apprentices, and sees their results. She sees nothing of another instructor's class.
- **An admin** is an instructor who also gives out roles.

### Marking
- An answer passes exactly when it has every real step, no false one and no broken ordering.
- Circular requirements can't be saved, even in a draft. So every job has an order that passes.
- An attempt is made only by an apprentice in the class, in their own name, on the current version of an open job.
- Nobody can change an attempt or its mark. It goes only when its job is deleted.
- Once a version is published, only its wording can change.

### Secrets
- An apprentice sees a reason only after breaking it or passing. Picking a false step breaks that step's reason. Passing shows the reasons of that version alone.
- The list that an apprentice chooses from doesn't give away the order, or which steps are false.
