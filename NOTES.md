# Notes

## Rules that must always hold

### Who may see and do what
- **A visitor** can create an account, sign in and reset a password, and sees nothing else.
- **An apprentice** joins a class with its code, answers the current version of its open jobs in their own name, and sees only their own attempts. They don't see who else is in the class, or a job that hasn't been published.
- **An instructor** makes classes. She alone writes, publishes, closes and deletes their jobs, removes their apprentices, and sees their results. A class can't be handed to anyone else, even an admin, and if she leaves, her apprentices keep their own attempts. In another instructor's class, she has no more rights than an apprentice.
- **An admin** is an instructor who also gives out roles. Only an admin changes whether an account is disabled.

### Marking
- An answer passes exactly when it has every real step, no tempting one and no broken ordering.
- An answer breaks a requirement when it has the later step, and has the earlier one after it (reversed) or not at all (skipped).
- An answer that does a step before, or without, one that has to come first is always shown at least one requirement's reason.
- Circular requirements can't be saved, even in a draft. So every job has an order that passes.
- Nobody can change an attempt or its mark. It goes only when its job is deleted.

### Editing and publishing
- No step can be added or edited so that it has nothing to read.
- A paste loses nothing but each line's label or bullet, and the white space around its step. A procedure that's numbered in any of the ways that README.md lists reaches apprentices without its numbers, and a tempting step is read just as a real one is.
- Neither a typeset space for a plain one, nor a character that can't be seen, changes how many steps a paste gives, or which labels they lose.
- When a step is removed with no pair named, every two remaining steps that had to go in order still have to.
- Any change to a draft's words can be published. Once a version is published, only its wording can change, and a change to what passes makes a new version.
- Everyone starts a new version afresh. An apprentice's board has only steps that they chose at the current version, whether their last answer had passed, had failed or was unfinished, and even on a screen that's open.

### Secrets
- An apprentice sees a reason only after breaking it or passing. Picking a tempting step breaks that step's reason. A real step's own reason is broken by leaving it out while having every step, if any, that's required directly before it. Passing shows the reasons of that version alone.
- An apprentice is told how many steps an answer is missing. Apart from the instructor's own words, nothing that they're sent says which.
- The list that an apprentice chooses from doesn't give away the order, or which steps are tempting. Nor does the order of an answer's explanations.
- A search depends on no reason that the apprentice hasn't earned at the job's current version, even one that they earned at an earlier version. Such a reason isn't quoted or counted, and doesn't make its job match. Real and tempting steps are searched alike.
- Every quote is a reason of the job's current version, word for word, and matches what was typed. Searching saves and changes nothing.

## Other rules that a user would notice

### People and classes
- On the People screen, an instructor sees everyone's name and email address, and which accounts are disabled. She can invite an apprentice, or delete any apprentice's invitation that hasn't been accepted, even a disabled one, which frees its address.
- Changing a class's code stops the old one working, and those who have joined stay. An instructor can't join her own class.
- A removed apprentice loses the class's jobs, and is left out of its results. If they join again, their attempts are back.

### Writing a job
- A job needs one requirement to be published.
- A tempting step needs a reason. A real step's own reason, "Why it's needed", is optional, and a blank one removes it. It counts as wording, and a copied job keeps it.
- No two of a job's steps may read the same. Case, extra spaces, invisible characters and typeset quotes or hyphens don't tell them apart, but accents do. A new step's length, and whether it's a repeat, are judged without its label or bullet.
- A text has nothing to read if it has only white space and invisible characters. Those are the ones that Unicode says to ignore, such as a direction mark or a soft hyphen, and also control codes, the braille cell with no dots, and the marks left where an annotation or a picture was. Inside a step they're kept, and count toward its length.
- Lines in New steps wait until she adds, clears or discards them, whichever screen she goes to, and through a reload, a closed tab or a sign-out. The page shows them only in that browser, for that job and her account, and they go if nobody opens them for six months. Another tab on the same job offers to continue with them.
- Removing a step removes its requirements, and doesn't join up the steps on either side, since the reason has to be hers. The pairs that she's warned of are listed by the earlier step's position and then the later one's, ten at most, with a count of the rest. She may still remove it, unless those pairs have changed since she was asked.

### Publishing
- Edits to steps and reasons stay in the draft until they're published. A job's name and briefing change at once.
- If only wording has changed, the instructor chooses between correcting the current version, which keeps its results, and publishing a new one.
- A job's first version opens it, and a later one leaves it open or closed. Apprentices can read their attempts at a closed job.

### Answering
- Each apprentice has a shuffle of their own, which stays the same. It may happen to be a safe order.
- A pass stands, whatever they try afterward.
- An unfinished answer is kept on the apprentice's device until they sign out, through reloads, corrections, and the job's closing and reopening. One that was saved without its version counts as chosen at version 1.
- When a new version empties a board, the screen scrolls to a notice that the job has changed, which also says that the board was emptied until they choose a step. If the version comes while the screen is open, and has shown the board, their next press of Check my order is stopped once, in case they haven't noticed.
- After Check my order, here or in Preview, the page scrolls to the top of the verdict, whose heading is then wholly in view below the top bar.

### Explanations
- An answer is explained in the same way in Preview, to its apprentice and to the instructor.
- A skipped requirement marks its later step, says that something missing has to come before it, and shows its reason. On the board, that mark stays until a step that the answer lacked is put before it, whether or not that's the right one.
- Two steps of an answer that are the wrong way round are named once, with no reason, if no requirement is directly between them and a chain leads from one to the other through left-out steps alone.
- A real step's own reason is shown with the count of missing steps, without the step's name. A pass shows each with its step.
- Explanations are listed by the position in the answer of the step that they mark, and the count of missing steps comes last. At one step, the pairs come first, in the answer's order, and then the skipped requirements. Reasons that the answer doesn't order are sorted by their own text.
- An answer's faults are just its missing steps, its tempting steps, its reversed requirements and its pairs across left-out steps.

### Results
- Results are for one version at a time, and count every attempt, even those after a pass.
- The mistakes are just the requirements that were broken, the tempting steps that were picked and the real steps that were left out. They're ranked by how many attempts made them, and then by how many apprentices did. A requirement also shows how many attempts skipped it and how many reversed it.

### Searching
- Your jobs has a Search box, of up to 100 characters, whenever it has a job. An instructor has none, even if she has joined a class.
- A text matches if it contains what was typed, as one phrase, once both are read as two steps are when they're compared. A box with nothing to read lists every job.
- Jobs that match keep their order and their class, and a class with none is hidden. If none is left, the screen says "No jobs match", and that a reason is searched only once it's earned.
- A job's matching reasons are quoted alphabetically, ignoring case, with an accented letter beside its plain one. Reasons that read the same are quoted and counted once. Three are shown at most, with a count of the rest.
- While a search's reply is on its way, the jobs stay as they were, without their quotes. If the server can't be reached, the screen says so in place of the jobs, until it can or the box is cleared. Back from a job returns to the search, and a reload clears it.
