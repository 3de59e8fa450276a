# Notes

## Open questions
- **Should signing out erase the lines that are waiting in New steps?** The ticket says that they stay until she adds or clears them, and that they're hers alone. So they outlast a sign-out, and the page shows them only to her account. The cost is that they stay in that browser's storage, where someone who shares its profile could read them with the developer tools. `erase_unsent_at_sign_out: true`, in the config in site/src/app.stet, would erase them instead.

## Rules that must always hold

### Who may see and do what
- **A visitor** can create an account, sign in and reset a password, and sees nothing else.
- **An apprentice** joins a class with its code, answers its open jobs, and sees only their own attempts. They don't see who else is in the class, or a job that hasn't been published.
- **An instructor** makes classes. She alone writes, publishes, closes and deletes their jobs, removes their apprentices, and sees their results. In another instructor's class, she has no more rights than an apprentice.
- **An admin** is an instructor who also gives out roles. Only an admin changes whether an account is disabled.
- **A class stays with its instructor.** It can't be handed to anyone else. If she leaves, nobody takes it over or sees its results, not even an admin, and her apprentices keep their own attempts.

### Marking
- An answer passes exactly when it has every real step, no false one and no broken ordering.
- An answer breaks a requirement when it has the later step, and has the earlier one after it (reversed) or not at all (skipped). A requirement whose later step is absent isn't broken.
- An answer that does a step before, or without, one that has to come first is always shown at least one requirement's reason.
- Circular requirements can't be saved, even in a draft. So every job has an order that passes.
- An attempt is made only by an apprentice in the class, in their own name, on the current version of an open job.
- Nobody can change an attempt or its mark. It goes only when its job is deleted.
- Any change to a draft's words can be published.
- Once a version is published, only its wording can change. A change to what passes makes a new version, which everyone starts afresh, and earlier attempts keep their marks.
- An apprentice's board has only steps that they chose at the current version.

### Removing a step
- When a step is removed with no pair named, every two remaining steps that had to go in order still have to.

### Secrets
- An apprentice sees a reason only after breaking it or passing. Picking a false step breaks that step's reason. A real step's own reason is broken by leaving it out while having every step, if any, that's required directly before it. Passing shows the reasons of that version alone.
- An apprentice is told how many steps an answer is missing. Apart from the instructor's own words, nothing that they're sent says which.
- The list that an apprentice chooses from doesn't give away the order, or which steps are false. Nor does the order of an answer's explanations, which is the answer's own, and where that doesn't settle it, says nothing about the job's.
- A search depends on no reason that the apprentice hasn't earned at the job's current version. Such a reason isn't quoted or counted, and doesn't make its job match. Real and false steps are searched alike.

### Searching
- A search looks only in the reasons earned at the job's current version. One that was earned only at an earlier version isn't found until it's earned again.
- Every quote is a reason of that job's current version, word for word, and matches what was typed.
- Searching saves nothing, and changes no attempt, mark or result.

### Pasted steps
- No step can be added or edited so that it has nothing to read.
- Neither a typeset space for a plain one, nor a character that can't be seen, changes how many steps a paste gives, or which labels they lose.
- A procedure that's numbered in any of the ways that README.md lists reaches apprentices without its numbers.
- Nothing but a line's label or bullet, and the white space around the step, is ever lost from it.
- A new step's label is treated alike whether the step is real or tempting.

## Other rules that a user would notice
- Anyone can create an account, and starts as an apprentice with no class. On the People screen, an instructor sees everyone's name and email address, and which accounts are disabled. She can invite an apprentice, or delete any apprentice's invitation that hasn't been accepted, even a disabled one, which frees its address.
- A class's code is enough to join it, and its instructor doesn't admit anyone. Changing the code stops the old one working, and those who have joined stay. An instructor can't join her own class.
- A removed apprentice loses the class's jobs, and is left out of its results. If they join again, their attempts are back.
- A job stays in the class that it was made in, and a class can't be deleted while it has jobs.
- A job has up to 60 steps, counting the false ones, and up to 300 requirements. It needs one requirement to be published.
- No two of a job's steps may read the same. Case, extra spaces, invisible characters and typeset quotes or hyphens don't tell them apart.
- Lines in New steps stay until she adds, clears or discards them, whichever screen she goes to, and through a reload, a closed tab or a sign-out. They're kept in that browser, for that job and her account, and go if nobody opens them for six months. Another tab on the same job offers to continue with them.
- A text is blank if it has only white space and characters that can't be seen. Those are the ones that Unicode says to ignore, such as a direction mark or a soft hyphen, and also control codes, the braille cell with no dots, and the marks left where an annotation or a picture was. Inside a step they're kept, and count toward its 200 characters.
- A job that already has a blank step keeps it, even when it's published or copied, until it's reworded or removed. Its reason can't be edited without giving it words.
- A false step needs a reason. A real step may have one, "Why it's needed", of up to 500 characters, and a blank one removes it. It counts as wording, and a copied job keeps it.
- The limit of 200 characters and the check for repeats apply to a new step, real or tempting, once its label or bullet has gone.
- Removing a step removes its requirements, and doesn't join up the steps on either side, since the reason has to be hers.
- Before she confirms, she's told each pair that could then pass either way round: a step that's required directly before it and one directly after it, with no chain of requirements left between them. They're listed by the earlier step's place and then the later one's, ten at most, with a count of the rest. She may still remove it.
- If those pairs have changed since she was asked, as from another tab, the step stays and she has to ask again.
- Edits to steps and reasons stay in the draft until they're published. A job's name and briefing change at once.
- If only wording has changed, the instructor chooses between correcting the current version, which keeps its results, and publishing a new one.
- A job's first version opens it. A later one leaves it open or closed, as it was. A closed job takes no answers, and apprentices can still read their attempts.
- An answer has at least one step, and no step twice. An apprentice has 200 attempts at each version, and a pass stands whatever they try afterward.
- A skipped requirement marks its later step, says that something missing has to come before it, and shows its reason. On the board, that mark stays until a step that the answer lacked is put before it, whether or not that's the right one.
- Two steps of an answer that are the wrong way round are named once, with no reason, if no requirement is directly between them and a chain leads from one to the other through left-out steps alone.
- A real step's own reason is shown with the count of missing steps, without the step's name. A pass shows each with its step.
- Explanations of every kind are listed by the place of the step that they mark, and the count of missing steps comes last. At one step, the pairs come first, in the answer's order, and then the skipped requirements. Reasons that the answer doesn't order are sorted by their own text.
- An answer's faults are its missing steps, its false steps, its reversed requirements and its pairs across left-out steps. Skipped requirements and steps' own reasons add none.
- After Check my order, the page scrolls to the top of the verdict, whose heading is then wholly in view below the top bar. So does Preview.
- An answer is explained in the same way in the preview, to its apprentice and to the instructor, however long ago it was saved.
- Each apprentice has a shuffle of their own, which stays the same. It may happen to be a safe order.
- An unfinished answer is kept on the apprentice's device until they sign out, through reloads, corrections, and the job's closing and reopening. One that was saved without its version counts as chosen at version 1.
- A new version empties the board, whether its answer had passed, had failed or was unfinished, and even on a screen that's open. The screen then scrolls to a notice that the job has changed, which says that the board was emptied until they choose a step.
- If a version is published while an apprentice's screen is open, their next press of Check my order is stopped once, in case they haven't noticed.
- Results are for one version at a time, and count every attempt, even those after a pass. Mistakes are ranked by how many attempts made them, and then by how many apprentices did, each counted once.
- A requirement's count takes in the attempts that skipped it and those that reversed it, and shows how many did each. Pairs across left-out steps, and steps' own reasons, add nothing to the results.
- Your jobs has a Search box, of up to 100 characters, whenever it has a job. An instructor has none, even if she has joined a class.
- A search looks in each listed job's name and briefing, its current version's steps, and the reasons that any of the apprentice's attempts at that version earned. A closed job's steps are searched too, though its screen doesn't list them.
- A text matches if it contains what was typed, as one phrase, once both are read as two steps are when they're compared. So accents count, and a box with only spaces or invisible characters is blank.
- Jobs that match keep their order and their class, and a class with none is hidden. If none is left, the screen says "No jobs match", and that a reason is searched only once it's earned.
- While a search's reply is on its way, the jobs stay as they were, without their quotes. If the server can't be reached, the screen says so in place of the jobs, until it can or the box is cleared. Back from a job returns to the search, and a reload clears it.
- A job's matching reasons are quoted alphabetically, ignoring case, with an accented letter beside its plain one. Reasons that read the same are quoted and counted once. Three are shown at most, with a count of the rest.
