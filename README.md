# Any Safe Order

Apprentice elevator mechanics put a job's shuffled steps in sequence, and every order that respects the instructor's reasons passes.

- **An instructor** enters a job's steps, says which must come before which and why, and adds tempting steps that don't belong. Editing a step also lets her say why it's needed, which is the only way to explain leaving out a job's last steps. She can preview it and see which orders it accepts before she publishes it. Then she sees which requirements her class skips or reverses most often, and each apprentice's attempts.
- **An apprentice** joins a class with its code, picks steps and drags them into order. A wrong answer shows the reasons that it broke, and a pass shows them all. A step that was left out is explained but never named, so a reason that names it gives it away. The Search box on Your jobs looks in their jobs' names, briefings and steps, and quotes the matching reasons that they've earned at each job's current version.

NOTES.md has the rules, and any open questions about the brief.

## Starting it

    ADMIN_EMAIL=you@example.com ADMIN_PASSWORD=a-long-password stet run --watch

Open http://127.0.0.1:8081, sign in as that admin, make a class and choose "Start from a sample job". To be an apprentice too, create an account in a private window. The code that would be mailed is printed. On the People screen, only admins make instructors and disable or enable accounts. They can demote or disable each other.

    stet test       # checks the code and runs its tests, which need Node 22.15 or later and Chromium
    stet prove      # proves the claims
    stet accept     # records the stored types, after they change

## Spare accounts
**An apprentice with a spare account can read your reasons,** since a class's code is enough to join it. Any order and its reverse break every requirement between them, so two attempts on the spare can show every requirement's reason, and its owner can then pass first time. The spare shows in your class's list. You can remove it there, and change the code once everyone has joined.

## Pasting a procedure
Each line in New steps becomes a step, without the label that would give the order away. A line with nothing to read is skipped. A label is a number ("7", "4.1", "Step 7" or "Step 4.1") or one letter from A to Z, in either case. It's dropped, with its punctuation:
- when it's in round brackets, or ends in ".", ")" or ":", and white space follows;
- when a tab or " - " follows it;
- when it's like "4.1" with only a space after it, but only if two or more steps are added together and all begin that way. Otherwise it may be a measurement, as in "2.5 mm".

A bullet ("-", "*" or "•") is dropped when a space or a tab follows it. Wherever these rules have a space, a no-break, thin or other typeset space counts too, and spaces inside a step stay as typed. Characters that can't be seen, such as a zero-width space, make no difference to what's a label or a bullet, and go with it.

**A line loses one label or bullet at most, and is never dropped whole. Anything else is kept as typed,** and apprentices will see it. That includes "ii.", "1a.", "[1]", "1 –" with a long dash, "1 Open" or "Step 1 Open" with only a space, and the "a)" of "1. a) Open". So read the list before you publish.

A new tempting step loses its label or bullet just as a real step that's added alone does. Reasons, edits and steps that are already saved stay as typed.

## What's proved
The proofs stop at the server's reply, so what the page sends and draws is only tested. They take Stet's store and sign-in on trust. Apart from answering, they don't rule out a call that ends in a panic.

- **Marking.** An answer passes exactly when it has every real step, no false one and no broken ordering. No attempt can be saved with any other mark.
- **Every job can be passed,** and no passing answer has a step before one that has to come first, or without it.
- **Answering.** An answer is accepted exactly when it's from an apprentice in the class, is for the current version of an open job, has one or more of that version's steps and none twice, and is within their 200 attempts. It's saved as it was sent, in their name and under the next number, and nothing else changes. Answering can't panic.
- **No circles.** A job's requirements are checked whenever they're changed or read back, and that check is proved to rule out a circle of any length.
- **Adding a requirement.** An instructor's new requirement for her own job is accepted exactly when it joins two different real steps, makes no circle, isn't a repeat and is within the 300. The saved draft then has it, and all the steps and requirements that it had. Where the steps move to, and the words of a refusal, are only tested.
- **Removing a step.** The warning is about a pair exactly when one step is required directly before the removed one, the other directly after it, and nothing else keeps the two in order. If a step is removed with no such warning, every other real step stays, and any two that had to go in order still have to. That she's shown those pairs, in order, and can still remove the step, is only tested.
- **Reviews.** The review of a failed answer has just the reasons that it broke. Those belong to the requirements that it reversed or skipped, the false steps that it picked, and any step that it left out while having all that's required directly before it. Only a pass gets the whole procedure. Each review that an apprentice is sent is of their own answer, by the version that it answered. A job's screen is sent all of their attempts at it and no others, and they can open each.
- **Left-out steps.** An answer that does a step before, or without, one that has to come first gets at least one requirement's reason, however long the chain between them. Two of its steps are named with no reason exactly when they're the wrong way round, no requirement is directly between them, and a chain joins them through left-out steps alone. An answer has no faults exactly when it passes. That a pair is named once, how many faults a failed answer has, and that explanations follow the answer's order, are only tested.
- **Secrets** (src/privacy.stet). Opening a job, answering it, reading a review and searching give away nothing unearned, even when they're refused. That covers reasons, the order, which steps are false or missing, a classmate's attempt, and whether an unpublished job exists.
  - An apprentice may know a job's name, briefing, version and steps, whether it's open, and their own attempts. An attempt earns the reasons that it broke, the steps of its own that were false, out of order or lacked an earlier one, and how many steps it left out. A pass earns the whole procedure.
  - The proof takes it that nothing in a step's id or text marks it out. That the ids are random and all different, and that a false step's text is sent just as a real one's is, are only tested.
  - It doesn't cover what the instructor's own words give away, such as a number that's left on a step or a reason that names one, what can be worked out from the marks of several attempts, or how long a reply takes.
- **An apprentice's list of jobs** has only published jobs of their own classes, with their own progress. That none is missing is only tested. Nobody joins a class without its code.
- **Searching.** A job is found exactly when it's published in one of the apprentice's classes, and what they typed is in its name, its briefing, a step, or a reason that they've earned at its current version. Every quote is such a reason, word for word. A job has three quotes at most, and no matching reason is left out unless it has three and says that there are more. Reasons that read the same count as one. A search can't change what's saved. That case, spaces, invisible characters and typeset marks make no difference is only tested. So are the quotes' order, that none is repeated, and the number of the rest.
- **Results.** An instructor gets them for any version that she has published, and nobody else does. Each requirement, false step and real step is listed once, with how many attempts broke it, picked it or left it out, and how many apprentices did. A requirement also has how many attempts skipped it and how many reversed it. The most frequent come first. That counts every attempt at that version by those now in the class, and no others. Each of them is listed once, with their number of attempts and their first pass.
- **Pasting.** Reading a paste gives one step for each line that has something to read. The step is the end of that line exactly as typed, without the white space after it. That what's cut from its start is just its label or bullet is only tested.
- **No blank steps.** No edit to a draft adds a step, real or tempting, that has only white space and characters that can't be seen, or changes one to that. Which characters those are is only tested. A copied job, or a draft that goes back to what was published, keeps any such step that was already there.
- **Tempting steps.** A line that's accepted as a new tempting step is saved with the text that reading it as a paste gives, and with its reason as typed. The other steps don't change. That it's refused just when a real step would be is only tested.
- **Publishing.** Every change to a draft's steps, tempting steps, requirements or reasons is noticed, and once she has published or corrected, the current version has every word of the draft. She's told that she has changed the wording only if some words differ. That an unchanged draft doesn't become a new version, and that a change of wording alone can be published as a correction, are only tested. So is that she's offered the buttons, and isn't refused.
- **Disabling.** Nobody but an admin can disable or enable an account. That an admin can is only tested.
- **Private rows.** Only the functions that src/main.stet lists can read a saved procedure or attempt. Those that read an answer key for an apprentice are used only by the four actions under Secrets. The others read a person's own rows, list a job's attempts for its instructor, or check the rules below.
- **Every change to the saved data** follows these rules.
  - Only a class's instructor changes it or its jobs, and their drafts and versions are saved in her name. A job stays in its class, which isn't deleted while it has jobs.
  - A job's version only moves on to the next, and a correction to a published one changes no answer's mark.
  - Apprentices answer in their own name, and only the current version of their class's open jobs. An attempt never changes, and goes only with its job.
  - A published job always has its current version. An attempt always has the version that it answered, and a number that's no higher than that apprentice's count of attempts at it. A new release also checks these on the rows that it finds, and won't start if one is false.

## What's checked at run time
- Only staff can set someone else's name. That's checked at each change, and isn't proved.

## What's only tested
- That no other route leaks an unearned reason, a classmate or their attempt, a draft job, the order, which steps are false or which one was skipped. The tests play a scene twice, with the secret changed, and compare all that an apprentice is sent.
- Which labels a pasted line loses, and that the steps are then saved as they were read. The tests draw procedures in every style, compare short lines with a model of the rule, and put typeset spaces and invisible characters at every place in a paste.
- The rest of an answer's explanation, which is compared with a plain model for every choice of a drawn job's steps (share/marking.tests).
- The Search box: which jobs and quotes the page draws from a reply, even a late or lost one, and that what's typed isn't logged or put back after a reload (src/searching.tests).
- That no two of a job's steps read the same, and the other edits to a draft.
- Accounts and roles, that a class's right code is accepted, and that an instructor's lists have only her own classes and jobs.
- The class screen's figures, an apprentice's history and reviews as the instructor sees them, the counts of safe orders, and all that the page draws.
- That an unfinished answer is kept, and that a new version empties it (src/afresh.tests). That New steps keeps its lines, for one job and one instructor (src/new_steps.tests). That a verdict's heading is in view (src/verdicts.tests).
- Races, each in about 200 runs under `--thorough`. One has an instructor close, publish, remove and delete while her class answers, and compares every reply with a plain model (src/races.tests).
- Lost replies, crashes, the largest job with a class of 30, and a search of 36 such jobs (test/largest_job.py).

## The code
- share/ is the heart of it: a procedure, how an answer is marked and explained, what removing a step does, and what an apprentice is shown.
- src/ is the server. state.stet has the saved data, rules.stet how it may change, and access.stet who may see what. facts.stet and privacy.stet are only for proofs.
- site/ is the page, which starts in site/src/app.stet.

The page uses Stet's look, sortable lists, data tables, dialogs, menus, tabs, toasts and autosaved drafts. It leaves out the combobox, since a plain select suits a short numbered list of steps and Search narrows the screen itself, and extra/zoomable, since the arrows are drawn beside text that wraps to fit. The ranked mistakes are bars and not a table, and Stet has no part for charts here.

## Putting it online
Stet's pages are experimental, and `stet doc KNOWN.pages` lists their known bugs.

For a hosting service, run `stet release --verify --target x86_64-linux-gnu` and then `stet deploy docker`, which adds a Dockerfile and out/backup. Ship everything in out/, and give it these settings. `stet doc DEPLOY BACKUPS` has the rest.
- HOST=0.0.0.0 serves other machines, and PORT is 8080 by default. HOSTS lists the names that people call it by, separated by commas, such as notes.example.com or a router's nas.lan or nas.fritz.box. The server refuses any other, apart from an address or a local name such as localhost.
- STET_BEHIND_PROXY=https says that a proxy in front of it handles TLS. With no proxy, as on a local network, set it to `none`. Passwords and cookies then travel unencrypted.
- DATA is the folder that it saves in, which has to be on a disk that lasts. After the first start, set DATA_THERE=1, so that it won't start empty if that disk is missing. Back it up with `out/backup --from FOLDER --to NEW_FOLDER`, and never with cp.
- ADMIN_EMAIL and ADMIN_PASSWORD add an admin. Use an address that's yours, since its mail can reset the password. If no admin can sign in, a new address adds another.
- SMTP is the mail relay's HOST:PORT, and SMTP_LOGIN is user:password@HOST if it needs a login. MAIL_FROM is the sender's address, and SITE_URL is where a mail's links lead.

Once this release has saved a job, one from before "Why it's needed" may refuse the data. So take a backup before you upgrade from one.
