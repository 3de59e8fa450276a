# Any Safe Order

This is a web app in which apprentice elevator mechanics practice putting a job's steps in order. A job usually has more than one safe order, and the app passes every one of them.

An instructor enters a job's steps, and adds *requirements*, each of which says that one step must come before another, and why. She can also add *tempting steps*, which don't belong. (SPEC.md and the code call a tempting step a false step.) An apprentice picks steps from a shuffled list and puts them in order. A failed answer shows the reasons that it broke, and a pass shows them all. The instructor then sees which requirements her class breaks most often.

An apprentice can also search their jobs' names, briefings and steps, and the reasons that they've earned at each job's current version. NOTES.md has the detailed rules.

## Trying it
Start the server from the project's folder. It saves its data in data/.

    ADMIN_EMAIL=you@example.com ADMIN_PASSWORD=a-long-password stet run --watch

**Publish a job.** Open http://127.0.0.1:8081, and sign in with that address and password. Press **New class**, type `Year 1`, and press **Create class**. Note the class's code, under Apprentices. Press **Start from a sample job**, and then **Publish to class**.

**Join as an apprentice.** Open the same address in a private window, and press **Create an account**. Enter `ann@example.com`, `Ann` and `another-long-password`, and press **Join**. The server prints the mail that it would have sent, so copy the code from your terminal into Code, and press **Join** again. Then type the class's code, press **Join class**, and open "Replace a controller relay".

**Give an answer that fails.** Press **+** beside "Put your own lock and tag on the disconnect", and then beside "Open the mainline disconnect". Press **Check my order**. The page says "Not safe yet", and explains:

    Open the mainline disconnect must come before Put your own lock and tag on the disconnect
    A lock only protects you once the switch is off.
    Something missing has to come before Open the mainline disconnect
    Cutting the power to an occupied car traps its passengers.
    10 steps are missing
    The job needs more of the steps that were left in the list.

**Give one that passes.** Press **Start over**, add these steps, and press **Check my order**. The page says "That's a safe order", and shows every reason.

1. Check the new relay's part number against the print
2. Tell building staff that the car is going out of service
3. Post out-of-service signs at the landings
4. Park the car, empty, with its doors closed
5. Open the mainline disconnect
6. Put your own lock and tag on the disconnect
7. Test for voltage with a proven meter: live, dead, live
8. Label the relay's wires
9. Take out the old relay and wire in the new one
10. Refit the covers, remove your lock and restore power
11. Run the empty car to every landing
12. Take down the signs and hand the car back

**See the results.** In the instructor's window, open the job's **Results** tab. It shows that "1 of 1" has passed, that Ann "Passed on attempt 2", and the two requirements that she broke.

The admin is an instructor too. On the People screen, only admins make instructors and disable or enable accounts, and they can demote or disable each other.

## Pasting a procedure
Each line in the New steps box becomes a step, and a line with nothing to read is skipped. A line loses its label, which would give the order away. A label is a number, such as "7", "4.1", "Step 7" or "Step 4.1", or one letter from A to Z in either case. It's dropped, with its punctuation, in these cases:
- It's in round brackets, or ends in ".", ")" or ":", and white space follows.
- A tab or " - " follows it.
- It's like "4.1" with only a space after it, and two or more lines are added together that all begin that way.

A bullet ("-", "*" or "•") is dropped when a space or a tab follows it. A line loses one label or bullet at most, and is never dropped whole. A new tempting step is read just as a real step that's added alone is. Everything else stays as typed, including reasons, edits and steps that are already saved.

## Limits
- **A spare account can read your reasons,** since anyone can create an account, and a class's code is enough to join it. An order and its reverse break every requirement between them, so two attempts can show all of those reasons, and the spare's owner can then pass first time. The spare shows in your class's list. Remove it there, and change the code once everyone has joined.
- **A paste can keep a label, so read the list before you publish.** It keeps "ii.", "1a.", "[1]", "1 –" with a long dash, "1 Open", "Step 1 Open", and the "a)" of "1. a) Open". One heading, such as "Lockout" above "4.1 Open" and "4.2 Lock", keeps an outline's numbers on.
- **A paste can take "24 - " or "2.5 " for a label.** "24 - 48 V supply" becomes "48 V supply", and "2.5 mm gap" loses its number if it's added with only lines such as "1.5 V cell".
- **Your own words can give an answer away.** The app never names a step that was left out, but a reason that names it will. Leaving out a job's last steps is explained only if you edit them and fill in "Why it's needed".
- **A closed job's steps can be searched,** though its screen doesn't list them.
- **Nobody can close a disabled instructor's jobs, or change her class's code.**
- **Lines that wait in New steps stay in that browser's storage after a sign-out,** where someone who shares its profile could read them with the developer tools.
- **A blank step that an older release saved stays** until it's reworded or removed, even if its job is published, copied or put back to what was published. Its reason can't be edited without giving it words.
- A job can have 60 steps, counting the tempting ones, and 300 requirements. A step can have 200 characters, and a reason 500. An apprentice has 200 attempts at each version.

## What's proved
`stet prove` shows that these hold for every input. The proofs stop at the server's reply, and take Stet's store and sign-in on trust. Apart from answering, they don't rule out a call that ends in a panic.

- **Marks are right.** An answer passes exactly when it has every real step, no tempting one and no broken ordering, and no attempt can be saved with another mark.
- **Every job can be passed.** Its requirements are checked whenever they're changed or read back, and that check is proved to rule out any circle. A new requirement is accepted exactly when it joins two different real steps, makes no circle, isn't a repeat and is within the limit.
- **No valid answer is lost.** An answer is accepted exactly when an apprentice in the class, with attempts left, sends one or more different steps of an open job's current version. It's saved as it was sent.
- **A failed answer gets just the reasons that it broke.** If it does a step before, or without, one that has to come first, it gets at least one.
- **Nothing unearned leaks** when an apprentice opens a job, answers it, reads an attempt or searches. That covers reasons, the order, which steps are tempting or missing, classmates' attempts and unpublished jobs. The proof assumes that nothing in a step's id or text marks it out. It doesn't cover the instructor's own words, what several marks imply, or how long a reply takes.
- **A search finds just the right jobs,** which are the apprentice's that match in their name, briefing, steps or earned reasons. It quotes only earned reasons that match, and says so if it leaves any out.
- **The results count just the right attempts,** which are all those at one version by the apprentices now in the class. The most frequent mistakes come first, and only the job's instructor gets them.
- **Reading a paste loses no line.** Each line with something to read gives one step, which is the end of that line as typed. No edit makes a blank step.
- **Removing a step doesn't quietly loosen a job.** Unless there's a warning, any two other steps that had to go in order still have to.
- **Publishing delivers every word of the draft,** and every change to a draft is noticed.
- **Only the right people change what's saved.** Only its instructor changes a class or its jobs, nobody joins a class without its code, and only an admin disables an account. An attempt never changes, and a correction changes no mark.

One rule is checked on every change instead, which is that only instructors and admins can set someone else's name.

## What's only tested
- Everything that the page sends, draws or keeps on the device is only tested. Its layout is tested only in Chromium.
- The other calls are tested for leaks by playing a scene twice with a secret changed, and comparing what an apprentice is sent. Tests also show that steps' ids are random and all different, and that a tempting step is saved, refused and sent just as a real one is.
- Reading text is only tested. That covers which label a line loses, that its step is then saved as it was read, which characters are invisible, and when two texts read the same.
- The order of explanations and quotes, that none is repeated, and the numbers of faults and of further quotes are only tested. So are the words of a refusal, and where steps move to meet a requirement.
- It's only tested that an instructor is shown the removal warning and can go on, that she's able to publish or correct a draft, and that an unchanged draft isn't published again. The same goes for the other edits to a draft.
- Accounts and roles are only tested, and so is that a class's right code is accepted. So are an instructor's lists, her class's figures, an apprentice's history as she sees it, the counts of safe orders, and that an apprentice's list misses no job.
- Races, lost replies and crashes are tested in simulation. The largest job is run through the built server with a class of 30.

## Changing it
The folder share/ has procedures and marking, src/ has the server, and site/ has the page. In src/, state.stet has the saved data, rules.stet says how it may change, and access.stet says who may see what. facts.stet and privacy.stet are only for proofs. AGENTS.md says where tests go.

    stet test       # checks the code and runs its tests, which need Node 22.15 or later and Chromium
    stet prove      # proves the claims
    stet accept     # records the stored types, after they change

The page uses Stet's look, sortable lists, data tables, dialogs, menus, tabs, toasts and autosaved drafts. It leaves out the combobox, since a plain select suits a short numbered list of steps and Search narrows the screen itself, and extra/zoomable, since the arrows are drawn beside text that wraps to fit. The ranked mistakes are bars and not a table, and Stet has no part for charts here.

## Putting it online
Stet's pages are experimental. For a hosting service, run `stet release --verify --target x86_64-linux-gnu` and then `stet deploy docker`, which adds a Dockerfile and out/backup. Ship everything in out/, and give it these settings.
- HOST=0.0.0.0 serves other machines, and PORT is 8080 by default. HOSTS lists the names that people call it by, separated by commas, such as notes.example.com or a router's nas.lan or nas.fritz.box. The server refuses any other, apart from an address or a local name such as localhost.
- STET_BEHIND_PROXY=https says that a proxy in front of it handles TLS. With no proxy, as on a local network, set it to `none`. Passwords and cookies then travel unencrypted.
- DATA is the folder that it saves in, which has to be on a disk that lasts. After the first start, set DATA_THERE=1, so that it won't start empty if that disk is missing. Back it up with `out/backup --from FOLDER --to NEW_FOLDER`, and never with cp.
- ADMIN_EMAIL and ADMIN_PASSWORD add an admin. Use an address that's yours, since its mail can reset the password. If no admin can sign in, a new address adds another.
- SMTP is the mail relay's HOST:PORT, and SMTP_LOGIN is user:password@HOST if it needs a login. MAIL_FROM is the sender's address, and SITE_URL is where a mail's links lead.

A new release won't start if a saved job or attempt has lost its version, or an attempt is wrongly numbered. Once this release has saved a job, one from before "Why it's needed" may refuse the data. So take a backup before you upgrade from one.
