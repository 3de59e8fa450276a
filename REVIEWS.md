# Reviews

## 2027-01-09, at f8216d9

I ran the built server, with its page in Chromium, and found no wrong mark, leaked reason or lost save. I tried:
- 98 answers to 14 random jobs, comparing the preview, the apprentice's screen and Search with a model of my own.
- A visitor, an outsider, an apprentice and another instructor on 15 of the calls, and a second person at a shared browser.
- Double clicks, a repeated request, 230 answers at once from one apprentice, going offline, and killing the server during an answer.
- Editing, removing and publishing behind an open dialog or board, dragging, and a phone's width.
- About 60 odd pastes and searches, and the largest job with 2,600 attempts, whose screens each opened in under a second.

### Bugs, worst first

1. **A pasted line that only looks empty becomes a step, and keeps the other steps' numbers on.**
   - Input: in New steps, add these four lines, where the second is only a left-to-right mark (U+200E) or a soft hyphen (U+00AD): `4.1 Open the disconnect`, that character, `4.2 Lock it`, `4.3 Test for voltage`. Add a requirement and publish.
   - Right: three steps with no numbers, as when the second line is empty or is a zero-width space. README.md says that characters that can't be seen "make no difference to what's a label", and NOTES.md that such a procedure "reaches apprentices without its numbers".
   - Seen: four steps. The apprentice's list has "4.1", "4.2" and "4.3", which give the order away, and a step with nothing to read. The three visible steps in the right order fail, with one step missing. With labels like "1.", the numbers go but the empty step is still added, and a second such line gets the whole paste refused, with `This job already has the step “”`.

2. **What's typed in New steps is lost, with no warning, on a look at Preview or Results.**
   - Input: on a job's Steps tab, type three lines in New steps, and don't press Add steps. Click Preview and then Steps, or Results and then the browser's Back.
   - Right: the lines are still there, or she's warned or shown them. She cancelled nothing, and the box is for a whole procedure. They do come back after a reload, or after People and Back.
   - Seen: the box is empty, there's no notice, and a reload doesn't bring them back.

3. **After "Check my order", the heading that says whether the answer passed can be off the top of the screen.**
   - Input: in a window of 390 × 750, add the sample's steps 1 to 12, and press Check my order. Try 12 to 1 as well.
   - Right: "That's a safe order" or "Not safe yet" is in view, as it is for an answer with one fault. It's what the button is pressed for.
   - Seen: the page stops partway down the reasons, with the heading 470 px above the window, for the pass and the failure alike. For a pass after a failure it's 1,065 px above, and the screen has steps 10 to 12 and "Rightly left out". At 1366 × 650 it's 97 px above.

### For the owner to decide
I saw each of these, and each follows a rule or a gap that's written down.
- **A paste can cut a measurement out of a step.** "24 - 48 V supply: test it" is saved as "48 V supply: test it", and "A - B phase voltage" as "B phase voltage". "2.5 mm gap: set it" and "1.5 V cell: replace it", added together, become "mm gap: set it" and "V cell: replace it". She isn't told.
- **A paste can leave the order showing.** One heading, such as "Lockout", above "4.1 Open" and "4.2 Lock" keeps every number. A tempting step entered as "4.3 Jumper" keeps its number while the real ones lose theirs, which marks it out.
- **A new version hides earned reasons from Search** (the open question in NOTES.md). Ann passes the sample, and version 2 adds one requirement. "coil voltage" then doesn't find the job, though that reason hasn't changed and she can still read it in her attempt. The screen says that a reason is searched once she has "passed its job", which she has.
- **A requirement that the others already imply makes everyone start afresh.** Add step 5 before step 9 to the published sample. The same 16 orders pass, but she's told "You've changed what passes", and is offered only a new version.
- **A correction can change what an old pass says.** Exchange the texts of "Lock out" and "Touch wires", and choose "Update and keep results". An earlier attempt then reads "Touch wires", "Lock out", and is still a pass.
- **A spare account can take a classmate's name.** One reversed answer showed a spare all 11 of the sample's requirements. Renamed "bo", it's a second "bo" in the class's list, which has no addresses, so she could remove the wrong one.
- **Search can spell out a closed job's steps.** A script given the first three letters read the rest of a step that had never been open, in 239 searches. That matters if she keeps a test closed until the day.
- **An en dash isn't read as a hyphen.** "live-dead" doesn't find "live–dead–live", and a job can have both "live-dead" and "live–dead" as steps. The ticket says that typeset hyphens make no difference.

## 2027-01-09, second review, at 454a4d5

The code is the same as in the review above, so its bugs still stand. I looked where it didn't, with the built server and Chromium, and found no wrong mark, leaked reason or lost save. I tried:
- Joining and invitations through a mail relay of my own, one that refused or put off a mail, a restart with a mail waiting, and 30 people joining from one address.
- Inviting an address that's taken, an invited person joining by themselves, roles, and a session that ends behind an open dialog.
- Dragging and scrolling by emulated touch, two tabs on one answer or one step, a slow network, and Back from an open question.
- 25 random drafts, comparing refused circles, the count of orders, "Show me one" and the removal warning with a model of my own.
- About 40 more odd pastes and searches, and 30 apprentices searching 41 jobs at once, where no reply took 0.1 s.
- Upgrading from before "Why it's needed" with a page open, and data that's damaged, cut short, behind a link or in use by another server.

### Bugs, worst first

1. **A no-break space in " - " keeps a procedure's numbers on, and one after a bullet marks out the tempting steps.**
   - Input: in New steps, add `1 - Open the disconnect`, `2 - Lock it` and `3 - Test for voltage`, where the space before each hyphen is a no-break space (U+00A0), as text from a web page or a manual can have. Add a requirement and publish. In another job, add `• Open the disconnect` and `• Lock it` with that space after each bullet, and type the tempting step `• Jumper it`.
   - Right: no numbers and no bullets. In the box, the lines look just like those that README.md lists, and NOTES.md says that such a procedure "reaches apprentices without its numbers". The same space after "1." does lose its label.
   - Seen: the apprentice chooses from "3 - Test for voltage", "2 - Lock it" and "1 - Open the disconnect". The space after the hyphen keeps a number too. In the other job they choose from "Jumper it", "• Open the disconnect" and "• Lock it", so the false step is the one with no bullet.

2. **Two screens run off the side of a phone.** Nothing is lost, but the whole page has to be scrolled sideways.
   - Input: in a window 390 px wide, open as an apprentice a job whose briefing has `https://docs.example.com/manuals/controllers/MCE_iControl_Installation_and_Adjustment_Guide_42021B222.pdf`. As the instructor, open Results for a job that has five versions.
   - Right: each fits the window, as the other screens do.
   - Seen: the job's page is 825 px wide, with the link running off the edge. Results is 481 px wide, or 948 px with ten versions, and the current version's button is the one that's out of view.

### For the owner to decide
I saw each of these. Each follows a written rule, or could have been meant.
- **A click beside a dialog throws away what's typed in it.** Type a reason in "Add a requirement", or a long briefing, and click the page behind. It closes with no question or notice, and the text is gone when it's opened again.
- **A new version doesn't clear the board.** Ann passes the sample, and version 2 adds a tempting step. Her board opens with her old passing order, even after a reload, and one press of Check my order counts as "Passed first time". The instructor was told "Everyone starts it afresh".
- **Nobody can close a departed instructor's class.** Once she's disabled, her code still admits people and her jobs still take answers. An admin can't close a job that teaches something wrong, or change the code.
- **"1 mΩ" and "1 MΩ" count as the same step.** Beside "Confirm at least 1 MΩ to ground", the tempting step "Confirm at least 1 mΩ to ground" is refused as a repeat, since case is ignored.
- **"Make admin" takes one click, with no question.** It's next to Disable, and the new admin can demote or disable whoever clicked it.
- **"The whole class" forgets the version.** From version 1's results, open an apprentice and follow that link. It shows the current version, so "3 of 5" passed became "0 of 5".
- **A log that's cut short after a crash is taken as whole.** I killed the server and cut its log in half, as a broken copy might. It started with 1,642 of 3,601 attempts and no warning, even with DATA_THERE=1. After a clean stop it refuses to start. That's Stet's store, and README.md does say never to back up with cp.
