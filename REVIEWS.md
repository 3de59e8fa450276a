# Reviews

## 2027-01-09, at f8216d9

I ran the built server, with its page in Chromium, and found no wrong mark, leaked reason or lost save. I tried:
- 98 answers to 14 random jobs, comparing the preview, the apprentice's screen and Search with a model of my own.
- A visitor, an outsider, an apprentice and another instructor on 15 of the calls, and a second person at a shared browser.
- Double clicks, a repeated request, 230 answers at once from one apprentice, going offline, and killing the server during an answer.
- Editing, removing and publishing behind an open dialog or board, dragging, and a phone's width.
- About 60 odd pastes and searches, and the largest job with 2,600 attempts, whose screens each opened in under a second.

### Bugs, worst first

1. **A pasted line that only looks empty becomes a step, and keeps the other steps' numbers on.**
   - Input: in New steps, add these four lines, where the second is only a left-to-right mark (U+200E) or a soft hyphen (U+00AD): `4.1 Open the disconnect`, that character, `4.2 Lock it`, `4.3 Test for voltage`. Add a requirement and publish.
   - Right: three steps with no numbers, as when the second line is empty or is a zero-width space. README.md says that characters that can't be seen "make no difference to what's a label", and NOTES.md that such a procedure "reaches apprentices without its numbers".
   - Seen: four steps. The apprentice's list has "4.1", "4.2" and "4.3", which give the order away, and a step with nothing to read. The three visible steps in the right order fail, with one step missing. With labels like "1.", the numbers go but the empty step is still added, and a second such line gets the whole paste refused, with `This job already has the step “”`.

2. **What's typed in New steps is lost, with no warning, on a look at Preview or Results.**
   - Input: on a job's Steps tab, type three lines in New steps, and don't press Add steps. Click Preview and then Steps, or Results and then the browser's Back.
   - Right: the lines are still there, or she's warned or shown them. She cancelled nothing, and the box is for a whole procedure. They do come back after a reload, or after People and Back.
   - Seen: the box is empty, there's no notice, and a reload doesn't bring them back.

3. **After "Check my order", the heading that says whether the answer passed can be off the top of the screen.**
   - Input: in a window of 390 × 750, add the sample's steps 1 to 12, and press Check my order. Try 12 to 1 as well.
   - Right: "That's a safe order" or "Not safe yet" is in view, as it is for an answer with one fault. It's what the button is pressed for.
   - Seen: the page stops partway down the reasons, with the heading 470 px above the window, for the pass and the failure alike. For a pass after a failure it's 1,065 px above, and the screen has steps 10 to 12 and "Rightly left out". At 1366 × 650 it's 97 px above.

### For the owner to decide
I saw each of these, and each follows a rule or a gap that's written down.
- **A paste can cut a measurement out of a step.** "24 - 48 V supply: test it" is saved as "48 V supply: test it", and "A - B phase voltage" as "B phase voltage". "2.5 mm gap: set it" and "1.5 V cell: replace it", added together, become "mm gap: set it" and "V cell: replace it". She isn't told.
- **A paste can leave the order showing.** One heading, such as "Lockout", above "4.1 Open" and "4.2 Lock" keeps every number. A tempting step entered as "4.3 Jumper" keeps its number while the real ones lose theirs, which marks it out.
- **A new version hides earned reasons from Search** (the open question in NOTES.md). Ann passes the sample, and version 2 adds one requirement. "coil voltage" then doesn't find the job, though that reason hasn't changed and she can still read it in her attempt. The screen says that a reason is searched once she has "passed its job", which she has.
- **A requirement that the others already imply makes everyone start afresh.** Add step 5 before step 9 to the published sample. The same 16 orders pass, but she's told "You've changed what passes", and is offered only a new version.
- **A correction can change what an old pass says.** Exchange the texts of "Lock out" and "Touch wires", and choose "Update and keep results". An earlier attempt then reads "Touch wires", "Lock out", and is still a pass.
- **A spare account can take a classmate's name.** One reversed answer showed a spare all 11 of the sample's requirements. Renamed "bo", it's a second "bo" in the class's list, which has no addresses, so she could remove the wrong one.
- **Search can spell out a closed job's steps.** A script given the first three letters read the rest of a step that had never been open, in 239 searches. That matters if she keeps a test closed until the day.
- **An en dash isn't read as a hyphen.** "live-dead" doesn't find "live–dead–live", and a job can have both "live-dead" and "live–dead" as steps. The ticket says that typeset hyphens make no difference.
