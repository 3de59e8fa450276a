// The jobs that scenes start from, and the calls that edit, publish and answer them. A helper whose
// name ends in "ing" returns a call for the scene to send.
import calls { Edit, ExportCall, Seen }
import server/scenarios { TestClient }
import ../../share/procedure { Procedure, Reason, Requirement, Step, StepText }
import ../classes
import ../drafts { FalseStepWords, NewFalseStep, StepWords }
import ../jobs { Details }
import ../practice
import ../publishing
import ../results { Results }
import ./users { enroll, instructor, joined }

// A job as its instructor has it.
pub data Lesson { teacher: TestClient, class_id: Text, id: Text }

pub fn Lesson.draft(self) -> Procedure { @teacher.send(Server.drafts.get(@id)) }

pub fn Lesson.step(self, text: Str) -> Step {
  copy (@draft().all_steps().first_where(step => step.text == text) else panic("no such step"))
}

// ## Jobs to start from

pub fn empty_job(teacher: TestClient, class_name: Str = "Year 1") -> Lesson {
  class_id = teacher.send(Server.classes.add(class_name))
  id = teacher.send(Server.jobs.add(class_id, Details { title: "Pit check", briefing: "" }))
  Lesson { teacher, class_id, id }
}

// Stop and Barricade can go in either order. Both come before Enter, and Enter before Sweep.
pub fn pit_job(teacher: TestClient, class_name: Str = "Year 1") -> Lesson {
  job = empty_job(teacher, class_name)
  teacher.send(Server.drafts.add_steps(job.id, "Stop\nBarricade\nEnter\nSweep"))
  teacher.send(job.requiring("Stop", "Enter", "The car could come down."))
  teacher.send(job.requiring("Barricade", "Enter", "Someone could walk in."))
  teacher.send(job.requiring("Enter", "Sweep", "You can't reach from the landing."))
  teacher.send(job.tempting(jumper.text, jumper.reason))
  job
}

// The pit job's tempting step.
pub const jumper = FalseStepWords { text: "Jumper", reason: "It lets the car move." }

pub const safe_order = "Stop Barricade Enter Sweep"

pub fn open_job() -> Lesson {
  job = pit_job(instructor("ines"))
  publish_draft(job)
  job
}

pub fn sample_job() -> Lesson {
  teacher = instructor("ines")
  class_id = teacher.send(Server.classes.add("Year 1"))
  Lesson { teacher, class_id, id: teacher.send(Server.jobs.add_sample(class_id)) }
}

pub fn open_sample() -> Lesson {
  job = sample_job()
  publish_draft(job)
  job
}

// The steps are entered in the order of their texts.
pub fn job_of(texts: [Text], pairs: [(Text, Text)]) -> Lesson {
  job = empty_job(instructor("ines"))
  job.teacher.send(Server.drafts.add_steps(job.id, texts.join("\n")))
  for (earlier, later) in pairs {
    job.teacher.send(job.requiring(earlier, later, "{earlier}, then {later}."))
  }

  job
}

// Two chains lead from A to D.
pub const diamond: List<(Text, Text)> = [("A", "B"), ("A", "C"), ("B", "D"), ("C", "D")]

// ## Editing

pub fn Lesson.requiring(
  self,
  earlier: Str,
  later: Str,
  reason: Str = "Because.",
) -> ExportCall<()> {
  requirement = Requirement { earlier: @step(earlier).id, later: @step(later).id, reason }
  Server.drafts.add_requirement(@id, requirement)
}

// Changes the text of a step that has no reason of its own.
pub fn Lesson.rewording(self, text: Str, new_text: StepText) -> ExportCall<StepWords> {
  step = @step(text)
  change = Edit.of(StepWords { text: step.text }, StepWords { text: new_text })
  Server.drafts.reword_step(@id, step.id, change)
}

// Gives a reason to a real step that has none.
pub fn Lesson.explaining(self, text: Str, reason: Reason) -> ExportCall<StepWords> {
  step = @step(text)
  change = Edit.of(StepWords { text: step.text }, StepWords { text: step.text, reason })
  Server.drafts.reword_step(@id, step.id, change)
}

pub fn Lesson.tempting(self, text: Str, reason: Reason = "No.") -> ExportCall<()> {
  Server.drafts.add_false_step(@id, NewFalseStep { text, reason })
}

// `was` has the words that the sender takes it to have.
pub fn Lesson.rewording_jumper(
  self,
  words: FalseStepWords,
  was: FalseStepWords = jumper,
) -> ExportCall<FalseStepWords> {
  Server.drafts.reword_false_step(@id, @step(jumper.text).id, Edit.of(was, words))
}

// Removes a step, as if she had been told that no pair would lose its order.
pub fn Lesson.removing(self, text: Str) -> ExportCall<()> {
  Server.drafts.remove_step(@id, Seen.of(@step(text)))
}

pub fn Lesson.deleting(self) -> ExportCall<()> {
  Server.jobs.delete(Seen.of(@teacher.send(Server.jobs.heading(@id))))
}

// ## Publishing

pub fn Lesson.publishing(self) -> ExportCall<()> {
  Server.publishing.publish(@id, Seen.of(@draft()))
}

pub fn Lesson.correcting(self) -> ExportCall<()> {
  Server.publishing.correct(@id, Seen.of(@draft()))
}

pub fn publish_draft(job: Lesson) { job.teacher.send(job.publishing()) }

// The new version has one more tempting step.
pub fn publish_new_version(job: Lesson, tempting: Str = "Prop the doors open") {
  job.teacher.send(job.tempting(tempting))
  publish_draft(job)
}

// ## Answering

pub fn enrolled(job: Lesson, name: Str) -> TestClient {
  apprentice = joined(name)
  enroll(apprentice, job.teacher, job.class_id)
  apprentice
}

// `steps` has the steps' texts, with spaces between them.
pub fn answering(job: Lesson, steps: Str, version: Int = 1) -> ExportCall<()> {
  ids = steps.words().list().map(text => job.step(text).id)
  Server.practice.submit(job.id, Seen.of(version), ids)
}

// The numbers are those that the editor gives the steps.
pub fn answer_by_number(apprentice: TestClient, job: Lesson, numbers: [Int], version: Int = 1) {
  steps = job.draft().steps
  ids = numbers.map(number => steps[number - 1].id)
  apprentice.send(Server.practice.submit(job.id, Seen.of(version), ids))
}

// The numbers from 1 to `last`.
pub fn up_to(last: Int) -> List<Int> { List.filled_by(last, at => at + 1) }

pub fn results_of(job: Lesson, version: Int? = none) -> Results {
  job.teacher.send(Server.results.overview(job.id, version)) else panic("it's published")
}
