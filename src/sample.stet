// A finished job, for an instructor to learn from or adapt. It's kept out of share/, where any
// apprentice could read its answers.
import server/backend { Tx }
import ../share/procedure { FalseStep, Procedure, Requirement, Step }
import ./codes
import ./drafting

pub const title = "Replace a controller relay"

pub const briefing = """
  Car 2 keeps shutting down, and the fault has been traced to a burnt relay in its controller. The car is in service now. Replace the relay, and hand the car back.
  This is a classroom exercise. On site, follow your employer's procedure.
  """

table SampleStep | text: Str {
  part           | "Check the new relay's part number against the print"
  notify         | "Tell building staff that the car is going out of service"
  signs          | "Post out-of-service signs at the landings"
  park           | "Park the car, empty, with its doors closed"
  disconnect     | "Open the mainline disconnect"
  lock           | "Put your own lock and tag on the disconnect"
  verify         | "Test for voltage with a proven meter: live, dead, live"
  label          | "Label the relay's wires"
  swap           | "Take out the old relay and wire in the new one"
  restore        | "Refit the covers, remove your lock and restore power"
  trial          | "Run the empty car to every landing"
  release        | "Take down the signs and hand the car back"
}

const requirements: List<(SampleStep, SampleStep, Text)> = [
  (:notify, :park, "Staff need warning, so that nobody who can't use the stairs is stranded."),
  (:signs, :park, "Without signs, people keep calling the car and trying to board it."),
  (:park, :disconnect, "Cutting the power to an occupied car traps its passengers."),
  (:disconnect, :lock, "A lock only protects you once the switch is off."),
  (:lock, :verify, "Until it's locked, anyone can turn the power back on after your test."),
  (
    :verify,
    :label,
    "Lighting and group circuits can still be live. Touch no wire until you've tested.",
  ),
  (:label, :swap, "Once the wires are off, you can't tell which went where."),
  (:part, :swap, "A relay with the wrong coil voltage can burn out, or fail to drop."),
  (:swap, :restore, "Your lock stays on for as long as your hands are in the controller."),
  (:restore, :trial, "The car can't run without power."),
  (:trial, :release, "Passengers mustn't be the first to try your repair."),
]

const false_steps: List<(Text, Text)> = [
  ("Jumper out the door lock circuit to save time", "The car could then move with its doors open."),
  (
    "Ask your helper to stand guard at the disconnect",
    "A person can be called away. Only your own lock keeps the power off.",
  ),
  (
    "Push the relay in by hand to see whether the car runs",
    "That bypasses the safety circuit, and the car can move without warning.",
  ),
]

pub fn new_draft(edit tx: Tx) -> Procedure {
  var draft = Procedure {}
  ids = SampleStep.all.map(_ => codes.new_step_id(edit tx))
  for step in SampleStep.all {
    draft = drafting.add_step(draft, Step { id: ids[Int(step)], text: Text(step.text) })
  }

  for (first, second, reason) in requirements {
    (earlier, later) = (ids[Int(first)], ids[Int(second)])
    draft = drafting.add_requirement(draft, Requirement { earlier, later, reason })
  }

  for (text, reason) in false_steps {
    draft =
      drafting.add_false_step(draft, FalseStep { id: codes.new_step_id(edit tx), text, reason })
  }

  draft
}
