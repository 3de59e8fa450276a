// Steps in order, numbered like a car's floor buttons, with an arrow for each pair that has to go
// in order.
import ../../share/procedure { Requirement, Step, position }
import ./brackets

pub view Sequence(steps: List<Step>, pairs: List<(Text, Text)>, label: Str, row: view(Step)) {
  live arrows = brackets.lay_out(steps, pairs)
  live lane_count = (@arrows.map(arrow => arrow.lane + 1).max()) else 0

  <div class="sequence" style.grid-template-columns="{min(@lane_count, 8) * 11}px minmax(0, 1fr)">
    for i, arrow in @arrows key i {
      <span
        class="bracket"
        class.reversed={arrow.is_reversed}
        aria-hidden="true"
        style.grid-row-start="{arrow.top + 1}"
        style.grid-row-end="{arrow.bottom + 1}"
        style.width="{(arrow.lane + 1) * 100 / max(@lane_count, 1)}%"
      ></span>
    }
    <ol aria-label={label}>
      for at, step in steps {
        <li style.grid-row-start="{at + 1}">
          <span class="floor">"{at + 1}"</span>
          <div>row(step)</div>
        </li>
      }
    </ol>
  </div>
}

// The requirements that end at a step, in the order of the steps that they start from.
pub fn direct_requirements(
  step: Step,
  steps: [Step],
  requirements: [Requirement],
) -> List<Requirement> {
  requirements.filter(it => it.later == step.id).sorted_by(it => position(steps, it.earlier) else 0)
}

// Says which step has to come before the one that this is drawn under, and why.
pub view Because(steps: List<Step>, requirement: Requirement) {
  at = position(steps, requirement.earlier) else return

  <p class="because">
    <b title={steps[at].text}>"After step {at + 1}: "</b>
    {requirement.reason}
  </p>
}

// Gives a real step's own reason, if it has one.
pub view WhyNeeded(step: Step) {
  if step.reason is some(reason) {
    <p class="because"><b>"Why it's needed: "</b> {reason}</p>
  }
}
