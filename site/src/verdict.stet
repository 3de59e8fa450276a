// How an answer did, and the reasons that it earned.
import icons { Icon }
import ../../share/marking { Faults }
import ../../share/procedure { FalseStep, Procedure, Step }
import ../../share/review { Review }
import ./sequence { Because, Sequence, WhyNeeded, direct_requirements }

// Marks a step that was done without one that's required before it.
pub const needs_earlier_step = "Needs an earlier step"

// The focus alone would scroll to the middle of a long verdict, and leave its heading out of view.
pub fn go_to_verdict() {
  Window.focus("verdict")
  Window.scroll_to("verdict")
}

pub view Verdict(reviewed: Review, caption: Str, children: view()) {
  live is_passed = reviewed.is_passed()

  <section id="verdict" class="card stack verdict" class.passed={@is_passed} tabindex="-1">
    <div class="row">
      <span class="lamp">
        <Icon name={if @is_passed { icons.check } else { icons.triangle_alert }}/>
      </span>
      <hgroup>
        <h2>
          if @is_passed { "That's a safe order" } else { "Not safe yet" }
        </h2>
        <p>{caption}</p>
      </hgroup>
      children()
    </div>
    match reviewed.outcome {
      :passed(procedure) => <Reasons steps={reviewed.steps} procedure={procedure}/>
      :failed(faults) => <FaultList steps={reviewed.steps} faults={faults}/>
    }
  </section>
}

// The answer as it was given, with all that it earned.
pub view WholeReview(reviewed: Review) {
  match reviewed.outcome {
    :passed(procedure) => <Reasons steps={reviewed.steps} procedure={procedure}/>
    :failed(faults) => {
      <div class="columns">
        <Sequence steps={reviewed.steps} pairs={faults.reversed_pairs()} label="The order given">
          view row(step) {
            <p class="step-text" class.struck={faults.false_steps.any(it => it.id == step.id)}>
              {step.text}
            </p>
            if faults.skipped.any(it => it.later == step.id) {
              <span class="badge danger">{needs_earlier_step}</span>
            }
          }
        </Sequence>
        <FaultList steps={reviewed.steps} faults={faults}/>
      </div>
    }
  }
}

view FaultList(steps: List<Step>, faults: Faults) {
  <ul class="faults">
    for step in steps { <FaultsAt step={step} steps={steps} faults={faults}/> }
    if faults.missing_count > 0 {
      <li>
        <Icon name={icons.circle_dashed}/>
        <div>
          <p><b>{faults.missing_count.with_noun("step is", "steps are")} " missing"</b></p>
          <p class="because">"The job needs more of the steps that were left in the list."</p>
          for i, reason in faults.missing_reasons key i {
            <p class="because"><b>"Why a missing step is needed: "</b> {reason}</p>
          }
        </div>
      </li>
    }
  </ul>
}

// All that's wrong with one of the answer's steps.
view FaultsAt(step: Step, steps: List<Step>, faults: Faults) {
  live reversed = faults.reversed.filter(it => it.later == step.id)
  live across_gaps = faults.reversed_across_gaps.filter(((_, later)) => later == step.id)
  live skipped = faults.skipped.filter(it => it.later == step.id)

  for picked in faults.false_steps if picked.id == step.id { <FalseStepItem step={picked}/> }
  for earlier in steps {
    requirement = @reversed.first_where(it => it.earlier == earlier.id)
    if requirement is none and not @across_gaps.has((earlier.id, step.id)) { continue }
    <li>
      <Icon name={icons.arrow_down_up}/>
      <div>
        <p><b>{earlier.text}</b> " must come before " <b>{step.text}</b></p>
        if requirement is some(broken) { <p class="because">{broken.reason}</p> }
      </div>
    </li>
  }
  if not @skipped.is_empty() {
    <li>
      <Icon name={icons.skip_forward}/>
      <div>
        <p>"Something missing has to come before " <b>{step.text}</b></p>
        for i, it in @skipped key i { <p class="because">{it.reason}</p> }
      </div>
    </li>
  }
}

view FalseStepItem(step: FalseStep) {
  <li>
    <Icon name={icons.ban}/>
    <div>
      <p><b>{step.text}</b> " doesn't belong"</p>
      <p class="because">{step.reason}</p>
    </div>
  </li>
}

// Every reason, laid out along the order that passed.
view Reasons(steps: List<Step>, procedure: Procedure) {
  <div class="workbench">
    <Sequence steps={steps} pairs={procedure.pairs()} label="The order given">
      view row(step) {
        <p class="step-text">{step.text}</p>
        for real in procedure.steps if real.id == step.id { <WhyNeeded step={real}/> }
        for requirement in direct_requirements(step, steps, procedure.requirements)
            key requirement.earlier {
          <Because steps={steps} requirement={requirement}/>
        }
      }
    </Sequence>
    if not procedure.false_steps.is_empty() {
      <div class="stack">
        <h3>"Rightly left out"</h3>
        <ul class="false-steps">
          for step in procedure.false_steps {
            <li><p class="step-text">{step.text}</p> <p class="because">{step.reason}</p></li>
          }
        </ul>
      </div>
    }
  </div>
}
