// Where an answer is put together, by dragging steps across or by pressing their buttons.
import icons { Icon }
import extra/sortable
import ../../share/marking
import ../../share/procedure { Step, position }
import ../../share/review { Review }
import ./layout { IconButton }
import ./verdict { needs_earlier_step }

const answer_list = 1

// `answer` has the chosen steps' ids. `last` is the last one that was checked, and what was wrong
// with it is flagged for as long as it's known to be still there. The children go under the answer.
pub view Board(
  choices: List<Step>,
  answer: List<Text>,
  last: Review?,
  on.change: List<Text>,
  children: view(),
) {
  live chosen = review.in_order(choices, answer)
  live lists = [choices.filter(step => not answer.has(step.id)), @chosen]
  live board =
    sortable.board(@lists, step => step.id, step => Text(step.text), on.move: move(value))

  fn without(id: Str) -> List<Text> { answer.filter(other => other != id) }

  fn move(moved: sortable.Move<Text>) {
    var ids = without(moved.id)
    if moved.to.list == answer_list { ids.insert(min(moved.to.index, ids.size), moved.id) }
    on.change(ids)
  }

  <div class="board">
    <section class="stack">
      <hgroup>
        <h2>"Steps to choose from"</h2>
        <p>"They're shuffled, and some may not belong."</p>
      </hgroup>
      <sortable.Column
        board={@board}
        index={0}
        label="Steps to choose from"
        class="pool"
        tabindex="-1"
      >
        view row(step) {
          <div class="step-card">
            <p class="step-text">{step.text}</p>
            <button
              class="icon"
              aria-label="Add {step.text}"
              on.click={on.change(without(step.id) + [step.id])}
            >
              <Icon name={icons.plus}/>
            </button>
          </div>
        }
      </sortable.Column>
    </section>
    <section class="stack">
      <hgroup>
        <h2>"Your order"</h2>
        <p>"Drag steps into place. Any safe order passes."</p>
      </hgroup>
      <sortable.Column
        board={@board}
        index={answer_list}
        label="Your order"
        class="answer"
        tabindex="-1"
      >
        view row(step) {
          <div class="step-card">
            <span class="floor">"{(position(@chosen, step.id) else @chosen.size) + 1}"</span>
            <div class="row">
              <p class="step-text">{step.text}</p>
              if last is some(reviewed) {
                for words in flags(reviewed, answer, step.id) {
                  <span class="badge danger">{words}</span>
                }
              }
            </div>
            <IconButton
              icon={icons.x}
              label="Take out {step.text}"
              on.click={on.change(without(step.id))}
            />
          </div>
        }
      </sortable.Column>
      <div class="row">
        <button class="ghost" disabled={answer.is_empty()} on.click={on.change([])}>
          "Start over"
        </button>
        children()
      </div>
    </section>
  </div>
}

fn flags(last: Review, answer: [Text], id: Str) -> List<Text> {
  known = last.faults() else return []
  var found = List<Text>()
  if known.false_steps.any(step => step.id == id) { found.push("Doesn't belong") }
  if known.reversed_pairs()
      .any(((earlier, later)) => later == id and marking.puts_first(answer, later, earlier)) {
    found.push("Too early")
  }

  // The page isn't told which step was skipped, so any new one that's put first may be it.
  if known.skipped.any(it => it.later == id)
      and answer.find(id) is some(at)
      and answer[..at].all(before => position(last.steps, before) is not none) {
    found.push(needs_earlier_step)
  }

  found
}
