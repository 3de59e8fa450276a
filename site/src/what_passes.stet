// Tells an instructor how much freedom her requirements leave.
import icons { Icon }
import ../../share/procedure { Procedure }
import ./layout { FormDialog }
import ./safe_orders
import ./sequence { Sequence }

const most_counted = 1_000

pub view WhatPasses(draft: Procedure) {
  live order_count = safe_orders.count(draft, most_counted)
  live loose = safe_orders.loose_steps(draft)
  var seed: Int? = none

  fn draw() { @seed = Random.below(1 << 30) }

  <section class="card stack">
    <h2>"What passes"</h2>
    <p class="order-count">
      if @order_count > most_counted {
        "Over {most_counted.with_commas()} orders"
      } else {
        {@order_count.with_noun("order", "orders")}
      }
    </p>
    if not @loose.is_empty() {
      <p class="alert warning">
        "No requirement mentions {@loose.size.with_noun("step", "steps")}, such as “{@loose[0].text}”, which can go anywhere."
      </p>
    }
    if @order_count > 1 {
      <p class="muted">"If one of them looks unsafe, a requirement is missing."</p>
      <div><button on.click={draw()}><Icon name={icons.shuffle}/> "Show me one"</button></div>
    }
  </section>
  if @seed is some(drawn) {
    <FormDialog title="This order would pass" on.close={@seed = none}>
      <Sequence
        steps={safe_orders.at_random(draft, drawn)}
        pairs={draft.pairs()}
        label="An order that passes"
      >
        view row(step) { <p class="step-text">{step.text}</p> }
      </Sequence>
      <div class="row">
        <button class="end" on.click={@seed = none}>"Close"</button>
        <button class="primary" on.click={draw()}>"Show another"</button>
      </div>
    </FormDialog>
  }
}
