// A class's mistakes, as bars that have the most frequent first.
import ../../src/tally { BrokenRequirement, Frequency, StepMistake }
import ./layout { Bar }

pub view BrokenRequirements(broken: List<BrokenRequirement>) {
  live happened = broken.filter(it => it.frequency.times > 0)
  live unbroken_count = broken.size - @happened.size

  <section class="card stack">
    <h2>"Requirements broken most often"</h2>
    <ol class="ranking" aria-label="Requirements broken most often">
      for i, it in @happened key i {
        <li>
          <p><b>{it.earlier}</b> " must come before " <b>{it.later}</b></p>
          <p class="because">{it.reason}</p>
          <FrequencyBar frequency={it.frequency} most={@happened[0].frequency.times}/>
          <small class="ways muted">"{it.skipped} skipped, {it.reversed} reversed"</small>
        </li>
      }
    </ol>
    if @happened.is_empty() {
      <p class="muted">"Nobody has broken one."</p>
    } else if @unbroken_count > 0 {
      <p class="muted">
        "{@unbroken_count.with_noun("other has", "others have")} never been broken."
      </p>
    }
  </section>
}

pub view StepMistakes(title: Str, mistakes: List<StepMistake>, empty: Str) {
  live happened = mistakes.filter(it => it.frequency.times > 0)

  <section class="card stack">
    <h2>{title}</h2>
    <ol class="ranking" aria-label={title}>
      for i, it in @happened key i {
        <li>
          <p class="step-text">{it.text}</p>
          <FrequencyBar frequency={it.frequency} most={@happened[0].frequency.times}/>
        </li>
      }
    </ol>
    if @happened.is_empty() { <p class="muted">{empty}</p> }
  </section>
}

view FrequencyBar(frequency: Frequency, most: Int) {
  <div class="frequency">
    <Bar part={frequency.times} whole={most}/>
    <small>
      "{frequency.times.with_noun("time", "times")}, by "
      {frequency.apprentices.with_noun("apprentice", "apprentices")}
    </small>
  </div>
}
