// Lets an instructor answer her own draft. It's marked here in the page, and nothing is saved.
import ../../share/review
import ../../src/drafts
import ../../src/jobs
import ./board { Board }
import ./job_frame { JobFrame }
import ./verdict { Verdict, go_to_verdict }

view PreviewScreen(id: Text) at "/jobs/{id}/preview" in JobFrame {
  live job = await Server.jobs.heading(id)
  live draft = await Server.drafts.get(id)
  var chosen = List<Text>()
  var checked: List<Text>? = none
  live choices = review.shuffled(@draft, id)
  live answer = review.in_order(@choices, @chosen).map(step => step.id)
  live reviewed = @checked.map(ids => review.review(@draft, ids))

  fn check() {
    @checked = @answer
    go_to_verdict()
  }

  <p class="alert">
    "This is your draft as an apprentice would see it. Nothing that you try here is saved."
  </p>
  if not @job.details.briefing.is_blank() { <p class="briefing">{@job.details.briefing}</p> }
  if @reviewed is some(found) { <Verdict reviewed={found} caption="Preview"/> }
  <Board choices={@choices} answer={@answer} last={@reviewed} on.change={@chosen = value}>
    <button class="primary end" disabled={@answer.is_empty()} on.click={check()}>
      "Check my order"
    </button>
  </Board>
}
