// Says whether the class has the draft that's in the editor, and offers to publish it.
import calls
import widgets/dialog
import widgets/toasts
import ../../share/procedure { Procedure }
import ../../src/jobs { JobHeading }
import ../../src/publishing { Difference }

table explanation(difference: Difference) -> Str {
  :unpublished => "This is a draft. Your class can't see it yet."
  :nothing     => "Your class has this version. Any changes that you make stay here until you publish them."
  :wording     => "You've changed some wording, which your class can't see yet."
  :marking     => "You've changed what passes, which your class can't see yet."
}

pub view PublishBar(job: JobHeading, draft: Procedure, difference: Difference) {
  live decision = calls.deciding_on(draft)

  fn publish() {
    if job.version > 0
        and not await dialog.confirm(
          "Publish version {job.version + 1}?",
          detail: "Everyone starts it afresh, even those who have passed. Their attempts at version {job.version} are kept.",
          accept: "Publish",
        ) {
      return
    }

    await Server.publishing.publish(job.id, @decision.seen)
    toasts.show("Published to {job.class_name}.", kind: :success)
  }

  fn discard() {
    if await dialog.confirm(
      "Go back to what your class has?",
      accept: "Discard",
      is_destructive: true,
    ) {
      await Server.publishing.discard_changes(job.id, @decision.seen)
    }
  }

  <div class="publish-bar row" class.pending={difference != :nothing}>
    <p>{explanation(difference)}</p>
    if difference is :wording | :marking {
      <button class="ghost" on.click={await discard()}>"Discard changes"</button>
      <button class.primary={difference == :marking} on.click={await publish()}>
        "Publish as version {job.version + 1}"
      </button>
    }
    if difference == :wording {
      <button class="primary" on.click={await Server.publishing.correct(job.id, @decision.seen)}>
        "Update and keep results"
      </button>
    }
    if difference == :unpublished {
      <button class="primary" on.click={await publish()}>"Publish to class"</button>
    }
  </div>
}
