// The answer that an apprentice is putting together, which is kept on their device.
import json { Json }
import storage
import ../../share/procedure { Step }
import ../../share/review

// The ids of the steps that have been chosen so far, and the version that they were chosen at. The
// default version is only for reading an answer that an older release saved without one, which is
// safe to use only while its job is still at the first.
data UnfinishedAnswer { ids: List<Text> = [], version: Int = 1 }

UnfinishedAnswer is Json

// It lasts through a reload, but everyone starts a new version afresh. `job_id` is read only once,
// so the view that has this needs it as a key.
pub helper unfinished_answer(job_id: Text, version: Int, choices: List<Step>) {
  live saved = storage.slot("answer-{job_id}", UnfinishedAnswer { ids: [], version })
  live is_current = @saved.value.version == version

  pub live ids: List<Text> = if @is_current {
    review.in_order(choices, @saved.value.ids).map(step => step.id)
  } else {
    []
  }

  // Whether steps were chosen at another version, and none has been since.
  pub live was_emptied = not @is_current and not @saved.value.ids.is_empty()

  pub fn set(chosen: List<Text>) { @saved.set(UnfinishedAnswer { ids: chosen, version }) }
}
