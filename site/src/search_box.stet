// The Search box, and the list of joined classes that it narrows.
import calls
import ../../src/enrollment { JoinedClass }
import ../../src/search { Match, Phrase }
import ./joined_class { JoinedClassSection }
import ./layout { Empty }

pub view SearchableJobs(joined: List<JoinedClass>, may_search: Bool) {
  live has_box = may_search and joined.any(class => not class.jobs.is_empty())
  var typed: Phrase = ""

  if @has_box {
    <div class="small-form" role="search" data-never-store="">
      <label>
        "Search"
        <input type="search" maxlength="100" autocomplete="off" value={edit @typed}/>
      </label>
    </div>
  }

  // `is_blank` only spares a call. The server has the full test for a blank phrase.
  if @has_box and not @typed.is_blank() {
    <SearchResults joined={joined} typed={@typed}/>
  } else {
    for class in joined { <JoinedClassSection joined={class}/> }
  }
}

// Until a reply comes, the jobs stay as they were. Their quotes don't, since those were for another
// phrase.
view SearchResults(joined: List<JoinedClass>, typed: Phrase) {
  live latest = Server.search.jobs(typed)
  live shown = calls.keep_previous(@latest)

  if @latest.failure is some(error) {
    <p class="alert danger" role="alert">{error.message}</p>
  } else if @shown.value is some(:found(matches)) {
    classes = narrowed(joined, matches)
    for class in classes {
      <JoinedClassSection joined={class} matches={if @shown.is_stale { [] } else { matches }}/>
    }
    <div role="status">
      if classes.is_empty() {
        <Empty title="No jobs match">
          "A reason is searched only once you've broken it, or passed its job."
        </Empty>
      }
    </div>
  } else {
    for class in joined { <JoinedClassSection joined={class}/> }
  }
}

fn narrowed(joined: [JoinedClass], matches: [Match]) -> List<JoinedClass> {
  joined
    .map(class => JoinedClass {
      ..class,
      jobs: class.jobs.filter(job => matches.any(it => it.job_id == job.id)),
    })
    .filter(class => not class.jobs.is_empty())
}
