// An instructor and her class act on one job at the same time. Whatever order the server takes
// their calls in, the replies and what's saved have to be what a plain model gives, one call at a
// time.
import calls { ExportCall }
import concurrency_check { Timing }
import sim
import tasks
import server/scenarios { TestClient }
import ./classes
import ./helpers/lessons { Lesson, answering, enrolled, open_job, safe_order }
import ./main { play }
import ./practice
import ./publishing

with scenarios

type Apprentice = ann | bo
type Version = Int where 1 <= it <= 2

// The second version adds that Barricade comes before Stop.
type Order = safe_in_both | safe_in_first | never_safe

type Move = close | reopen | publish | remove_ann | delete
data Answer { version: Version, order: Order }
type Request = teach(Move) | answer(Apprentice, Answer) | look(Apprentice)

// A mark is an attempt's version and number, and whether it passed.
type Mark = (Int, Int, Bool)
type Reply = done | refused(Text) | marks(List<Mark>)

// ## The model

data Model {
  version: Int = 1,
  is_open: Bool = true,
  is_deleted: Bool = false,
  is_ann_removed: Bool = false,
  marks: List<List<Mark>> = [[], []],  // by apprentice, newest first
}

fn Model.reply_to(edit self, request: Request) -> Reply {
  match request {
    :teach(move) => @teach(move)
    :answer(who, answer) => if @is_set_for(who) {
      @answer(who, answer)
    } else {
      :refused("not_found")
    }
    :look(who) => if @is_set_for(who) { :marks(@marks[Int(who)]) } else { :refused("not_found") }
  }
}

fn Model.is_set_for(self, who: Apprentice) -> Bool {
  not @is_deleted and not (who == :ann and @is_ann_removed)
}

fn Model.teach(edit self, move: Move) -> Reply {
  if @is_deleted and move != :remove_ann { return :refused("not_found") }
  match move {
    :close => @is_open = false
    :reopen => @is_open = true
    :publish => @version = 2
    :remove_ann => @is_ann_removed = true
    // She decided on the job as it first was.
    :delete if @is_open and @version == 1 => @is_deleted = true
    :delete => return :refused("changed_elsewhere")
  }

  :done
}

fn Model.answer(edit self, who: Apprentice, answer: Answer) -> Reply {
  if not @is_open { return :refused("forbidden") }
  if answer.version != @version { return :refused("changed_elsewhere") }
  is_passed = answer.order == :safe_in_both or (answer.order == :safe_in_first and @version == 1)
  number = @marks[Int(who)].count(mark => mark.0 == @version) + 1
  @marks[Int(who)].insert(0, (@version, number, is_passed))
  :done
}

// ## The server

fn steps_of(order: Order) -> Str {
  match order {
    :safe_in_both => "Barricade Stop Enter Sweep"
    :safe_in_first => safe_order
    :never_safe => "Enter Stop"
  }
}

// Each call is made up before the race, as it would be on a screen that's already open.
fn call_for(job: Lesson, ann_id: Str, request: Request) -> ExportCall<()>? {
  match request {
    :teach(:close) => Server.publishing.set_open(job.id, false)
    :teach(:reopen) => Server.publishing.set_open(job.id, true)
    :teach(:publish) => job.publishing()
    :teach(:remove_ann) => Server.classes.remove_apprentice(job.class_id, ann_id)
    :teach(:delete) => job.deleting()
    :answer(_, answer) => answering(job, steps_of(answer.order), version: answer.version)
    :look(_) => none
  }
}

fn send(client: TestClient, job: Lesson, call: ExportCall<()>?) -> Reply {
  {
    if call is some(mutation) {
      client.send(mutation)
      return :done
    }

    attempts = client.send(Server.practice.worksheet(job.id)).attempts
    :marks(attempts.map(it => (it.version, it.number, it.fault_count == 0)))
  } catch e {
    :refused(if e.code == "changed_elsewhere" { "changed_elsewhere" } else { e.kind.name })
  }
}

type Moves = List<Move> where it.size <= 3
type Answers = List<Answer> where it.size <= 3

const pace = Timing { gaps: [0s, 0s, 1ms, 5ms] }

test "calls that race have the effect of one at a time" (
  moves: Moves,
  desk: Answers,
  phone: Answers,
  bo_answers: Answers,
) {
  play(() => {
    job = open_job()
    apprentices = [enrolled(job, "ann"), enrolled(job, "bo")]
    ann_id = copy job.teacher.send(Server.classes.detail(job.class_id)).apprentices
      .filter(it => it.name == "ann")[0].id
    job.teacher.send(job.requiring("Barricade", "Stop"))

    // Ann is on two devices at once.
    scripts: List<List<Request>> = [
      moves.map(move => Request.teach(move)),
      desk.map(answer => Request.answer(:ann, answer)) + [Request.look(:ann)],
      phone.map(answer => Request.answer(:ann, answer)),
      bo_answers.map(answer => Request.answer(:bo, answer)),
    ]
    prepared =
      scripts.map(script => script.map(request => (request, call_for(job, ann_id, request))))
    clients = [copy job.teacher, copy apprentices[0], copy apprentices[0], copy apprentices[1]]
    var history = simulate(only: [], () => tasks.map_index(4, caller => {
      prepared[caller].map(
        ((request, call)) => concurrency_check.call(
          request,
          pace,
          _ => send(clients[caller], job, call),
        )
      )
    }))

    history.push(
      Apprentice.all.map(
        who => concurrency_check.call(
          Request.look(who),
          pace,
          _ => send(apprentices[Int(who)], job, none),
        )
      )
    )
    merged = concurrency_check.merge(history)
    expect merged.all(call => call.result is not none)
    expect concurrency_check.find_violation(
      Model {},
      merged,
      (model, call) => model.reply_to(call.request) == call.result,
    ) is none
  })
}
