// The routes by which specialists find work and do it.
import error
import json { Json }
import server/http { Request, Response, SignedIn }
import server/verbs { Verbs }
import ./access
import ./case_file { CaseFile }
import ./catalog { Name, Prose }
import ./job { Outcome, Refusal, Report, Used }
import ./question { BadCondition, Conditions, Questions }
import ./state { database, State }
import ./views { Page, Paging }

pub fn add_routes(edit router: http.Router<Text>) {
  router.read("GET /queue/:specialty", list)
  router.read("GET /queue/:specialty/:id", show)
  router.write("POST /queue/:specialty/:id/take", take_job)
  router.write("POST /queue/:specialty/:id/finish", finish_job)
  router.write("POST /queue/:specialty/:id/park", park_job)
}

// Lists the jobs that the caller could take, with the oldest claim's first.
fn list(
  caller: SignedIn<Text>,
  request: Request,
  specialty: Name,
  paging: Paging,
) -> Page<views.Queued> {
  now = Clock.now()
  database.read(request, state => {
    access.check_specialty(state, caller, specialty)
    rows = state.claims.all_with_key(it => it.ready, specialty)
    page = rows.page(paging.from, paging.limit, (id, stored) => {
      file = try access.as_specialist(state, caller, specialty, stored)
      holder_has_specialty = access.holder_has_specialty(state, file, specialty)
      if file.jobs[specialty].is_open_to(caller.id, holder_has_specialty, now) {
        views.queued(id, file, specialty)
      } else {
        none
      }
    })

    Page { items: page.items, next: page.next }
  })
}

fn show(caller: SignedIn<Text>, request: Request, specialty: Name, id: Str) -> views.ForSpecialist {
  now = Clock.now()
  database.read(request, state => view(state, caller, specialty, id, now))
}

pub fn view(
  state: State,
  caller: SignedIn<Text>,
  specialty: Str,
  id: Str,
  now: Moment,
) -> views.ForSpecialist {
  file = access.find_as_specialist(state, caller, specialty, id)
  if not file.jobs[specialty].is_held_by(caller.id) { fail explain(:not_held) }
  views.for_specialist(id, file, specialty, now)
}

fn take_job(caller: SignedIn<Text>, request: Request, specialty: Name, id: Str) -> Response {
  database.write(request, caller, (state, tx) => {
    file = with_job_taken(state, caller, specialty, id, tx.now)
    state.save(id, file)
    http.json_of(200, views.for_specialist(id, file, specialty, tx.now))
  })
}

fn with_job_taken(
  state: State,
  caller: SignedIn<Text>,
  specialty: Str,
  id: Str,
  now: Moment,
) -> CaseFile {
  // Only someone who has a job's specialty can keep others from taking it, and only for their hour.
  claim if access.find_as_specialist(state, caller, specialty, id) returns found {
    succeeds
      == (found.jobs[specialty].status is :ready
        and not (found.jobs[specialty].hold is some(hold)
          and hold.specialist != caller.id
          and now < hold.until
          and state.specialists.row(hold.specialist) is some(theirs)
          and any each in theirs { each == specialty }))
  }

  var file = access.find_as_specialist(state, caller, specialty, id)
  holder_has_specialty = access.holder_has_specialty(state, file, specialty)
  file.take_job(specialty, caller.id, holder_has_specialty, now) catch refusal {
    fail explain(refusal)
  }

  file
}

data Finishing is Json { used: Used, finding: Prose }

fn finish_job(
  caller: SignedIn<Text>,
  request: Request,
  specialty: Name,
  id: Str,
  sent: Finishing,
) -> Response {
  hand_in(caller, request, specialty, id, sent.used, :finish(sent.finding))
}

type SendBackReason = Text
  where it.size <= 500 and not it.is_blank(), "must be 1 to 500 bytes, and not blank"

data NewSendBack is Json { version: Int, reason: SendBackReason }
data NewQuestion is Json { fact: Name, only_if: Conditions = Map(), send_back: NewSendBack? }
type NewQuestions = List<NewQuestion> where 1 <= it.size <= 50

// `used` has the answers that led to these questions.
data Parking is Json { used: Used = Map(), questions: NewQuestions }

fn park_job(
  caller: SignedIn<Text>,
  request: Request,
  specialty: Name,
  id: Str,
  sent: Parking,
) -> Response {
  // Facts are never removed and keep their choices, so what's checked here holds when it's saved.
  questions = database.read(request, state => {
    access.check_specialty(state, caller, specialty)
    read_questions(state, sent)
  })

  hand_in(caller, request, specialty, id, sent.used, :park(questions))
}

fn read_questions(state: State, sent: Parking) -> Questions {
  var questions = Questions()
  for at, new in sent.questions {
    _ = error.check_field(
      "questions[{at}].fact",
      state.facts.get(new.fact),
      "isn't a fact in the catalog",
    )
    if new.send_back is some(send_back) {
      if why_not_sent_back(new, sent.used, questions) is some(problem) {
        fail error.with_field(problem, "questions[{at}].send_back")
      }

      questions.send_back(new.fact, send_back.version, send_back.reason)
      continue
    }

    field = "questions[{at}].only_if"
    for name, choice in new.only_if {
      if not (state.facts.get(name) is some(fact) and fact.has_choice(choice)) {
        fail error.with_field(error.bad_request("must give each fact one of its choices"), field)
      }
    }

    questions.add(new.fact, new.only_if) catch problem {
      fail error.with_field(explain_condition(problem), field)
    }
  }

  questions
}

fn why_not_sent_back(new: NewQuestion, used: Used, earlier: Questions) -> error.Error? {
  if not new.only_if.is_empty() {
    error.bad_request("can't go with a condition")
  } else if used.has(new.fact) {
    error.bad_request("can't be about an answer that was used")
  } else if earlier.sent_back.has(new.fact) {
    error.bad_request("repeats an earlier one in the list")
  } else {
    none
  }
}

fn hand_in(
  caller: SignedIn<Text>,
  request: Request,
  specialty: Str,
  id: Str,
  used: Used,
  outcome: Outcome,
) -> Response {
  report = Report { specialist: caller.id, used, outcome }
  database.write(request, caller, (state, tx) => {
    var file = access.find_as_specialist(state, caller, specialty, id)
    file.examine_job(specialty, report, tx.now) catch refusal { fail explain(refusal) }
    state.save(id, file)
    http.json_of(200, views.for_specialist(id, file, specialty, tx.now))
  })
}

fn explain(refusal: Refusal) -> error.Error {
  match refusal {
    :not_ready => error.conflict("the job is parked or finished", code: "not_ready")
    :taken => error.conflict("another specialist has taken the job", code: "taken")
    :not_held => error.conflict("take the job first", code: "not_held")
    :stale_used(fact) => error.with_field(
      error.conflict("isn't on file at that version, or is no longer valid", code: "stale_answer"),
      "used.{fact}",
    )
    :stale_send_back(at) => error.with_field(
      error.conflict("isn't on file at that version, or has expired", code: "stale_answer"),
      "questions[{at}].send_back",
    )
    :confirmed(at) => error.with_field(
      error.conflict("the customer has stood by that answer", code: "confirmed"),
      "questions[{at}].send_back",
    )
  }
}

fn explain_condition(problem: BadCondition) -> error.Error {
  match problem {
    :not_asked_earlier => error.bad_request("must be about earlier questions in the list")
    :contradictory => error.bad_request("contradicts the conditions of those questions")
  }
}
