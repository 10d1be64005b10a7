// Draws histories of one claim, and tries every way of filling in its form after each step. It goes
// only by what the customer is shown, and knows nothing of when a round is due.
import ../answer { Statement }
import ../case_file { CaseFile }
import ../catalog { Kind, PlannedJob }
import ../form { CasesByFact }
import ../job { Outcome, Report, Used }
import ../question { Conditions, Questions }

type Fact = owns | is_insured | is_damp
type Specialty = a | b | c

// A question, and the answer that it needs to the one before it.
data Ask { fact: Fact, if_previous: Bool? }
type Asks = List<Ask> where 1 <= it.size <= 3

// A job that's parked `using` an answer is reopened when that's corrected. One that sends back
// does so with its first question.
type Step =
  | park(Specialty, Asks, using: Fact?)
  | answer(Fact, is_yes: Bool, expires: Bool)
  | send_back(Specialty, Asks)
  | cannot_answer(Fact)
  | wait_an_hour

type Steps = List<Step> where 4 <= it.size <= 20

fn choice(is_yes: Bool) -> Text {
  if is_yes { "yes" } else { "no" }
}

fn park(
  edit file: CaseFile,
  specialty: Str,
  asks: [Ask],
  using: Fact?,
  now: Moment,
  sends_back: Bool = false,
) {
  var questions = Questions(), used = Used()
  for at, ask in asks {
    if at == 0 and sends_back {
      questions.send_back(ask.fact.name, file.answers.get(ask.fact.name)?.version else 1, "Why?")
      continue
    }

    var only_if = Conditions()
    if at > 0 and ask.if_previous is some(is_yes) {
      only_if[asks[at - 1].fact.name] = choice(is_yes)
    }

    questions.add(ask.fact.name, only_if) catch :contradictory { return }
  }

  if using is some(fact) and file.answers.get(fact.name) is some(given) and given.is_valid(now) {
    used[fact.name] = given.version
  }

  file.take_job(specialty, "sam", holder_has_specialty: false, now: now) catch :not_ready { return }
  file.examine_job(
    specialty,
    Report { specialist: "sam", used, outcome: :park(questions) },
    now,
  ) catch :stale_send_back(_) | :confirmed(_) {}
}

// Each fact that isn't in `given` is answered either way, or left blank.
fn fillings(given: Conditions) -> List<Conditions> {
  var all: List<Conditions> = [given]
  for fact in Fact.all.filter(fact => not given.has(fact.name)) {
    for filled in copy all {
      for is_yes in [true, false] {
        var more = copy filled
        more[fact.name] = choice(is_yes)
        all.push(more)
      }
    }
  }

  all
}

fn asks_for(form: CasesByFact, fact: Fact, filled: Conditions) -> Bool {
  form.get(fact.name) is some(cases)
    and cases.any(case => case.all((parent, value) => filled.get(parent) == value))
}

fn asks_no_more(later: CasesByFact, earlier: CasesByFact, given: Conditions) -> Bool {
  fillings(given).all(
    filled => Fact.all.all(
      fact => asks_for(earlier, fact, filled) or not asks_for(later, fact, filled)
    )
  )
}

test "between rounds, a form asks for no more than it last did, or than it did when it was sent" (
  first: Asks,
  steps: Steps,
) {
  kind = Kind {
    jobs: Specialty.all.map(specialty => PlannedJob { specialty: specialty.name, brief: "Look." }),
    waiting_limit_seconds: 3_600,
  }

  var now = Moment.epoch(), file = CaseFile("flood", kind, "Wet.", now)
  var sent = file.shown_cases(), given_since = Conditions()
  opening: List<Step> = [:park(:a, first, none), :wait_an_hour]
  for step in opening + steps {
    (last, rounds) = (file.shown_cases(), file.form.rounds.size)
    match step {
      :park(specialty, asks, using) => park(edit file, specialty.name, asks, using, now)
      :answer(fact, is_yes, expires) => {
        expires_at = if expires { some(now + 30m) } else { none }
        statement = Statement { value: choice(is_yes), expires_at }
        file.reply(Map.of_pairs([("{fact.name}", statement)]), :this_claim, now)
        given_since[fact.name] = choice(is_yes)
      }
      :send_back(specialty, asks) =>
        park(edit file, specialty.name, asks, none, now, sends_back: true)
      :cannot_answer(fact) => {
        statement = Statement { value: none, note: "no", expires_at: none }
        file.reply(Map.of_pairs([("{fact.name}", statement)]), :this_claim, now)
        given_since[fact.name] = "neither"
      }
      :wait_an_hour => {
        now += 1h
        file.catch_up(now)
      }
    }

    if file.form.rounds.size > rounds {
      (sent, given_since) = (file.shown_cases(), Conditions())
    } else {
      still_valid = given_since.filter((fact, _) => file.answers[fact].is_valid(now))
      expect asks_no_more(file.shown_cases(), last, still_valid)
      expect asks_no_more(file.shown_cases(), sent, given_since)
    }
  }
}
