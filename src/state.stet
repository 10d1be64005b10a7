// The stored data, and the rules that it follows. Rows are kept in memory, and each change is
// synced to a log on disk before its response is sent.
import server/private_rows { Private }
import server/saved_state { Tx }
import server/store
import ./answer { Statement }
import ./case_file { CaseFile }
import ./catalog { Fact, Kind, Specialties }
import ./job { Status }

// The role of a member who is a manager. Everyone else has 0.
pub const manager_role = 1

// What a row holds, for claims.
pub spec fn file_in(stored: Private<CaseFile>) -> CaseFile {
  stored.read(private_rows.read_as(stored.owner)) else never
}

pub data ClaimIndexes {
  customer: store.Index<Text>,
  open: store.Index<Text>,   // the customer, until the claim is closed
  ready: store.Index<Text>,  // the specialty of each job that's ready
  catch_up_due: store.Due,   // when the timer next has to bring the claim up to date
}

pub ClaimIndexes is store.Indexes<Text, Private<CaseFile>> {
  fn add_keys(edit self, _id: Text, stored: Private<CaseFile>) {
    claim every at: Moment {
      @catch_up_due.index.has(at)
        == ((old @catch_up_due).index.has(at) or file_in(stored).catch_up_at() == at)
    }

    // No claim falls behind the clock without the timer being due for it.
    claim every now: Moment {
      if file_in(stored).is_behind(now) {
        any at: Moment { at <= now and @catch_up_due.index.has(at) }
      }
    }

    claim every member: Text {
      @open.has(member)
        == ((old @open).has(member) or (member == stored.owner and not file_in(stored).is_closed))
    }

    claim every specialty: Text {
      @ready.has(specialty)
        == ((old @ready).has(specialty)
          or file_in(stored).jobs.get(specialty)?.status == Status.ready)
    }

    @customer.add(stored.owner)
    if not stored.read_for_index(@open).is_closed { @open.add(stored.owner) }
    for specialty, job in stored.read_for_index(@ready).jobs {
      if job.status is :ready { @ready.add(specialty) }
    }

    @catch_up_due.add(stored.read_for_index(@catch_up_due).catch_up_at())
  }
}

// A customer's latest statement about each shared fact.
pub type Profile = Map<Text, Statement>

pub type State {
  pub facts: store.Table<Text, Fact> = store.Table(),               // by name
  pub kinds: store.Table<Text, Kind> = store.Table(),               // by name
  pub specialists: store.Table<Text, Specialties> = store.Table(),  // by member

  // By id, which puts the oldest first. A row's owner is the customer.
  pub claims: store.Table<Text, Private<CaseFile>, store.InMemory, ClaimIndexes> = store.Table(),
  pub profiles: store.Table<Text, Private<Profile>> = store.Table(),  // by customer
}

pub State is store.Tables

pub spec fn State.is_shared(self, name: Str) -> Bool { @facts.row(name)?.is_shared == true }

// The customer's latest statement about a shared fact, on whichever claim they made it.
pub spec fn State.latest(self, customer: Str, name: Str) -> Statement? {
  stored = try @profiles.row(customer)
  (stored.read(private_rows.read_as(stored.owner)) else never).get(name)
}

// Whether the claim has just the latest statement about each shared fact, unless it's closed. It
// has none about a fact that isn't in the catalog, since that could be added as a shared one.
pub spec fn State.is_in_step(self, customer: Str, file: CaseFile) -> Bool {
  file.is_closed or every name: Text {
    match (file.answers.get(name), @latest(customer, name)) {
      (some(answer), some(latest)) => answer.says(latest) and answer.expires_at == latest.expires_at
      (some(_), none) => @facts.row(name)?.is_shared == false
      (none, latest) => latest is none
    }
  }
}

// Whether each customer's open claims agree on every shared fact.
pub spec fn State.shares_answers(self) -> Bool {
  (every id: Text {
    if @claims.row(id) is some(row) { @is_in_step(row.owner, file_in(row)) }
  })
    and every customer: Text {
      every name: Text { @latest(customer, name) is none or @is_shared(name) }
    }
}

pub proof fn new_state_shares_answers() { claim State {}.shares_answers() }

// No claim's form asks for a shared fact that its customer has given on any claim and is still
// valid, unless it's been sent back on that claim.
pub proof fn shared_fact_is_asked_once(state: State, id: Str, name: Str) {
  require state.shares_answers()
  claim if state.claims.row(id) is some(row)
      and state.latest(row.owner, name) is some(given)
      and file_in(row).form.questions.has(name) {
    (given.expires_at is some(end) and end <= file_in(row).settled_at)
      or file_in(row).answers.get(name)?.standing is some(:sent_back(_, _))
  }
}

// No finding on an open claim rests on a shared answer that's since been changed on any claim.
pub proof fn shared_answer_is_current(state: State, id: Str, name: Str) {
  require state.shares_answers(), state.is_shared(name)
  claim if state.claims.row(id) is some(row) and not file_in(row).is_closed {
    every _, job in file_in(row).jobs {
      if job.status is not :ready and job.used.get(name) is some(version) {
        file_in(row).answers.get(name) is some(used)
          and used.version == version
          and state.latest(row.owner, name) is some(latest)
          and used.says(latest)
      }
    }
  }
}

// For a name that was checked against the catalog when it came in.
pub fn State.fact(self, name: Str) -> Fact {
  @facts.get(name) else panic("a fact is never removed")
}

// Saves a claim that's been edited.
pub fn State.save(edit self, id: Str, take file: CaseFile) {
  claim identical(self, State { ..old self, claims: @claims })
    and @claims.differs_only_at(old @claims, id)
  claim (old @claims).row(id) is some(earlier)
    and @claims.row(id) is some(later)
    and later.owner == earlier.owner
    and identical(file_in(later), old file)

  customer = @claims.read(id, stored => copy stored.owner) else panic("the claim was just read")
  @claims.put(id, Private(customer, file))
}

pub const database = saved_state.Database<State>.new()

pub State is saved_state.Stored {
  keeps_members = true

  // This runs after every change, whichever route or job made it. If a rule is broken, nothing is
  // saved. A rule with a message is a quota, and breaking it gets 409. It's proved that no route or
  // job breaks the others.
  fn rules(before: State, after: State, edit tx: Tx) {
    // A new table won't compile until it's listed here.
    State { facts, kinds, specialists, claims, profiles } = after

    by_manager = tx.role >= manager_role
    managers_define_facts = tx.keeps_rule(
      "only managers define facts",
      facts.all_changes(before.facts, (_, _, _) => by_manager),
    )
    proved require managers_define_facts

    facts_stay = tx.keeps_rule(
      "a fact is never removed",
      facts.all_changes(before.facts, (name, _, _) => facts.has(name)),
    )
    proved require facts_stay

    facts_keep_meaning = tx.keeps_rule(
      "a fact keeps its choices and its sharing",
      facts.all_changes(before.facts, (_, earlier, later) => {
        old_fact = earlier else return true
        new_fact = later else return true
        new_fact.choices == old_fact.choices and new_fact.is_shared == old_fact.is_shared
      }),
    )
    proved require facts_keep_meaning

    tx.guard_rule(
      "there are at most 500 facts",
      facts.size() <= 500,
      message: "There are too many facts.",
    )

    managers_define_kinds = tx.keeps_rule(
      "only managers define kinds of claim",
      kinds.all_changes(before.kinds, (_, _, _) => by_manager),
    )
    proved require managers_define_kinds

    tx.guard_rule(
      "there are at most 500 kinds",
      kinds.size() <= 500,
      message: "There are too many kinds of claim.",
    )

    managers_appoint = tx.keeps_rule(
      "only managers appoint specialists",
      specialists.all_changes(before.specialists, (_, _, _) => by_manager),
    )
    proved require managers_appoint

    claims_stay_theirs = tx.keeps_rule(
      "a claim is made by its customer, and stays theirs",
      claims.all_changes(
        before.claims,
        (_, earlier, later) => later?.owner == (earlier?.owner else tx.user_id),
      ),
    )
    proved require claims_stay_theirs

    customers_answer = tx.keeps_rule(
      "only a claim's customer answers for it",
      claims.all_changes(before.claims, (_, earlier, later) => {
        old_row = earlier else return true
        new_row = later else return true
        if new_row.owner == tx.user_id { return true }
        reader = private_rows.read_as(new_row.owner)
        old_row.read(reader) is some(old_file)
          and new_row.read(reader) is some(new_file)
          and answer.are_only_sent_back(old_file.answers, new_file.answers)
      }),
    )
    proved require customers_answer

    managers_close = tx.keeps_rule(
      "only managers close claims",
      claims.all_changes(before.claims, (_, _, later) => {
        row = later else return true
        by_manager or row.read(private_rows.read_as(row.owner))?.is_closed != true
      }),
    )
    proved require managers_close

    others_close = tx.keeps_rule(
      "nobody closes their own claim",
      claims.all_changes(before.claims, (_, _, later) => {
        row = later else return true
        row.owner != tx.user_id or row.read(private_rows.read_as(row.owner))?.is_closed != true
      }),
    )
    proved require others_close

    closed_is_final = tx.keeps_rule(
      "a closed claim never changes",
      claims.all_old_rows(
        before.claims,
        row => row.read(private_rows.read_as(row.owner))?.is_closed != true,
      ),
    )
    proved require closed_is_final

    tx.guard_rule(
      "a customer has at most 50 open claims",
      claims.count_by(it => it.open, tx.user_id) <= 50,
      message: "You have too many open claims.",
    )

    profiles_are_own = tx.keeps_rule(
      "only its customer changes a profile",
      profiles.all_changes(
        before.profiles,
        (customer, _, later) => customer == tx.user_id and later?.owner == customer,
      ),
    )
    proved require profiles_are_own

    // This one is proved and never runs, since it would read all of a customer's claims. Only the
    // tests in state.tests skip the proof.
    if not tx.skips_proof {
      proved require if before.shares_answers() { after.shares_answers() }
    }
  }
}
