// A slow, plain version of one flood claim, written from the spec's words. It calls nothing of the
// server's, and main.tests compares the two. Time is in minutes, and every answer is yes or no.

pub type Topic = receipt | owns_home | landlord | damp

// A question, and the answer about owning the home without which it's irrelevant.
pub data Ask { topic: Topic, if_owns: Bool? = none }

pub data Work { status: Text = "ready", used: List<Topic> = [], asks: List<Ask> = [] }
pub data Given { topic: Topic, is_yes: Bool, at: Int }

pub data Model {
  now: Int = 0,
  jobs: List<Work> = List.filled(3, Work {}),
  history: List<Given> = [],
  waiting: List<(Topic, Int)> = [],
  sent: List<Topic> = [],
  rounds: Int = 0,
}

const waiting_limit = 60
const damp_lifetime = 24 * 60

pub fn Model.known(self, topic: Topic) -> Bool? {
  latest = try @history.last_where(given => given.topic == topic)
  if topic is :damp and @now >= latest.at + damp_lifetime { none } else { latest.is_yes }
}

fn Model.needs(self, ask: Ask) -> Bool {
  is_irrelevant = ask.if_owns is some(wanted) and @known(:owns_home) == some(not wanted)
  @known(ask.topic) is none and not is_irrelevant
}

fn Model.is_wanted(self, topic: Topic) -> Bool {
  @jobs.any(
    job => job.status == "parked" and job.asks.any(ask => ask.topic == topic and @needs(ask))
  )
}

fn Model.update(edit self) {
  for i in 0..@jobs.size {
    if @jobs[i].status == "parked" and not @jobs[i].asks.any(ask => @needs(ask)) {
      @jobs[i].status = "ready"
    }
  }

  wanted = Topic.all.filter(topic => @is_wanted(topic))
  @sent.retain(topic => wanted.has(topic))
  @waiting.retain(((topic, _)) => wanted.has(topic))
  for topic in wanted {
    if not @sent.has(topic) and not @waiting.any(((other, _)) => other == topic) {
      @waiting.push((topic, @now))
    }
  }

  (_, oldest) = @waiting.first() else return
  if @jobs.all(job => job.status != "ready") or @now >= oldest + waiting_limit {
    @sent = wanted
    @waiting = []
    @rounds += 1
  }
}

pub fn Model.answer(edit self, topic: Topic, is_yes: Bool) {
  if @history.last_where(given => given.topic == topic)?.is_yes == some(not is_yes) {
    for edit job in @jobs {
      if job.used.has(topic) { job.status = "ready" }
    }
  }

  @history.push(Given { topic, is_yes, at: @now })
  @update()
}

// The job is finished if it has nothing to ask.
pub fn Model.examine(edit self, job: Int, used: List<Topic>, asks: List<Ask>) {
  @jobs[job] = Work { status: if asks.is_empty() { "finished" } else { "parked" }, used, asks }
  @update()
}

pub fn Model.pass(edit self, minutes: Int) {
  for _ in 0..minutes {
    @now += 1
    if @waiting.any(((_, since)) => @now == since + waiting_limit) { @update() }
  }
}
