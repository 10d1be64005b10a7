// One specialist's share of a claim.

pub type Status = ready | parked | finished

// How long a specialist has a job to themselves after taking it.
const hold_time = 1h

// After `until`, the specialist keeps the job only for as long as nobody else takes it.
pub data Hold { specialist: Text, until: Moment }

pub data Job { brief: Text, status: Status = :ready, hold: Hold? = none }

pub type Refusal = not_ready | taken | not_held

pub fn Job.is_held_by(self, specialist: Str) -> Bool {
  @status is :ready and @hold is some(hold) and hold.specialist == specialist
}

pub fn Job.is_open_to(self, specialist: Str, now: Moment) -> Bool {
  @status is :ready
    and not (@hold is some(hold) and hold.specialist != specialist and now < hold.until)
}

// Taking a job again renews the hold.
pub fn Job.hold_for(edit self, specialist: Str, now: Moment) {
  if @status is not :ready { fail Refusal.not_ready }
  if not @is_open_to(specialist, now) { fail Refusal.taken }
  @hold = Hold { specialist, until: now + hold_time }
}
