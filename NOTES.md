# Notes

## Open questions about the spec
None.

## Rules that must always hold
"I" is the customer.

1. I'm never asked for something that's on file and still valid on that claim.
2. I get one form, with each question once, and none that my other answers have made irrelevant. Its
   first question applies, whatever else I answer.
3. My form goes out as soon as every available job has been examined or its oldest question has
   waited its limit, and not before.
4. If I fill in my form as it was sent, I'm asked for nothing more until a new round is counted. Between
   rounds a form may ask for less, but no way of filling it in comes to need a further answer.
5. No job is forgotten: a parked job has a question that I've been asked or will be, and it wakes as
   soon as it has none.
6. When I correct an answer, the jobs that used it are reopened, and no others. No finding rests on
   an answer that I've since changed.
7. When I'm asked again for an answer that hasn't expired, I'm told why. I stand by it only on a claim
   that shows me why, and once I have, nobody can send it back on that claim.
8. No claim is closed with an answer still sent back, unless the manager says so.
9. Only I, the managers and the specialists who work on my claim can see it. Only I can answer, or
   change what my answer says.
10. Nobody reads the findings of their own claim, even by searching, or closes it.
11. Only managers, and specialists who may work on a job, can read its brief.
12. Only someone who has a job's specialty can keep others from taking it.
13. A search never lists a claim that lacks the text, and changes nothing.
14. An answer or a finding that the service has acknowledged is never lost.

## Other rules
These are the ones that neither SPEC.md nor README.md gives.

### Jobs
- A claim has one job for each specialty, and jobs don't depend on each other. It keeps the jobs and the
  waiting limit that its kind had when it was opened.
- A job is "available" while it's ready, whether or not a specialist holds it.
- A hold lasts an hour, and after that until someone else takes the job. Taking it again renews it. While
  its holder lacks the job's specialty, it's as if the hour were up. If they're given the specialty back
  before anyone takes the job, the rest of the hour counts again.
- A job that's parked with nothing to wait for goes straight back to the queue.
- A condition names a choice of an earlier question in the same list, and inherits that question's
  conditions. If the fact is there twice, the nearer one counts.

### Answers
- An answer is text, such as a link to a document. A customer may answer part of a form, or a fact that
  nobody asked for, until the claim is closed. One bad answer refuses the whole reply. A reply that has
  `answers` or `cannot_answer` but names no fact gets 200, and files nothing.
- A note is an answer in every way, even for a fact with choices. It matches no choice, so the follow-ups
  that hang on it are dropped.
- A correction is an answer whose text differs, byte for byte, from the last one, even if that had
  expired. So is going between a note and a value, or changing an answer back. Sending the same again
  renews it and reopens nothing.
- A correction also reopens a parked job that used the answer, and withdraws its questions. Neither
  expiry nor sending back reopens a job that used it.

### Sending back and standing by
- Sending an answer back is the only way to ask again while it's valid. On that claim it's then as if it
  had expired, but keeps its text and version, and the customer's other claims go on using a shared one.
  The park is accepted or refused as a whole, and may also ask for the same fact without sending it back.
- An answer has one reason for each job that sent it back, which is that job's latest. Reasons show at
  once, and a further one starts no round. They outlast an expiry and their jobs, and end only when the
  customer corrects the answer on any claim, or stands by it on this one.
- Repeating a shared answer renews it on all of the customer's open claims, but stands by it only on the
  one that they reply on. It stays confirmed there through expiry and renewal. Any correction makes a new
  version, which can be sent back.

### Forms and rounds
- A released form appears on the customer's claim, and isn't mailed. Every release counts as a round. A
  second form may go out while the first is unanswered. It replaces the first, and carries over what's
  unanswered.
- While a job is parked, its question comes back and waits like a new one if the answer to it expires,
  or if the answer that dropped it is corrected. If the server is down at an expiry, the wait begins once
  it's back.
- Asking for a question that's on the form, in the same cases or fewer, starts no round. A need in any
  further case waits like a new question, and meanwhile the form asks for the cases that were sent and
  are still needed. Further cases include those that the form has stopped asking for. They also include
  "always", which a question's cases never add up to, even if they cover every choice.
- A fact has one wait, from when any job first needs a further case until none does. It ends with no
  round if the fact is answered, the need goes away, or an answer makes the form ask for all that's
  needed. If that answer is then corrected, the need waits afresh.
- A question leaves the form, with the cases that hang on it, if it could apply only through a question
  that hasn't been sent, or through others that in turn hang on it. That goes by the facts that its cases
  name, and not by the choices. It then waits like a new one, and comes back only in a round.
- The "earliest" question on a form is the one that began to wait first, and then goes by the order of the
  jobs and of their lists. One that leaves the form and begins a new wait goes to the end. A question that
  names itself is placed like those that name each other.

### Requests and quotas
- Anyone may join as a customer, at 600 accounts an hour from one address. Accounts are never deleted.
- A fact's new validity applies only to later answers.
- `despite_sent_back` may also be `false`, or another usual word for either, such as `1` or `no`. Any
  other value gets 400.
- A name is 1 to 64 lower-case letters, digits or underscores. An answer or a note has at most 1,000
  bytes, a reason 500, and other text 2,000. None may be blank.
- Quotas: 500 facts of 50 choices, 500 kinds of 20 jobs, 50 questions for a job, 100 specialties for a
  member, 50 open claims for a customer and 1,000 versions of an answer.
- A customer has an allowance of 5,000 replies, which refills over a day and at a restart. A reply with
  a shared fact counts once for each of their open claims. Refused and repeated replies count too.
  Past the allowance, a reply gets 429 and a Retry-After.
