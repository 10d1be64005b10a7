# Notes

## Open questions about the spec
None.

## Rules that must always hold
1. I'm never asked for something that's on file and still valid on that claim.
2. I get one form, with each question once, and none that my other answers have made irrelevant.
3. My form goes out as soon as every available job has been examined or its oldest question has
   waited its limit, and not before.
4. No job is forgotten: a parked job has a question that I've been asked or will be, and it wakes as
   soon as it has none.
5. When I correct an answer, the jobs that used it are reopened, and no others. No finding rests on
   an answer that I've since changed.
6. Only I, the managers and the specialists who work on my claim can see it, and only I can answer.
7. An answer or a finding that the service has acknowledged is never lost.
8. If I fill in my form as it was sent, I'm asked for nothing more until a new round is counted. Between
   rounds a form may ask for less, but no way of filling it in comes to need a further answer.
9. Nobody reads the findings of their own claim, even by searching, or closes it.
10. Only someone who has a job's specialty can keep others from taking it.
11. When I'm asked again for an answer that hasn't expired, I'm told why.
12. Once I've stood by an answer, nobody can send it back on that claim.
13. Nobody but me changes what my answer says.
14. A search never lists a claim that lacks the text.
15. Searching changes nothing.
16. I stand by an answer only on a claim that shows me why it was sent back.
17. No claim is closed with an answer still sent back, unless the manager says so.
18. Only managers, and specialists who may work on a job, can read its brief.
19. If I have a form, its first question applies, whatever else I answer.

## Other rules
- A job is "available" while it's ready, whether or not a specialist holds it. A claim has one job for
  each specialty, and jobs don't depend on each other.
- Sharing is by fact. A manager says whether one is about a claim (a receipt) or about the customer (a
  bank account).
- The waiting limit belongs to the kind of claim. A claim keeps the limit and the jobs that it was
  opened with.
- A released form appears on the customer's claim. Nothing is mailed.
- A second form may go out while the first is unanswered. It replaces the first, and carries over what's
  unanswered.
- Every release counts as a round, including one that an expiry causes.
- An answer is text, such as a link to a document. It may be corrected until a manager closes the claim.
- A customer who can't answer gives a note instead, even for a fact with choices. It's an answer in every
  way, but matches no choice, so the follow-ups that hang on it are dropped.
- A specialist can ask again for a valid answer only by sending it back, with a reason, as they park. On
  that claim it's then as if it had expired, but keeps its text and version. Her other claims go on
  using a shared one.
- An answer has one reason for each job that sent it back, and a job's later reason replaces its earlier
  one. Reasons show at once, and a further one starts no round. They stay until she answers that fact
  on that claim or corrects it on any, even if it expires or those jobs move on.
- Giving the same answer to one that was sent back stands by it, only on the claim that she replies on.
  It stays confirmed there through expiry and renewal, until it's corrected. Changing it back makes a new
  version, which can be sent back.
- Repeating a shared answer renews it on her other claims. Where it was sent back it stays so, with its
  reasons and its question.
- A park that sends back is refused as a whole. Any stale answer, in `used` or sent back, is reported
  before a confirmed one. The list may also ask for the same fact without sending it back.
- A customer may answer part of a form, or a fact that nobody asked for. One bad answer refuses the
  whole reply. A reply that has `answers` or `cannot_answer` but names no fact gets 200, and files nothing.
- A correction is an answer whose text differs, byte for byte, from the last one, even if that had
  expired. So is going between a note and a value. Sending the same again renews it and reopens nothing.
- Neither expiry nor sending back reopens a job that used the answer. If an answer that a parked job
  asked for expires, its question comes back at that moment, and goes out like a new one. If the server
  is down then, its wait begins once the server is back.
- A job used only the answers that its specialist named. One that dropped a question of the job's
  isn't added for them.
- A correction also reopens a parked job that used the answer, and withdraws its questions.
- A dropped question comes back, in a new round, if its job is still parked when the answer that
  dropped it is corrected.
- Asking for a question that's on the form, in the same cases or fewer, doesn't start another round.
- A question's cases never add up to "always". If a form asks for a landlord when `owns` is `yes` and
  also when it's `no`, a need with no condition is still a further case.
- A need for a sent question in further cases waits like a new question, from the moment that it arises.
  Meanwhile the question stays on the form for the cases that were sent, while a job still needs it in
  those. A fact has one wait, which lasts for as long as any job has such a need.
- That wait ends with no round if the fact is answered, the need goes away, or an answer makes the form
  ask for all that's needed. If that answer is then corrected, the need waits afresh.
- Once a form has come to ask for less, it takes a round to ask for the rest again.
- A form that was stored before its cases were recorded counts as sent just as it was shown then.
- A sent question leaves the form if the only jobs that still need it make it hang on a question that
  hasn't been sent. It then waits like a new one, and comes back only in a round.
- Questions that can come to apply only through each other leave the form too, along with the cases that
  hang on them. That goes by the facts that their cases name, and not by the choices. A form that was
  stored with such questions keeps them, last, until its claim's next answer, report or round.
- The "earliest" question on a form is the one that began to wait first, and then goes by the order of the
  jobs and of their lists. One that leaves the form and begins a new wait goes to the end. A question that
  names itself is placed like those that name each other.
- A job that's parked with nothing to wait for goes straight back to the queue.
- A condition names a choice of an earlier question in the same list, and inherits that question's
  conditions. If the fact is there twice, the nearer one counts.
- `despite_sent_back` may also be `false`, or another usual word for either, such as `1` or `no`. Any
  other value gets 400.
- A hold lasts an hour, and after that until someone else takes the job. Taking it again renews it.
- While a holder lacks the job's specialty, the hold is as if its hour were up. If they're given the
  specialty back before anyone takes the job, the rest of the hour counts again.
- A manager's search looks in a claim's description, in the value or note of each answer on file, valid
  or not, and in each job's finding. A reopened job keeps its finding until it's next finished or parked.
  Nothing else is searched, and nor are the findings of her own claim. That's still found by its
  description and answers, and other managers search all of it.
- The whole text has to be inside one of those, anywhere. A to Z match in either case, and every other
  character matches only itself. The text has 1 to 100 bytes, and isn't blank.
- A search lists each claim that has the text once, as the plain list does and in its order, however many
  claims are stored. A page may be short or empty while its `next` isn't null.
- Anyone may join as a customer, at 600 accounts an hour from one address. Nobody assesses their own
  claim.
- Facts, claims and accounts are never deleted. A fact's choices and sharing can't change, and a new
  validity applies only to later answers.
- A name is 1 to 64 lower-case letters, digits or underscores. An answer or a note has at most 1,000
  bytes, a reason 500, and other text 2,000. None may be blank.
- Quotas: 500 facts of 50 choices, 500 kinds of 20 jobs, 50 questions for a job, 100 specialties for a
  member, 50 open claims for a customer and 1,000 versions of an answer.
- A shared answer that would pass the store's 64 MiB is refused, and changes nothing. Jobs that wait for
  it stay parked.
- A customer has an allowance of 5,000 replies, which refills over a day and at a restart. A reply with
  a shared fact counts once for each of their open claims. Refused and repeated replies count too.
  Past the allowance, a reply gets 429 and a Retry-After.
