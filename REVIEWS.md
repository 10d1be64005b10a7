# Reviews

## 2027-01-09, at 6aeb271: no bug found

### What was tried
All of it was on the built server.
- README.md's first claim, strangers, misspelt and repeated fields, retries under one key, a second
  manager, and searches with odd text, bad escapes and bad cursors.
- About 50,000 random reports and replies, with follow-ups, notes, sending back, shared facts and
  expiry. Forms, jobs and searches were checked against the rules by a separate script. Most runs began
  on data that one of three older builds wrote (61f2a5a, 882fce5 and edca8a7).
- Waiting limits of two seconds and of a hundred years, and 3,000 forms that fell due while the server
  was down. Those all went out within 0.4 s of its start.
- A kill while eight customers corrected a shared answer, each on 50 claims. Nothing acknowledged was
  lost, and each customer's claims agreed.
- A second server on the same data (refused), data behind a link, and a journal that was cut short.
  After a clean stop that's refused. After a kill the server logs it, and goes on with what's left.
- The costliest lists of questions that the quotas allow. One such claim took up to 0.5 s to change.

Holds weren't left to run out, and the clock wasn't set back.

### For the owner to decide
Each of these was seen. Each follows from a gap or a rule that README.md or NOTES.md gives.

1. **Should repeating a shared answer on another claim stand by it?** Ann has two claims, and her `bank`
   is "GB00". A specialist sends it back on the first with "No such account.", and no form has gone out
   yet. Her second claim shows no reason, and she gives "GB00" there. The first now shows it as
   confirmed, the reason is gone, and sending it back again gets 409 `confirmed`. So she has stood by a
   wrong account, and may never have seen the objection.
2. **May a claim be closed on an answer that's still sent back?** Job `b` finishes, using `receipt`. Job
   `a` sends that back as "Forged.", is reopened by a correction to another answer, and finishes without
   it. The claim is `complete`, and closing it gets 200, while `receipt` has `is_valid: false` and that
   reason. The managers' list shows no sign of it.
3. **Should an answer that dropped a job's question count as used?** A job parks on `owns`, and on
   `landlord` if that's `no`. Bob says `yes`, and the job finishes with an empty `used`. He corrects it to
   `no`. The job stays finished, and nobody asks for his landlord.
4. **Rule 9 goes by account, and anyone may join.** Mia joins under a second name, and makes that account
   a specialist. She corrects an answer on her own claim, takes the reopened job from the second account,
   and reads its finding, "Looks like fraud". No route removes a manager who does this.
5. **A shared answer can be refused far below 64 MiB,** which is the only size that README.md and
   NOTES.md give for that. Ann has 24 open claims of 20 jobs, and the manager's view of each is 0.23 MB.
   Each job is parked on five facts, and on a sixth in 45 different cases of those. Her shared `bank`, on a
   further small claim, gets 422 `over_cpu`, and nothing is saved. With 25 facts and 25 cases, and names of
   64 bytes, six claims are enough. These lists are unlikely: with 49 claims whose jobs have 50 plain
   questions or simple follow-ups, the answer took 0.11 s at most.
6. **A stranger can stop customers from answering.** With `STET_MEMORY=512M` and 100 facts, 58 new
   accounts filled the server in 21 s, and Ann's next answer got 507. One account can also fill half of
   that memory with stored responses, by sending `{"answers": {}}` under new idempotency keys. Other
   customers' retries of a write with a response over 2,000 bytes then get 409 `already_done`.

## 2027-01-09, at 2125849: one small bug

### The bug: a form can have nothing to answer, since its questions hang on each other
The facts `rents`, `reported` and `repaired` have the choices `yes` and `no`, and `receipt` is free text.
The kind has jobs `a` to `d`, and a waiting limit of 5 seconds. Nobody examines `d`. Below, "if x" means
`"only_if": {"x": "yes"}`.

1. Ann opens a claim, and answers `receipt` with "1041".
2. Job `a` parks, using `receipt`, on `rents`, `reported` if `rents`, and `repaired` if `rents`. At the
   limit, that goes out as round 1. The other steps all come within the next 5 seconds.
3. Job `b` parks on `rents`, `reported`, and `repaired` if `rents` and `reported`.
4. Job `c` parks on `rents`, `repaired`, and `reported` if `rents` and `repaired`.
5. Ann corrects `receipt` to "1047", which reopens `a`. In a second reply, she answers `rents` with `yes`.

**The right answer** is a null `form` and `in_review` until round 2, or else a form with a question that
applies. README.md says that "a `form` is null if there's nothing to answer", and that a question with
`only_if` "applies only when the answers match one of them".

**The program** gives a form of just `reported`, only if `repaired` is `yes`, and `repaired`, only if
`reported` is `yes`. Neither applies, so Ann has nothing to fill in, yet the managers' list says
`with_customer`. That survives a restart, and lasts until the next round, which asks for both. Nothing is
lost, and it's rare: none of about 72,000 random forms was like this, though 24 of them had a question that
no way of filling in the form could reach.

### What was tried
This looked where the last review didn't. All but the clock was on the built server.
- Holds that ran out in real time, across a kill: renewed, renewed by a retry (which doesn't count), raced
  for, and finished late.
- The clock set forward and back by hours and days, in simulated tests that aren't committed.
- 160,000 random steps on claims of five jobs, with a customer who goes only by her form. Filling in all
  that applied never left her a question in the same round.
- 29,500 claims, with about 60 searches checked by a separate script, a queue that was nearly all held, and two
  timed rounds on each claim. Also lists and a restart (2.2 s) with 100 claims of nearly the largest size.
- Writes that fail for lack of room and then recover, and a data folder replaced while in use. Also 24
  stops and kills, each just after a rewrite of the journal began. Nothing acknowledged was lost.
- Huge keys, NUL, half surrogates, nulls, other content types and odd paths. Also races on the 50 open
  claims, the allowance of replies and one idempotency key.

### For the owner to decide
Each of these was seen, and none is ruled out. They're numbered on from the last review's.

7. **Should a follow-up come after the questions that decide it?** Job `a` parks on `rents`, and on
   `contact` if that's `yes`. Job `b` does the same with `shares_wall`. The form lists `rents`, `contact`
   and then `shares_wall`. Ann works down it, says `no`, skips `contact` and says `yes`, so her form comes
   back with `contact`.
8. **May a prompt be reworded while it's on a form?** Ann's form asks "Do you own the home?". Mia changes
   that to "Do you rent the home?" and gets 200. Ann sends `yes`, and it's filed as valid, with no sign of
   which words she saw.
9. **Should closing check that the claim is as the manager read it?** Mia reads the finding "Pay 100.".
   Ann corrects her receipt, and the job is finished again with "Pay 9000.". Mia's close gets 200, and is
   final.
10. **Should a finished job ever be done again without a correction?** A job finishes with "No receipt, so
    refused.", and Ann then gives her first `receipt`. The job stays finished, taking it gets 409
    `not_ready`, and the claim can be closed. No route lets a manager reopen it.
11. **Should customers see the briefs?** A stranger joins, and `GET /kinds` shows her that the `fraud` job
    is told to "Refer anything over 5,000."
12. **Does a clock that's put right need handling?** It runs two days fast, and is then set back. A job
    that was taken meanwhile was still held a day later, and a form with a limit of a day hadn't gone out
    after 49 hours. A question about an answer that seemed to expire stayed on the form, with no reason and
    beside `is_valid: true`, until Ann next replied.
