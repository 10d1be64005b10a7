# Reviews

## 2027-01-09, at 6aeb271: no bug found

### What was tried
All of it was on the built server.
- README.md's first claim, strangers, misspelt and repeated fields, retries under one key, a second
  manager, and searches with odd text, bad escapes and bad cursors.
- About 50,000 random reports and replies, with follow-ups, notes, sending back, shared facts and
  expiry. Forms, jobs and searches were checked against the rules by a separate script. Most runs began
  on data that one of three older builds wrote (61f2a5a, 882fce5 and edca8a7).
- Waiting limits of two seconds and of a hundred years, and 3,000 forms that fell due while the server
  was down. Those all went out within 0.4 s of its start.
- A kill while eight customers corrected a shared answer, each on 50 claims. Nothing acknowledged was
  lost, and each customer's claims agreed.
- A second server on the same data (refused), data behind a link, and a journal that was cut short.
  After a clean stop that's refused. After a kill the server logs it, and goes on with what's left.
- The costliest lists of questions that the quotas allow. One such claim took up to 0.5 s to change.

Holds weren't left to run out, and the clock wasn't set back.

### For the owner to decide
Each of these was seen. Each follows from a gap or a rule that README.md or NOTES.md gives.

1. **Should repeating a shared answer on another claim stand by it?** Ann has two claims, and her `bank`
   is "GB00". A specialist sends it back on the first with "No such account.", and no form has gone out
   yet. Her second claim shows no reason, and she gives "GB00" there. The first now shows it as
   confirmed, the reason is gone, and sending it back again gets 409 `confirmed`. So she has stood by a
   wrong account, and may never have seen the objection.
2. **May a claim be closed on an answer that's still sent back?** Job `b` finishes, using `receipt`. Job
   `a` sends that back as "Forged.", is reopened by a correction to another answer, and finishes without
   it. The claim is `complete`, and closing it gets 200, while `receipt` has `is_valid: false` and that
   reason. The managers' list shows no sign of it.
3. **Should an answer that dropped a job's question count as used?** A job parks on `owns`, and on
   `landlord` if that's `no`. Bob says `yes`, and the job finishes with an empty `used`. He corrects it to
   `no`. The job stays finished, and nobody asks for his landlord.
4. **Rule 9 goes by account, and anyone may join.** Mia joins under a second name, and makes that account
   a specialist. She corrects an answer on her own claim, takes the reopened job from the second account,
   and reads its finding, "Looks like fraud". No route removes a manager who does this.
5. **A shared answer can be refused far below 64 MiB,** which is the only size that README.md and
   NOTES.md give for that. Ann has 24 open claims of 20 jobs, and the manager's view of each is 0.23 MB.
   Each job is parked on five facts, and on a sixth in 45 different cases of those. Her shared `bank`, on a
   further small claim, gets 422 `over_cpu`, and nothing is saved. With 25 facts and 25 cases, and names of
   64 bytes, six claims are enough. These lists are unlikely: with 49 claims whose jobs have 50 plain
   questions or simple follow-ups, the answer took 0.11 s at most.
6. **A stranger can stop customers from answering.** With `STET_MEMORY=512M` and 100 facts, 58 new
   accounts filled the server in 21 s, and Ann's next answer got 507. One account can also fill half of
   that memory with stored responses, by sending `{"answers": {}}` under new idempotency keys. Other
   customers' retries of a write with a response over 2,000 bytes then get 409 `already_done`.
