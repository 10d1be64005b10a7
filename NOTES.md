# Notes

## Open questions about the spec
- **Does "on file" reach across a customer's claims?** Taken as: it depends on the fact. A manager
  says whether a fact is about one claim (a receipt) or about the customer (a bank account).
- **May a second form go out while the first is unanswered?** Taken as yes, since the spec's rule for
  a release has no exception. The new form replaces the old one, carries over what's unanswered, and
  counts as a round.
- **How late may an answer be corrected?** Taken as: until a manager closes the claim. Without an end,
  a new bank account would reopen claims that were paid years ago.
- **Is a receipt a file?** Taken as no. An answer is text, such as a link to the document.

## Rules that must always hold
1. I'm never asked for something that's on file and still valid.
2. I get one form, with each question once, and none that my other answers have made irrelevant.
3. My form goes out as soon as every available job has been examined or its oldest question has
   waited its limit, and not before.
4. No job is forgotten: a parked job has a question that I've been asked or will be, and it wakes as
   soon as it has none.
5. When I correct an answer, the jobs that used it are reopened, and no others. No finding rests on
   an answer that I've since changed.
6. Only I, the managers and the specialists who work on my claim can see it, and only I can answer.
7. An answer or a finding that the service has acknowledged is never lost.
