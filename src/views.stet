// What each kind of caller is sent. Replies have types of their own, so that a field that's added
// to a stored row isn't sent by accident.
import format
import json { Json }
import server/http
import ./case_file { CaseFile }
import ./job { Status }

pub type PageSize = Int where 1 <= it <= 100

// `from` is the `next` of the page before.
pub data Paging { from: Text = "", limit: PageSize = 50 }
pub Paging is http.Query

pub data Page<T> { items: List<T>, next: Text? }
pub Page<T: Json> is Json { writes_null = true }

pub data Summary { id: Text, kind: Text, opened_at: Moment }
pub Summary is Json

pub fn summary(id: Str, file: CaseFile) -> Summary {
  Summary { id, kind: file.kind, opened_at: file.opened_at }
}

// A customer sees how far each job has come, but not what its specialist wrote.
pub data ForCustomer { summary: format.Flat<Summary>, description: Text, jobs: Map<Text, Status> }
pub ForCustomer is Json { writes_null = true }

pub fn for_customer(id: Str, file: CaseFile) -> ForCustomer {
  ForCustomer {
    summary: format.Flat(summary(id, file)),
    description: file.description,
    jobs: Map.of_pairs(file.jobs.map((specialty, job) => (specialty, job.status))),
  }
}
