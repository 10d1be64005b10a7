// Finds text in what a claim says.
import ./case_file { CaseFile }

pub type Phrase = Text
  where it.size <= 100 and not it.is_blank(), "must be 1 to 100 bytes, and not blank"

// The description, and the value or note of each answer on file, whether or not it's valid.
pub fn customer_texts(file: CaseFile) -> List<Str> {
  var texts: List<Str> = [file.description]
  for _, answer in file.answers {
    if answer.value is some(value) { texts.push(value) }
    if answer.note is some(note) { texts.push(note) }
  }

  texts
}

pub fn findings(file: CaseFile) -> List<Str> {
  var texts = List<Str>()
  for _, job in file.jobs {
    if job.finding is some(finding) { texts.push(finding) }
  }

  texts
}

// Whether the whole phrase is inside one of the texts. Only A to Z match in either case.
pub fn is_in_any(phrase: Str, texts: [Str]) -> Bool {
  lower = phrase.lower_ascii()
  texts.any(text => text.lower_ascii().contains(lower))
}
