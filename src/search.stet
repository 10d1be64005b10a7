// Finds text in what a claim says.
import ./case_file { CaseFile }

pub type Phrase = Text
  where it.size <= 100 and not it.is_blank(), "must be 1 to 100 bytes, and not blank"

// Whether the phrase's bytes are somewhere in the text's, taking A to Z for a to z.
pub spec fn is_in(phrase: Str, text: Str) -> Bool {
  text.lower_ascii().contains(phrase.lower_ascii())
}

// The same, byte by byte.
pub proof fn is_in_by_bytes(phrase: Str, text: Str) {
  claim is_in(phrase, text) == any at in 0..text.size - phrase.size + 1 {
    every i in 0..phrase.size { is_same_letter(text[at + i], phrase[i]) }
  }
}

spec fn is_same_letter(a: u8, b: u8) -> Bool {
  a == b or ('A' <= a <= 'Z' and b == a + 32) or ('A' <= b <= 'Z' and a == b + 32)
}

pub spec fn customer_said(file: CaseFile, phrase: Str) -> Bool {
  is_in(phrase, file.description) or any _, answer in file.answers {
    (answer.value is some(value) and is_in(phrase, value))
      or (answer.note is some(note) and is_in(phrase, note))
  }
}

pub spec fn specialist_said(file: CaseFile, phrase: Str) -> Bool {
  any _, job in file.jobs { job.finding is some(finding) and is_in(phrase, finding) }
}

// The description, and the value or note of each answer on file, whether or not it's valid.
pub fn customer_texts(file: CaseFile) -> List<Str> {
  claim every phrase: Text {
    (any text in result { is_in(phrase, text) }) == customer_said(file, phrase)
  }

  var texts: List<Str> = [file.description]
  for _, answer in file.answers {
    if answer.value is some(value) { texts.push(value) }
    if answer.note is some(note) { texts.push(note) }
  }

  texts
}

pub fn findings(file: CaseFile) -> List<Str> {
  claim every phrase: Text {
    (any text in result { is_in(phrase, text) }) == specialist_said(file, phrase)
  }

  var texts = List<Str>()
  for _, job in file.jobs {
    if job.finding is some(finding) { texts.push(finding) }
  }

  texts
}

// Whether the whole phrase is inside one of the texts. Only A to Z match in either case.
pub fn is_in_any(phrase: Str, texts: [Str]) -> Bool {
  claim result == any text in texts { is_in(phrase, text) }

  lower = phrase.lower_ascii()
  texts.any(text => text.lower_ascii().contains(lower))
}
