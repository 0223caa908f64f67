// Sets the older function's labels beside the traced terms.
import ./book { Book }
import ./clan { Id }
import ./kinship { Answer, Kinship, Viewpoint }
import ./old_terms { OldRecord, OldTerms }
import ./records { Record }

pub table Verdict | words: Str {
  confirmed       | "confirmed"
  corrected       | "corrected"
  unchecked       | "not in the table"
}

pub data Comparison { speaker: Id, relative: Id, old_label: Text, answer: Answer, verdict: Verdict }

pub data WrongLabelCount { expected: Int, returned: Int }

// A label is confirmed only if it's the only term. One that's right in a single line is corrected
// if the other line has a different term, but not if it has none.
pub fn judge(old_label: Str, answer: Answer) -> Verdict {
  spec found = answer.birth + answer.adoptive
  claim (result is :corrected)
    == any relation in found { relation.term is some(term) and term.text != old_label }
  claim (result is :unchecked) == every relation in found { relation.term is none }

  terms = answer.birth.filter_map(relation => relation.term)
    + answer.adoptive.filter_map(relation => relation.term)
  if terms.is_empty() { return :unchecked }
  if terms.all(term => term.text == old_label) { :confirmed } else { :corrected }
}

fn old_record(record: Record) -> OldRecord {
  OldRecord {
    number: Int(record.number),
    is_male: record.sex is :male,
    generation: record.generation,
    father: record.father.map(number => Int(number)),
    mother: record.mother.map(number => Int(number)),
  }
}

fn compare(viewpoint: Viewpoint, speaker: Id, relative: Id, old_label: Str) -> Comparison {
  proved require viewpoint.birth.start == speaker
  claim result.speaker == speaker and result.relative == relative and result.old_label == old_label
  claim viewpoint.kinship.is_answer(speaker, relative, result.answer)
  claim result.verdict == judge(old_label, result.answer)

  answer = viewpoint.answer(relative)
  verdict = judge(old_label, answer)
  Comparison { speaker, relative, old_label, answer, verdict }
}

spec fn was_compared(speaker: Id, relative: Id) -> Bool {
  any compare returned pair { pair.speaker == speaker and pair.relative == relative }
}

pub spec fn was_compared_with_all(speaker: Id, count: Int) -> Bool {
  every relative in 0..count { relative == speaker or was_compared(speaker, relative) }
}

// Compares what each of the speakers calls everyone else, in the order of the records.
pub fn for_each<E>(book: Book, kinship: Kinship, speakers: [Id], visit: fn(Comparison) fails E) {
  claim if succeeds {
    every speaker in speakers { was_compared_with_all(speaker, book.records.size) }
  }

  // Each label is the one that the older function returned for those two records.
  claim before compare(_, speaker, relative, old_label) {
    any OldTerms.labels(asker, asked) returned labels {
      book.records.get(speaker) is some(from)
        and book.records.get(relative) is some(to)
        and asker == old_record(from)
        and asked.get(relative) == old_record(to)
        and labels.get(relative) == old_label
    }
  } except [visit]

  everyone = book.records.map(old_record)
  for speaker in speakers {
    labels = OldTerms.labels(everyone[speaker], everyone)
    if labels.size != everyone.size {
      fail WrongLabelCount { expected: everyone.size, returned: labels.size }
    }

    viewpoint = kinship.viewpoint(speaker)
    for relative, old_label in labels {
      if relative == speaker { continue }
      visit(compare(viewpoint, speaker, relative, old_label))
    }
  }
}
