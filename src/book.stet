// The clan's records, once they've been linked and have passed every check.
import unicode
import ./clan { Clan, Id, Line }
import ./linking { is_transcript, link }
import ./parentage { has_possible_date, has_possible_marriages }
import ./ranks
import ./records { Record, RecordNumber }

// A person has the same position in `records` and in `clan.people`.
pub type Book { pub readonly records: List<Record>, pub readonly clan: Clan }
  claim is_transcript(@records, @clan.people)
  claim every child in @records { has_possible_date(@records, child) }
  claim every child in @records { has_possible_marriages(@records, child) }

// Only the first mistake is reported, so the order of the checks decides which the editors see.
pub fn Book.parse(text: Str) -> Book {
  claim if succeeds { result.records == records.parse(text) }

  all = records.parse(text)
  linked = link(all)
  parentage.check_dates(all, linked.people)
  parentage.check_marriages(all, linked.people)
  for line in Line.all { parentage.check_ancestry(all, linked.people, line) }
  ranks.check(all, linked.people)
  Book { clan: linked, records: all }
}

pub fn Book.label(self, id: Id) -> Text { @records[id].label() }

// Returns the person with this record number, or else everyone with this name.
pub fn Book.matches(self, who: Str) -> List<Id> {
  if who.to_int() is some(number)
      and @records.find_where(record => record.number == RecordNumber(number)) is some(id) {
    return [id]
  }

  name = unicode.name_key(who)
  var ids = List<Id>()
  for id, record in @records {
    if unicode.name_key(record.name) == name { ids.push(id) }
  }

  ids
}
