// Joins the records into a Clan, and refuses a book that contradicts itself.
import unicode
import ./birth { BirthDate, Rank, Sex }
import ./clan { Clan, Id, Line }
import ./linking { is_transcript, link }
import ./parentage { has_possible_date, has_possible_marriages }
import ./ranks
import ./records { Record, RecordNumber }

// A person has the same position in `records` and in `clan.people`.
pub type Book { pub readonly records: List<Record>, pub readonly clan: Clan }
  claim is_transcript(@records, @clan.people)
  claim every child in @records { has_possible_date(@records, child) }
  claim every child in @records { has_possible_marriages(@records, child) }

pub fn Book.parse(text: Str) -> Book {
  claim if succeeds { result.records == records.parse(text) }

  all = records.parse(text)
  linked = link(all)
  parentage.check_dates(all, linked.people)
  parentage.check_marriages(all, linked.people)
  for line in Line.all { parentage.check_ancestry(all, linked.people, line) }
  book = Book { clan: linked, records: all }
  book.check_ranks()
  book
}

pub fn Book.label(self, id: Id) -> Text { @records[id].label() }

// Returns the person with this record number, or else everyone with this name.
pub fn Book.matches(self, who: Str) -> List<Id> {
  if who.to_int() is some(number)
      and @records.find_where(record => record.number == RecordNumber(number)) is some(id) {
    return [id]
  }

  name = unicode.name_key(who)
  var ids = List<Id>()
  for id, record in @records {
    if unicode.name_key(record.name) == name { ids.push(id) }
  }

  ids
}

// One father's sons, or his daughters, need different ranks, which agree with their dates. That
// goes for the ranks that are blank too.
fn Book.check_ranks(self) {
  var ranked = Map<(Id, Sex), List<(Rank, Id)>>(), unranked = Map<(Id, Sex), List<Id>>()
  for id, person in @clan.people {
    family = (person.birth.father else continue, person.birth.sex)
    match person.birth.rank {
      some(rank) => ranked.get_or_insert(family, []).push((rank, id))
      none => unranked.get_or_insert(family, []).push(id)
    }
  }

  for _, siblings in ranked { @check_given_ranks(siblings.sorted().map(((_, id)) => id)) }
  for family, siblings in ranked {
    if unranked.get(family) is some(others) {
      @check_blank_ranks(siblings.map(((_, id)) => id) + others)
    }
  }
}

fn Book.check_blank_ranks(self, siblings: [Id]) {
  by_date = siblings.sorted_by(id => @clan.people[id].birth.born_by())
  id = by_date[ranks.misfit(by_date.map(each => @clan.people[each].birth)) else return]
  fail @records[id].mistake("{@label(id)} has no rank, and no free rank fits their date")
}

fn Book.check_given_ranks(self, by_rank: [Id]) {
  // Of the siblings so far, this is the one whose date begins last.
  var last_born: (BirthDate, Id)? = none
  for at, id in by_rank {
    record = @records[id]
    if at > 0 and @records[by_rank[at - 1]].rank == record.rank {
      fail record.mistake("{@label(id)} has the same rank as {@label(by_rank[at - 1])}")
    }

    born = record.born else continue
    if last_born is some((date, elder)) {
      if born.is_surely_before(date) {
        fail record.mistake("{@label(id)} is ranked after {@label(elder)}, but was born first")
      }

      if birth.earliest(born) < birth.earliest(date) { continue }
    }

    last_born = (born, id)
  }
}
