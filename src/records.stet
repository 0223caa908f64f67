// The clan's records as the editors wrote them, with relatives named by record number.
import csv
import unicode
import ./birth { BirthDate, Rank, Sex }
import ./sheet { Mistake }

// A distinct type, so that it can't be taken for a rank, a year or a position.
pub type RecordNumber = distinct Int

pub data Record {
  line: Int,
  number: RecordNumber,
  name: Text,
  sex: Sex,
  generation: Int,  // Only the older function uses this.
  born: BirthDate?,
  rank: Rank?,
  father: RecordNumber?,
  mother: RecordNumber?,
  adoptive_father: RecordNumber?,
  adoptive_mother: RecordNumber?,
  spouses: List<RecordNumber>,
}

// Such as "陈明德 #7".
pub fn Record.label(self) -> Text { "{@name} #{@number}" }

pub fn Record.mistake(self, message: Str) -> Mistake { Mistake { line: @line, message } }

data Row {
  number: Int,
  name: Text,
  sex: Text,
  generation: Int,
  born: Text?,
  rank: Rank?,
  father: Int?,
  mother: Int?,
  adoptive_father: Int?,
  adoptive_mother: Int?,
  spouses: Text,
}

Row is csv.Csv

pub fn parse(text: Str) -> List<Record> {
  sheet.rows<Row>(text).map(((line, row)) => record_of(line, row))
}

fn record_of(line: Int, row: Row) -> Record {
  if row.name.is_empty() { fail Mistake { line, message: "the name is missing" } }
  sex = Sex.all.first_where(sex => sex.letter == row.sex)
    else fail Mistake { line, message: "sex must be M or F" }

  born = row.born.map(date => BirthDate.parse(date) else fail Mistake {
    line,
    message: "born must be like 1902, 1902-03 or 1902-03-15, with a year of three or four digits "
      + "from 001 to 9998. Leave an unknown date blank",
  })

  spouses = unicode.words(row.spouses).map(word => RecordNumber(word.to_int()
    else fail Mistake { line, message: "spouses must be record numbers, with spaces between" }))

  Record {
    line,
    number: RecordNumber(row.number),
    name: row.name,
    sex,
    generation: row.generation,
    born,
    rank: row.rank,
    father: reference(row.father),
    mother: reference(row.mother),
    adoptive_father: reference(row.adoptive_father),
    adoptive_mother: reference(row.adoptive_mother),
    spouses,
  }
}

fn reference(cell: Int?) -> RecordNumber? { cell.map(number => RecordNumber(number)) }
