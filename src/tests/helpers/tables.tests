// Tables of terms, and paths to look up in them.
import ../../birth { Seniority }
import ../../steps { Kin, Step }
import ../../table_reader
import ../../terms { Terms }
import ./samples { table_file, terms_text }

pub const shipped_terms: Terms = table_reader.parse(terms_text)
pub const no_terms: Terms = table_of([])

pub fn table_of(rows: [Str]) -> Terms { table_reader.parse(table_file(rows)) }

// The steps of a path that's written as in a table, such as "father > elder adoptive brother".
pub fn path_of(text: Str) -> List<Step> {
  text.split('>').map(step => {
    words = step.words().list()
    Step {
      kin: Kin.from_name(words.last() else "") else panic("\"{step}\" isn't a step"),
      is_adoptive: words.has("adoptive"),
      person: 0,
      peer: none,
      seniority: Seniority.from_name(words[0]),
    }
  })
}

pub fn text_for(terms: Terms, path: Str) -> Text? { terms.term_for(path_of(path))?.text }
