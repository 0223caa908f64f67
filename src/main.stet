// kinship term CLAN TERMS SPEAKER RELATIVE
// kinship compare CLAN TERMS [--from SPEAKER] [--all]
// kinship children CLAN PERSON
//
// Reads the arguments and the files, and prints the report.
import cli
import glue
import io
import system
import ./book { Book }
import ./children { are_children }
import ./clan { Id }
import ./comparison { Comparison, Verdict, WrongLabelCount, was_compared_with_all }
import ./kinship { Kinship }
import ./report
import ./sheet { Mistake }
import ./table_reader
import ./terms { Terms }

// Names relatives in a Chinese genealogy. Give a person by record number or by name.
type Command =
  // say what one person calls another, and show the path
  | term(clan: cli.File, terms: cli.File, speaker: Text, relative: Text)
  // list the older function's labels that need correcting, and why
  | compare(clan: cli.File, terms: cli.File, CompareOptions)
  // list a person's sons and daughters in each line, eldest first where that's known
  | children(clan: cli.File, person: Text)

data CompareOptions {
  from: Text?,  // only compare what this person calls the others
  all: Bool,    // list every pair, and not just the corrections
}

Command is cli.Cli
CompareOptions is cli.Cli { from as "--from SPEAKER" }

// Something that the user has to correct, in a file or on the command line.
data Refusal { message: Text }

fn load<T: Owned>(file: cli.File, parse: fn(Str) -> T fails Mistake) -> T {
  text = io.read_text(file.path()) catch e { fail Refusal { message: "{e.unquoted()}" } }
  parse(text) catch e {
    fail Refusal { message: "{file.text()}:{e.line}: {e.message}" }
  }
}

fn find_person(book: Book, who: Str) -> Id {
  match book.matches(who) {
    [id] => id
    [] => fail Refusal { message: "no record has the number or the name {who}" }
    several => {
      labels = several.map(id => book.label(id)).join(", ")
      fail Refusal { message: "several people have that name, so give a number: {labels}" }
    }
  }
}

fn print_term(book: Book, take terms: Terms, speaker: Id, relative: Id) {
  claim if succeeds { report.lookup(book, speaker, relative, _) returned _ }
  claim before report.lookup(_, _, _, answer) {
    any Kinship.new returned kinship {
      kinship.is_of(book.clan, old terms)
        and kinship.ties.limit == 6
        and kinship.is_answer(speaker, relative, answer)
    }
  }

  if speaker == relative {
    fail Refusal { message: "both people are {book.label(speaker)}" }
  }

  kinship = Kinship(book.clan, terms)
  answer = kinship.viewpoint(speaker).answer(relative)
  io.with_stdout(add => add(report.lookup(book, speaker, relative, answer)))
}

// This is a function so that the claims can name it.
fn print_pair(book: Book, pair: Comparison, add: fn([u8]) fails io.Error) {
  add(report.pair(book, pair))
}

fn print_comparison(book: Book, take terms: Terms, options: CompareOptions) {
  // Each speaker is compared with everyone else, in this book and by this table.
  claim if succeeds and options.from is none {
    every speaker in 0..book.records.size { was_compared_with_all(speaker, book.records.size) }
  }

  claim if succeeds and options.from is some(who) {
    any find_person(_, asked) returned speaker {
      asked == who and was_compared_with_all(speaker, book.records.size)
    }
  }

  claim before comparison.compare(viewpoint, _, _, _) {
    viewpoint.kinship.is_of(book.clan, old terms) and viewpoint.kinship.ties.limit == 6
  }

  // Every correction is printed, along with the answer that it was judged by.
  claim if succeeds {
    after comparison.compare returned pair {
      if options.all or pair.verdict is :corrected { print_pair(book, pair) returned _ }
    }
  }

  speakers: List<Id> = if options.from is some(who) {
    [find_person(book, who)]
  } else {
    List.filled_by(book.records.size, id => id)
  }

  kinship = Kinship(book.clan, terms)
  var counts = Map<Verdict, Int>()
  io.with_stdout(add => {
    comparison.for_each(book, kinship, speakers, pair => {
      counts.increment(pair.verdict)
      if options.all or pair.verdict is :corrected { print_pair(book, pair, add) }
    })

    add(report.totals(counts))
  })
}

fn print_children(book: Book, parent: Id) {
  claim if succeeds { report.family(book, parent, _, _) returned _ }
  claim before report.family(_, _, by_birth, by_adoption) {
    are_children(book.clan, :birth, parent, by_birth)
      and are_children(book.clan, :adoptive, parent, by_adoption)
  }

  birth = children.of(book.clan, :birth, parent)
  adoptive = children.of(book.clan, :adoptive, parent)
  io.with_stdout(add => add(report.family(book, parent, birth, adoptive)))
}

fn run(command: Command) {
  match command {
    :term(clan, terms, speaker, relative) => {
      book = load(clan, Book.parse)
      print_term(
        book,
        load(terms, table_reader.parse),
        find_person(book, speaker),
        find_person(book, relative),
      )
    }
    :compare(clan, terms, options) =>
      print_comparison(load(clan, Book.parse), load(terms, table_reader.parse), options)
    :children(clan, person) => {
      book = load(clan, Book.parse)
      print_children(book, find_person(book, person))
    }
  }
}

pub fn main() -> u8 {
  command = cli.read<Command>("kinship") catch e { return cli.report(e) }
  run(command) catch e {
    return match e {
      Refusal(refusal) => io.report(2, "kinship: {system.unquoted_line(refusal.message)}")
      glue.LibraryError(error) => io.report(1, "kinship: the older function failed: {error}")
      WrongLabelCount(count) => io.report(
        1,
        "kinship: the older function labeled {count.returned} of {count.expected} people",
      )
      io.Error(error) => io.report(1, "kinship: the output is incomplete: {error}")
    }
  }

  0
}
