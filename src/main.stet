// kinship term CLAN TERMS SPEAKER RELATIVE
//
// Reads the arguments and the files, and prints the report.
import cli
import io
import system
import ./book { Book }
import ./clan { Id }
import ./kinship { Kinship }
import ./report
import ./sheet { Mistake }
import ./terms { Terms }

// Names relatives in a Chinese genealogy. Give a person by record number or by name.
type Command =
  // say what one person calls another, and show the path
  | term(clan: cli.File, terms: cli.File, speaker: Text, relative: Text)

Command is cli.Cli

// Something that the user has to correct, in a file or on the command line.
data Refusal { message: Text }

fn load<T: Owned>(file: cli.File, parse: fn(Str) -> T fails Mistake) -> T {
  text = io.read_text(file.path()) catch e { fail Refusal { message: "{e.unquoted()}" } }
  parse(text) catch e {
    fail Refusal { message: "{file.text()}:{e.line}: {e.message}" }
  }
}

fn find_person(book: Book, who: Str) -> Id {
  match book.matches(who) {
    [id] => id
    [] => fail Refusal { message: "no record has the number or the name {who}" }
    several => {
      labels = several.map(id => book.label(id)).join(", ")
      fail Refusal { message: "several people have that name, so give a number: {labels}" }
    }
  }
}

fn print_term(book: Book, take terms: Terms, speaker: Id, relative: Id) {
  if speaker == relative {
    fail Refusal { message: "both people are {book.label(speaker)}" }
  }

  kinship = Kinship(book.clan, terms)
  answer = kinship.viewpoint(speaker).answer(relative)
  io.with_stdout(add => add(report.heading(book, speaker, relative) + report.answer(book, answer)))
}

fn run(command: Command) {
  match command {
    :term(clan, terms, speaker, relative) => {
      book = load(clan, Book.parse)
      print_term(
        book,
        load(terms, Terms.parse),
        find_person(book, speaker),
        find_person(book, relative),
      )
    }
  }
}

fn main() -> u8 {
  command = cli.read<Command>("kinship") catch e { return cli.report(e) }
  run(command) catch e {
    return match e {
      Refusal(refusal) => io.report(2, "kinship: {system.unquoted_line(refusal.message)}")
      io.Error(error) => io.report(1, "kinship: the output is incomplete: {error}")
    }
  }

  0
}
