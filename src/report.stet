// Words an answer for the editors, with the path behind each term.
import printf
import ./book { Book }
import ./children { Children, Siblings }
import ./clan { Id }
import ./comparison { Comparison, Verdict }
import ./kinship { Answer, Relation }
import ./steps { Step }
import ./tree

pub fn lookup(book: Book, speaker: Id, relative: Id, found: Answer) -> Text {
  heading(book, speaker, relative) + answer(book, found)
}

pub fn pair(book: Book, compared: Comparison) -> Text {
  heading(book, compared.speaker, compared.relative)
    + line("  old label: {compared.old_label} ({compared.verdict.words})")
    + answer(book, compared.answer)
    + "\n"
}

pub fn totals(counts: Map<Verdict, Int>) -> Text {
  parts = Verdict.all.map(verdict => "{counts.get(verdict) else 0} {verdict.words}")
  line("{counts.values().sum()} compared: {parts.join(", ")}")
}

pub fn family(book: Book, parent: Id, birth: Children, adoptive: Children) -> Text {
  name = line(book.label(parent))
  if birth == adoptive { return name + children_section(book, "both lines", birth) }
  name
    + children_section(book, "birth line", birth)
    + children_section(book, "adoptive line", adoptive)
}

fn children_section(book: Book, title: Str, found: Children) -> Text {
  rows = siblings_row(book, "son", found.sons) + siblings_row(book, "daughter", found.daughters)
  if rows.is_empty() { line("  {title}: no recorded children") } else { line("  {title}:") + rows }
}

fn siblings_row(book: Book, noun: Str, siblings: Siblings) -> Text {
  names = siblings.list.map(
    child => book.label(child.id) + if child.is_adopted { " (adopted)" } else { "" }
  )
  order = if siblings.is_eldest_first { "eldest first" } else { "order unknown" }
  match names {
    [] => ""
    [name] => line("    {noun}: {name}")
    else => line("    {noun}s, {order}: {names.join(", ")}")
  }
}

fn heading(book: Book, speaker: Id, relative: Id) -> Text {
  line("{book.label(speaker)} → {book.label(relative)}")
}

fn answer(book: Book, found: Answer) -> Text {
  if found.birth == found.adoptive { return section(book, "both lines", found.birth) }
  section(book, "birth line", found.birth) + section(book, "adoptive line", found.adoptive)
}

// Names and terms come from files, and mustn't break the layout or drive the terminal.
fn line(text: Str) -> Text { printf.replace_control_chars(text) + "\n" }

fn section(book: Book, title: Str, relations: [Relation]) -> Text {
  if relations.is_empty() { return line("  {title}: no recorded relation") }

  var text = ""
  for relation in relations {
    generations = distance(tree.generations(relation.route))
    text += line("  {title}: {term(relation)}, {generations}{source(relation)}")
    text += line("    " + relation.steps.map(each => step(book, each)).join(" > "))
  }

  text
}

// A missing term is shown with the row that the editors could add.
fn term(relation: Relation) -> Text {
  relation.term?.text else "no term for \"{relation.steps.map(each => each.words()).join(" > ")}\""
}

fn source(relation: Relation) -> Text {
  if relation.term?.general_line is some(number) { " (general row, line {number})" } else { "" }
}

fn distance(generations: Int) -> Text {
  if generations == 0 { return "same generation" }
  count = generations.abs().with_noun("generation", "generations")
  "{count} {if generations > 0 { "above" } else { "below" }}"
}

fn step(book: Book, shown: Step) -> Text {
  person =
    "{if shown.is_adoptive { "adoptive " } else { "" }}{shown.kin.name} {book.label(shown.person)}"
  peer = book.label(shown.peer else return person)
  match shown.seniority {
    :elder => "{person} (older than {peer})"
    :younger => "{person} (younger than {peer})"
    none => "{person} (order with {peer} unknown)"
  }
}
