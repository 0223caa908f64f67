// Works out what `term` and `compare` should print, from the paths that the plain model finds.
import ./invented { Invented, file_of }
import ./model { PlainStep, Traced }

const all_kin = ["father", "mother", "son", "daughter", "brother", "sister", "husband", "wife"]

// A path of one or two steps is its own term.
pub fn plain_table() -> Text {
  pairs = all_kin
    .flat_map(first => all_kin.map(second => "{first} > {second}"))
    .filter(path => path != "father > son" and path != "father > daughter")
  paths = all_kin.map(kin => Text(kin)) + pairs
  "path,term\n" + paths.map(path => "{path},{path}\n").join("")
}

pub fn plain_term(path: Traced) -> Text? {
  if path.steps.size <= 2 { path.steps.map(step => step.kin[..]).join(" > ") } else { none }
}

// A person's name is their position, and their record number is 100 more.
pub fn plain_label(person: Int) -> Text { "{person} #{person + 100}" }

pub fn plain_clan(people: [Invented]) -> Text {
  file_of(people, List.filled_by(people.size, at => at + 100))
}

fn plain_kin(step: PlainStep) -> Text {
  if step.is_adoptive { "adoptive {step.kin}" } else { step.kin }
}

fn plain_step(step: PlainStep) -> Text {
  person = "{plain_kin(step)} {plain_label(step.person)}"
  peer = plain_label(step.peer else return person)
  order = step.order else return "{person} (order with {peer} unknown)"
  "{person} ({if order == "elder" { "older" } else { "younger" }} than {peer})"
}

fn plain_section(title: Str, paths: [Traced]) -> List<Text> {
  if paths.is_empty() { return ["  {title}: no recorded relation"] }
  paths.map(path => {
    row = path.steps.map(step => (step.order.map(order => "{order} ") else "") + plain_kin(step))
    term = plain_term(path) else "no term for \"{row.join(" > ")}\""
    distance = match path.generations {
      0 => "same generation"
      1 => "1 generation above"
      -1 => "1 generation below"
      count if count > 0 => "{count} generations above"
      count => "{-count} generations below"
    }

    "  {title}: {term}, {distance}\n    {path.steps.map(plain_step).join(" > ")}"
  })
}

// What's printed about one pair. The model doesn't order tied paths, so they're sorted.
pub data Block { heading: List<Text>, paths: List<Text> }

pub fn plain_block(take heading: List<Text>, birth: [Traced], adoptive: [Traced]) -> Block {
  paths = if birth == adoptive {
    plain_section("both lines", birth)
  } else {
    plain_section("birth line", birth) + plain_section("adoptive line", adoptive)
  }

  Block { heading, paths: paths.sorted() }
}

pub fn read_block(text: Str, heading_size: Size) -> Block {
  lines = text.lines()
  var paths = List<Text>()
  for line in lines[heading_size..] {
    if line.starts_with("    ") { paths[paths.size - 1] += "\n{line}" } else { paths.push(line) }
  }

  Block { heading: lines[..heading_size].map(line => Text(line)), paths: paths.sorted() }
}

// No path among seven people has more than six hops, so every tie is shown.
pub const clan_size = 7
