// Names relatives, by tracing each line of the clan and matching the path to the editors' table.
import ./clan { Clan, Id, Line }
import ./proofs/routes { is_closest, is_route, represents }
import ./search { Search }
import ./steps { Step, describes, has_recorded_order }
import ./terms { Term, Terms, is_term_for }
import ./ties { Ties, usual_limit }
import ./tree { Hop, Tree }

// One way that two people are related. It has no term if the table has no row for it.
pub data Relation { route: List<Hop>, steps: List<Step>, term: Term? }

// A line's list is empty if the two aren't related in it.
pub data Answer { birth: List<Relation>, adoptive: List<Relation> }

pub spec fn Answer.in_line(self, line: Line) -> [Relation] {
  if line is :birth { @birth } else { @adoptive }
}

pub type Kinship {
  pub readonly birth: Tree,
  pub readonly adoptive: Tree,
  pub readonly terms: Terms,
  pub readonly ties: Ties,
}
  claim @birth.line is :birth and @adoptive.line is :adoptive
  claim @ties.is_for(@terms)

pub spec fn Kinship.is_of(self, clan: Clan, terms: Terms) -> Bool {
  @birth.clan == clan and @adoptive.clan == clan and @terms == terms
}

pub fn Kinship.new(clan: Clan, take terms: Terms, tie_limit: Size = usual_limit) -> Kinship {
  claim result.is_of(clan, old terms) and result.ties.limit == tie_limit

  ties = Ties(terms, tie_limit)
  Kinship { birth: Tree(clan, :birth), adoptive: Tree(clan, :adoptive), terms, ties }
}

// The clan as one speaker sees it. Making one searches the whole clan, and then answers are quick.
pub type Viewpoint {
  pub readonly kinship: read Kinship,
  pub readonly birth: Search,
  adoptive: Search,
}
  claim identical(@birth.tree, @kinship.birth) and identical(@adoptive.tree, @kinship.adoptive)
  claim @birth.start == @adoptive.start
  claim identical(@birth.ties, @kinship.ties) and identical(@adoptive.ties, @kinship.ties)
  claim @birth.is_finished() and @adoptive.is_finished()

pub fn Kinship.viewpoint(self, speaker: Id) -> Viewpoint {
  claim identical(result.kinship, self) and result.birth.start == speaker

  Viewpoint {
    kinship: self,
    birth: Search(@birth, speaker, @ties),
    adoptive: Search(@adoptive, speaker, @ties),
  }
}

// Whether the route is one of the closest, the steps describe it, and the term is the table's.
pub spec fn is_sound(
  tree: Tree,
  terms: Terms,
  speaker: Id,
  relative: Id,
  relation: Relation,
) -> Bool {
  is_closest(tree, speaker, relative, relation.route)
    and describes(tree, relation.route, relation.steps)
    and is_term_for(terms, relation.steps, relation.term)
    and every step in relation.steps { has_recorded_order(tree.clan, step) }
}

// Whether the route is there, or else it's spare, and a spare tie at its distance is.
pub spec fn is_given(tree: Tree, ties: Ties, found: [Relation], route: [Hop]) -> Bool {
  any relation in found { represents(tree, ties, relation.route, route) }
}

// Nothing is made up, no closest route is missed, and people who are related get an answer.
pub spec fn are_relations(
  tree: Tree,
  terms: Terms,
  ties: Ties,
  speaker: Id,
  relative: Id,
  found: [Relation],
) -> Bool {
  (every relation in found { is_sound(tree, terms, speaker, relative, relation) })
    and (every route: List<Hop> {
      if is_closest(tree, speaker, relative, route) { is_given(tree, ties, found, route) }
    })
    and every route: List<Hop> {
      if is_route(tree, speaker, relative, route) { found.size > 0 }
    }
}

pub spec fn Kinship.is_answer(self, speaker: Id, relative: Id, answer: Answer) -> Bool {
  are_relations(@birth, @terms, @ties, speaker, relative, answer.birth)
    and are_relations(@adoptive, @terms, @ties, speaker, relative, answer.adoptive)
}

pub fn Viewpoint.answer(self, relative: Id) -> Answer {
  claim @kinship.is_answer(@birth.start, relative, result)
  claim every relation in result.birth {
    every step in relation.steps { not step.is_adoptive }
  } by {
    steps.birth_line_has_no_adoptive_step(@kinship.birth, relation.route, relation.steps)
  }

  Answer {
    birth: relations(@birth, @kinship.terms, relative),
    adoptive: relations(@adoptive, @kinship.terms, relative),
  }
}

fn relations(search: Search, terms: Terms, relative: Id) -> List<Relation> {
  proved require search.is_finished()
  claim are_relations(search.tree, terms, search.ties, search.start, relative, result)

  var found = List<Relation>()
  closest = search.routes_to(relative)
  for at, route in closest {
    invariant found.size == at and every done in 0..at { found[done].route == closest[done] }
    invariant every relation in found {
      is_sound(search.tree, terms, search.start, relative, relation)
    }

    path = steps.along(search.tree, route)
    found.push(Relation { term: terms.term_for(path), steps: path, route })
  }

  prove are_relations(search.tree, terms, search.ties, search.start, relative, found)

  // The search finds ties in the order of the records, which mustn't decide the order of the terms.
  found.sort_by(relation => relation.position())
  found
}

// Those with terms come first, and then the shortest.
fn Relation.position(self) -> (Bool, Int, Text, Int) {
  (@term is none, @route.size, @term?.text else "", @term?.general_line else 0)
}
