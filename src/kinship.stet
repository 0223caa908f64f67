// Names relatives, by tracing each line of the clan and matching the path to the editors' table.
import ./clan { Clan, Id, Line }
import ./routes { is_route }
import ./search { Search }
import ./steps { Step, describes, has_recorded_order }
import ./terms { Terms, is_term_for }
import ./tree { Hop, Tree }

// One way that two people are related. It has no term if the table has no row for it.
pub data Relation { route: List<Hop>, steps: List<Step>, term: Text? }

// A line's list is empty if the two aren't related in it.
pub data Answer { birth: List<Relation>, adoptive: List<Relation> }

pub type Kinship { birth: Tree, adoptive: Tree, terms: Terms }
  claim @birth.line is :birth and @adoptive.line is :adoptive

pub fn Kinship.new(clan: Clan, take terms: Terms) -> Kinship {
  claim result.birth.clan == clan and result.adoptive.clan == clan and result.terms == old terms

  Kinship { birth: Tree(clan, :birth), adoptive: Tree(clan, :adoptive), terms }
}

// The clan as one speaker sees it. Making one searches the whole clan, and then answers are quick.
pub type Viewpoint { birth: Search, adoptive: Search, terms: read Terms }
  claim @birth.tree.line is :birth and @adoptive.tree.line is :adoptive
  claim @birth.start == @adoptive.start
  claim @birth.is_finished() and @adoptive.is_finished()

pub fn Kinship.viewpoint(self, speaker: Id) -> Viewpoint {
  claim result.birth.start == speaker and result.terms == @terms
  claim result.birth.tree.clan == @birth.clan and result.adoptive.tree.clan == @adoptive.clan

  longest_named = @terms.longest_named()
  Viewpoint {
    birth: Search(@birth, speaker, longest_named),
    adoptive: Search(@adoptive, speaker, longest_named),
    terms: @terms,
  }
}

spec fn is_sound(search: Search, terms: Terms, relative: Id, relation: Relation) -> Bool {
  is_route(search.tree, search.start, relative, relation.route)
    and describes(search.tree.clan, relation.route, relation.steps)
    and is_term_for(terms, relation.steps, relation.term)
    and every step in relation.steps { has_recorded_order(search.tree.clan, step) }
}

pub fn Viewpoint.answer(self, relative: Id) -> Answer {
  claim every relation in result.birth { is_sound(@birth, @terms, relative, relation) }
  claim every relation in result.adoptive { is_sound(@adoptive, @terms, relative, relation) }

  Answer {
    birth: relations(@birth, @terms, relative),
    adoptive: relations(@adoptive, @terms, relative),
  }
}

fn relations(search: Search, terms: Terms, relative: Id) -> List<Relation> {
  proved require search.is_finished()
  claim every relation in result { is_sound(search, terms, relative, relation) }

  var found = List<Relation>()
  for route in search.routes_to(relative) {
    path = steps.along(search.tree.clan, route)
    found.push(Relation { term: terms.term_for(path), steps: path, route })
  }

  // The search finds ties in the order of the records, which mustn't decide the order of the terms.
  found.sort_by(relation => relation.position())
  found
}

// Those with terms come first, and then the shortest.
fn Relation.position(self) -> (Bool, Int, Text) { (@term is none, @route.size, @term else "") }
