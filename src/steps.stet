// Turns a route into the steps that a kinship term depends on, such as "father > elder brother".
import ./birth { Seniority, Sex, seniority }
import ./clan { Clan, Id }
import ./siblings { reaches_sibling }
import ./tree { Hop, Link, Tree, is_recorded }

// A brother or a sister is two hops away, by way of the parent whom the two share.
pub table Kin | rise: Int | hop_count: Size {
  father      | 1         | 1
  mother      | 1         | 1
  son         | -1        | 1
  daughter    | -1        | 1
  brother     | 0         | 2
  sister      | 0         | 2
  husband     | 0         | 1
  wife        | 0         | 1
}

// `seniority` compares `person` with `peer`, who is the latest person of that generation earlier
// on the path. So an uncle is compared with the father, and a cousin with the speaker. Only a step
// to a child or a sibling has a peer.
pub data Step { kin: Kin, is_adoptive: Bool, person: Id, peer: Id?, seniority: Seniority? }

table kin_by(link: Link, sex: Sex) -> Kin {
  :parent | :male   => :father
  :parent | :female => :mother
  :child  | :male   => :son
  :child  | :female => :daughter
  :spouse | :male   => :husband
  :spouse | :female => :wife
}

// The kin of the step that ends with `hop`.
pub fn kin_after(tree: Tree, previous: Hop?, hop: Hop) -> Kin {
  sex = tree.clan.people[hop.to].birth.sex
  if previous is some(up) and reaches_sibling(tree, up, hop) {
    return if sex is :male { :brother } else { :sister }
  }

  kin_by(hop.link, sex)
}

fn is_adoptive(clan: Clan, hop: Hop) -> Bool {
  match hop.link {
    :parent => not clan.people[hop.from].born_to.has(hop.to)
    :child => not clan.people[hop.to].born_to.has(hop.from)
    :spouse => false
  }
}

// Whether the step says elder or younger just when the two people's records do.
pub spec fn has_recorded_order(clan: Clan, step: Step) -> Bool {
  peer = step.peer else return step.seniority is none
  clan.people.get(step.person) is some(relative)
    and clan.people.get(peer) is some(other)
    and step.seniority == seniority(relative.birth, other.birth)
}

// Whether the steps account for the whole route, in order, and each says the truth of its hops.
pub spec fn describes(tree: Tree, route: [Hop], steps: [Step]) -> Bool {
  step = steps.last() else return route.size == 0
  step.kin.hop_count <= route.size
    and describes_end(tree, route, step)
    and describes(tree, route[..route.size - step.kin.hop_count], steps[..steps.size - 1])
}

// Whether the step is right about the route's last hop, or for a sibling, its last two.
spec fn describes_end(tree: Tree, route: [Hop], step: Step) -> Bool {
  hop = route.last() else return false
  is_sibling = ends_at_sibling(tree, route)
  names_kin(step.kin, hop.link, is_male(tree.clan, hop.to), is_sibling)
    and step.person == hop.to
    and step.is_adoptive
      == (crosses_adoption(tree.clan, hop)
        or (is_sibling and crosses_adoption(tree.clan, route[route.size - 2])))
    and step.peer == (if hop.link is :child { latest_below(route, 0) } else { none })
    and has_recorded_order(tree.clan, step)
}

pub spec fn names_kin(kin: Kin, link: Link, is_man: Bool, is_sibling: Bool) -> Bool {
  is_man == (kin is :father | :son | :brother | :husband) and match kin {
    :father | :mother => link is :parent
    :son | :daughter => link is :child and not is_sibling
    :brother | :sister => is_sibling
    :husband | :wife => link is :spouse
  }
}

pub spec fn is_male(clan: Clan, id: Id) -> Bool {
  clan.people.get(id) is some(person) and person.birth.sex is :male
}

pub spec fn has_father(tree: Tree, id: Id) -> Bool {
  tree.clan.people.get(id) is some(person) and person.parents(tree.line).father is not none
}

// Whether the route ends by going up to a father and down to a child of his, or else through a
// mother, between two children who have no father in this line.
pub spec fn ends_at_sibling(tree: Tree, route: [Hop]) -> Bool {
  if route.size < 2 { return false }
  (up, down) = (route[route.size - 2], route[route.size - 1])
  up.link is :parent
    and down.link is :child
    and (is_male(tree.clan, up.to) or not (has_father(tree, up.from) or has_father(tree, down.to)))
}

// Whether the hop joins a child to a parent that the child wasn't born to.
spec fn crosses_adoption(clan: Clan, hop: Hop) -> Bool {
  (child, parent) = if hop.link is :parent { (hop.from, hop.to) } else { (hop.to, hop.from) }
  hop.link is not :spouse
    and clan.people.get(child) is some(person)
    and person.born_to.father != parent
    and person.born_to.mother != parent
}

// Of the people before the route's end, the latest who is `depth` generations below that end.
pub spec fn latest_below(route: [Hop], depth: Int) -> Id? {
  claim if depth > route.size { result is none }

  hop = route.last() else return none
  if hop.link.rise == depth {
    hop.from
  } else {
    latest_below(route[..route.size - 1], depth - hop.link.rise)
  }
}

pub fn along(tree: Tree, route: [Hop]) -> List<Step> {
  claim describes(tree, route, result)
  claim every step in result { has_recorded_order(tree.clan, step) }

  // The path goes up from each of these people, and hasn't yet come back to their generation.
  var left_below = List<Id>()
  var steps = List<Step>()
  for at, hop in route {
    invariant describes(tree, route[..at], steps)  // The steps so far cover the hops so far.
    invariant every depth in 1..route.size + 2 {
      latest_below(route[..at], depth) == left_below.get(left_below.size - depth)
    }

    if hop.link is :parent { left_below.push(hop.from) }
    peer = if hop.link is :child { left_below.pop() } else { none }
    birth = tree.clan.people[hop.to].birth
    var step = Step {
      kin: kin_after(tree, route[..at].last(), hop),
      is_adoptive: is_adoptive(tree.clan, hop),
      person: hop.to,
      peer,
      seniority: if peer is some(other) {
        seniority(birth, tree.clan.people[other].birth)
      } else {
        none
      },
    }

    if step.kin is :brother | :sister and steps.pop() is some(to_parent) {
      step.is_adoptive = step.is_adoptive or to_parent.is_adoptive
    }

    steps.push(step)
  }

  steps
}

pub proof fn birth_line_has_no_adoptive_step(tree: Tree, route: [Hop], steps: [Step]) {
  require describes(tree, route, steps)
    and every hop in route { is_recorded(tree.clan, :birth, hop) }
  claim every step in steps { not step.is_adoptive }

  if steps.last() is some(step) {
    birth_line_has_no_adoptive_step(
      tree,
      route[..route.size - step.kin.hop_count],
      steps[..steps.size - 1],
    )
  }
}

// Such as "elder adoptive brother", which is also how the table of terms writes it.
pub fn Step.words(self) -> Text {
  order = if @seniority is some(known) { "{known.name} " } else { "" }
  "{order}{if @is_adoptive { "adoptive " } else { "" }}{@kin.name}"
}
