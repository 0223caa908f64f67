// Turns a route into the steps that a kinship term depends on, such as "father > elder brother".
import ./birth { Seniority, Sex, seniority }
import ./clan { Clan, Id }
import ./tree { Hop, Link }

// A brother or a sister is another child of the same father, and so is two hops away.
pub table Kin | rise: Int | hop_count: Size {
  father      | 1         | 1
  mother      | 1         | 1
  son         | -1        | 1
  daughter    | -1        | 1
  brother     | 0         | 2
  sister      | 0         | 2
  husband     | 0         | 1
  wife        | 0         | 1
}

// `seniority` compares `person` with `peer`, who is the latest person of that generation earlier
// on the path. So an uncle is compared with the father, and a cousin with the speaker. Only a step
// to a child or a sibling has a peer.
pub data Step { kin: Kin, is_adoptive: Bool, person: Id, peer: Id?, seniority: Seniority? }

table kin_by(link: Link, sex: Sex) -> Kin {
  :parent | :male   => :father
  :parent | :female => :mother
  :child  | :male   => :son
  :child  | :female => :daughter
  :spouse | :male   => :husband
  :spouse | :female => :wife
}

fn is_adoptive(clan: Clan, hop: Hop) -> Bool {
  match hop.link {
    :parent => not clan.people[hop.from].born_to.has(hop.to)
    :child => not clan.people[hop.to].born_to.has(hop.from)
    :spouse => false
  }
}

// Whether the step says elder or younger just when the two people's records do.
pub spec fn has_recorded_order(clan: Clan, step: Step) -> Bool {
  peer = step.peer else return step.seniority is none
  clan.people.get(step.person) is some(relative)
    and clan.people.get(peer) is some(other)
    and step.seniority == seniority(relative.birth, other.birth)
}

pub fn along(clan: Clan, route: [Hop]) -> List<Step> {
  claim every step in result { has_recorded_order(clan, step) }

  // The path goes up from each of these people, and hasn't yet come back to their generation.
  var left_below = List<Id>()
  var steps = List<Step>()
  for hop in route {
    if hop.link is :parent { left_below.push(hop.from) }
    peer = if hop.link is :child { left_below.pop() } else { none }
    birth = clan.people[hop.to].birth
    var step = Step {
      kin: kin_by(hop.link, birth.sex),
      is_adoptive: is_adoptive(clan, hop),
      person: hop.to,
      peer,
      seniority: if peer is some(other) {
        seniority(birth, clan.people[other].birth)
      } else {
        none
      },
    }

    if hop.link is :child and steps.last() is some(previous) and previous.kin is :father {
      step.kin = if birth.sex is :male { :brother } else { :sister }
      step.is_adoptive = step.is_adoptive or previous.is_adoptive
      steps.truncate(steps.size - 1)
    }

    steps.push(step)
  }

  steps
}

// Such as "elder adoptive brother", which is also how the table of terms writes it.
pub fn Step.words(self) -> Text {
  order = if @seniority is some(known) { "{known.name} " } else { "" }
  "{order}{if @is_adoptive { "adoptive " } else { "" }}{@kin.name}"
}
