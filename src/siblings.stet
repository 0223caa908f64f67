// Says who is a brother or a sister. Two people are if they share the parent through whom each has
// siblings.
import ./clan { Id }
import ./tree { Hop, Tree }

// That parent is the father, or else the mother of a child who has no father in this line.
fn has_siblings_through(tree: Tree, child: Id, parent: Id) -> Bool {
  tree.clan.people[parent].birth.sex is :male
    or tree.clan.people[child].parents(tree.line).father is none
}

// Whether the hop could be the first half of a step to a brother or a sister.
pub fn reaches_shared_parent(tree: Tree, up: Hop) -> Bool {
  up.link is :parent and has_siblings_through(tree, up.from, up.to)
}

// Whether the two hops together are a step to a brother or a sister.
pub fn reaches_sibling(tree: Tree, up: Hop, down: Hop) -> Bool {
  down.link is :child
    and reaches_shared_parent(tree, up)
    and has_siblings_through(tree, down.to, up.to)
}
