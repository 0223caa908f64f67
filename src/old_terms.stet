// Calls the editors' older function, which is in legacy/kinship.py. old_terms.py answers the port.
import glue

// All that the older function knows about a person. A parent is a record number.
pub data OldRecord { number: Int, is_male: Bool, generation: Int, father: Int?, mother: Int? }

pub port OldTerms {
  // Returns what `speaker` calls each of `relatives`, in the same order.
  labels(speaker: OldRecord, relatives: [OldRecord]) readonly -> List<Text> fails glue.LibraryError
}
