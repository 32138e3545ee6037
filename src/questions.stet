// What an editor can be asked. queries.stet decides when, and letters.stet has the wording.
import ./doubts { Reason }
import ./entries { Kind }

// Every Size here is an entry.
pub type Question =
  | same_person(other: Size, Reason)
  | other_script(siblings: List<Size>)
  | several_parents(Kind, parents: List<Size>)
  | birth_and_adoption(parent: Size)
  | line_undeclared
  | line_disputed(other: Size)
  | parent_missing(Kind)
  | died_before_birth
  | born_before_parent(parent: Size)
  | unconnected(namesakes: List<Size>)
  | above_founder
  | generation_differs(counted: Int, descendants: List<Size>)
  | departs_from_table(generation: Int)

// A query goes to the branch that submitted the entry.
pub data Query { entry: Size, question: Question }
