// Makes every mutant of a pipeline, and compares it with the original.
import ./equivalence { Estimate }
import ./mutation { Id }
import ./pipeline { Pipeline }

// This doesn't keep the mutated pipeline, since all of those would take memory in proportion to the
// square of the number of steps. `mutation.apply` makes it again.
pub data Mutant { id: Id, changed_line: Text, difference: F64, is_equivalent: Bool }

pub fn generate(original: Pipeline) -> List<Mutant> {
  claim result.map(mutant => mutant.id) == mutation.ids(original)

  reference = equivalence.estimate(original)
  mutation.ids(original).map(id => compare(mutation.apply(original, id), id, reference))
}

fn compare(mutated: Pipeline, id: Id, reference: Estimate) -> Mutant {
  claim result.id == id

  estimate = equivalence.estimate(mutated)
  Mutant {
    id,
    changed_line: mutated.line(id.position),
    difference: equivalence.difference(reference.value, estimate.value),
    is_equivalent: equivalence.are_equivalent(reference, estimate),
  }
}
