// Makes every mutant of a pipeline, and compares it with the original.
import printf
import ./equivalence { Estimate }
import ./mutation { Id }
import ./pipeline { Pipeline }
import ./transform { Transform }
import ./underflow

// This doesn't keep the mutated pipeline, since all of those would take memory in proportion to the
// square of the number of steps. `mutation.apply` makes it again.
pub data Mutant {
  id: Id,
  changed_line: Text,
  matrix: Transform,
  difference: F64,
  is_equivalent: Bool,
}

pub fn Mutant.difference_text(self) -> Text { @change_text(@difference) }

// Words a measure of how much this mutant changes the transform.
pub fn Mutant.change_text(self, amount: F64) -> Text {
  if @is_equivalent { return "none" }
  if not amount.is_finite() { return "overflow" }
  printf.format_double(amount, 'g', 3)
}

// Orders mutants by their differences as they're printed, so that a float error can't break a tie.
pub fn Mutant.difference_rank(self) -> F64 {
  if @is_equivalent { return 0.0 }
  if not @difference.is_finite() { return F64.infinity() }

  // The largest floats are printed as 1.8e+308, which is too large to read.
  @difference_text().to_float() else F64.max_value()
}

// Says that a mutant with the original's matrix is equivalent, and that one far from it isn't.
spec fn is_judged_fairly(mutant: Mutant, original: Transform, mutated: Transform) -> Bool {
  if mutant.is_equivalent {
    equivalence.are_near(original, mutated)
  } else {
    not equivalence.have_same_matrix(original, mutated)
  }
}

// A mutant underflows and then looks the same as the original, so it may or may not be a change.
pub data HiddenByUnderflow { id: Id }

pub fn generate(original: Pipeline) -> List<Mutant> {
  proved require equivalence.estimate(original).flaw() is none, not underflow.occurs_in(original)
  claim if succeeds { result.map(mutant => mutant.id) == mutation.ids(original) }
  claim if succeeds {
    every mutant in result {
      mutated = mutation.apply(original, mutant.id)
      is_judged_fairly(mutant, transform.of_pipeline(original), transform.of_pipeline(mutated))
    }
  }

  claim if succeeds {
    every mutant in result {
      if mutant.id.operator is :negate_quaternion { mutant.is_equivalent }
    }
  }

  claim if succeeds {
    every mutant in result {
      identical(mutant.matrix, transform.of_pipeline(mutation.apply(original, mutant.id)))
    }
  }

  // No mutant is called equivalent on the strength of a matrix that underflowed.
  claim if succeeds {
    every mutant in result {
      if mutant.is_equivalent { not underflow.occurs_in(mutation.apply(original, mutant.id)) }
    }
  }

  claim if fails {
    any id in mutation.ids(original) { underflow.occurs_in(mutation.apply(original, id)) }
  }

  reference = equivalence.estimate(original)
  var mutants = List<Mutant>()
  for id in mutation.ids(original) { mutants.push(compare(original, id, reference)) }
  mutants
}

// `reference` is the original's estimate.
fn compare(original: Pipeline, id: Id, reference: Estimate) -> Mutant {
  proved require mutation.has_mutant(original, id), reference.flaw() is none
  proved require identical(reference.value, transform.of_pipeline(original))
  claim if succeeds { result.id == id }
  claim if succeeds {
    identical(result.matrix, transform.of_pipeline(mutation.apply(original, id)))
  }

  claim if succeeds {
    is_judged_fairly(result, reference.value, transform.of_pipeline(mutation.apply(original, id)))
  }

  claim if succeeds and id.operator is :negate_quaternion { result.is_equivalent }
  claim if succeeds and result.is_equivalent {
    not underflow.occurs_in(mutation.apply(original, id))
  }

  claim if fails { underflow.occurs_in(mutation.apply(original, id)) }

  mutated = mutation.apply(original, id)
  estimate = equivalence.estimate(mutated)
  prove if id.operator is :negate_quaternion { identical(estimate.value, reference.value) } by {
    last = original.steps.size - 1
    transform.negation_is_ignored(original.steps, mutated.steps, id.position, last)
  }

  is_equivalent = equivalence.are_equivalent(reference, estimate)
  if is_equivalent and underflow.occurs_in(mutated) { fail HiddenByUnderflow { id } }
  Mutant {
    id,
    changed_line: mutated.line(id.position),
    matrix: estimate.value,
    difference: equivalence.difference(reference.value, estimate.value),
    is_equivalent,
  }
}
