import ./mutation { Id }
import ./transform { Transform }

// Takes the differences of mutants that the test failed on, with none for an equivalent one.
fn smallest_of(differences: [F64?]) -> Int? {
  find_smallest_failure(differences.map(difference => {
    mutant = Mutant {
      id: Id { position: 0, operator: :transpose },
      changed_line: "q = quat",
      matrix: Transform.identity(),
      difference: difference else 1e-3,  // An equivalent mutant may have a float error.
      is_equivalent: difference is none,
    }

    Finding { mutant, outcome: :failed }
  }))
}

test smallest_of {
  []                           => none
  [10.0, 9.0, 1e20]            => 1
  [5e-324, none, none]         => 1
  [0.8662, 0.8658]             => 0
  [0.8666, 0.8664]             => 1
  [F64.nan(), F64.infinity()]  => 0
  [F64.infinity(), F64.nan()]  => 0
  [F64.nan(), F64.max_value()] => 1
  [F64.max_value(), 1.79e308]  => 1
}
