// Words what the tool has found.
import printf
import unicode
import ./mutants { Mutant }

pub fn listing(mutants: [Mutant]) -> Text {
  var rows: List<List<Text>> = [["MUTANT", "DIFFERENCE", "CHANGED STEP"]]
  for mutant in mutants {
    rows.push([mutant.id.label(), difference_text(mutant), mutant.changed_line])
  }

  equivalent = mutants.count(mutant => mutant.is_equivalent)
  total = mutants.size.with_noun("mutant", "mutants")
  "{unicode.format_table(rows, [])}\n{total}, {equivalent} equivalent\n"
}

fn difference_text(mutant: Mutant) -> Text {
  if mutant.is_equivalent { return "none" }
  if not mutant.difference.is_finite() { return "overflow" }
  printf.format_double(mutant.difference, 'g', 3)
}
