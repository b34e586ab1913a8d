// Makes gauges, tolerances and mutants from the text that a user would write.
import ./extras { Options }
import ./gauges { Gauge }
import ./mutants { Mutant }
import ./parser
import ./tolerances { Tolerance }

pub fn gauge_of(source: Str, box: Str) -> Gauge {
  options = Options { box, tolerance: none, decimals: none }
  extras.read(options, parser.parse(source)).gauge() else panic("there's a box")
}

pub fn tolerance_of(source: Str, box: Str, most: Str) -> Tolerance {
  options = Options { box, tolerance: most, decimals: none }
  extras.read(options, parser.parse(source)).tolerance() else panic("there's a tolerance")
}

pub fn mutant_of(source: Str, label: Str) -> Mutant {
  all = mutants.generate(parser.parse(source))
  all.first_where(mutant => mutant.id.label() == label) else panic("the pipeline has this mutant")
}
