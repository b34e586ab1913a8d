// Reads --box, --tolerance and --decimals, which add extras to a report. Each needs the one before.
import cli
import vectors { vec3 }
import extra/space
import ./equivalence
import ./gauges { Gauge }
import ./mutants { Mutant }
import ./parser
import ./pipeline { Pipeline }
import ./rounding { Places }
import ./tolerances { Tolerance }
import ./transform

pub data Options {
  box: Text?,         // the low and high corners of a box around your model, to measure its shift
  tolerance: Text?,   // how far a point may shift. Says which survivors matter, and what to check
  decimals: Places?,  // round where each check goes to N places, or more if it wouldn't work with N
}

pub Options is cli.Cli {
  box as "--box X0,Y0,Z0,X1,Y1,Z1", tolerance as "--tolerance D", decimals as "--decimals N"
}

pub type Extras =
  | plain
  | shifts(Gauge)               // The table has a column SHIFT.
  | advice(Tolerance, Places?)  // The report also says what's tolerated, and what to check.

pub fn Extras.gauge(self) -> Gauge? {
  match self {
    :plain => none
    :shifts(gauge) => gauge
    :advice(tolerance, _) => tolerance.gauge
  }
}

pub fn Extras.tolerance(self) -> Tolerance? {
  claim (result is not none) == (self is :advice(_, _))
  claim if result is some(tolerance) { identical(@gauge(), some(tolerance.gauge)) }

  if self is :advice(tolerance, _) { tolerance } else { none }
}

// A report needs this of each of its mutants, or a check could fail on one that it calls
// equivalent.
pub spec fn is_tolerated_if_equivalent(mutant: Mutant, extras: Extras) -> Bool {
  if mutant.is_equivalent and extras is :advice(tolerance, _) { tolerance.tolerates(mutant) }
}

pub type Error =
  | needs_box
  | needs_tolerance
  | bad_number(option: Text, parser.Problem)
  | not_six_numbers
  | low_above_high
  | corner_overflows(pipeline.Vector)
  | bad_tolerance(tolerances.Error)

pub fn Error.message(self) -> Text {
  match self {
    :needs_box => "--tolerance needs --box"
    :needs_tolerance => "--decimals needs --tolerance"
    :bad_number(option, problem) => "{option}: {problem.message()}"
    :not_six_numbers => "--box has to be six numbers, X0,Y0,Z0,X1,Y1,Z1"
    :low_above_high => "--box has a low above its high"
    :corner_overflows(corner) => "--box: the corner {pipeline.vector_text(corner)} overflows"
    :bad_tolerance(error) => error.message()
  }
}

pub fn read(options: Options, original: Pipeline) -> Extras {
  claim if succeeds and result.gauge() is some(gauge) {
    identical(gauge.original.value, transform.of_pipeline(original))
  }

  claim if succeeds { (result.gauge() is none) == (options.box is none) }
  claim if succeeds { (result.tolerance() is none) == (options.tolerance is none) }
  claim if options.decimals is not none and options.tolerance is none { fails }

  match (options.box, options.tolerance, options.decimals) {
    (_, none, some(_)) => fail Error.needs_tolerance
    (none, some(_), _) => fail Error.needs_box
    (none, none, none) => :plain
    (some(box), none, none) => :shifts(read_gauge(box, original))
    (some(box), some(most), places) =>
      :advice(read_tolerance(most, read_gauge(box, original)), places)
  }
}

fn read_gauge(text: Str, original: Pipeline) -> Gauge {
  box = parse_box(text)
  Gauge.new(equivalence.estimate(original), box) catch e { fail Error.corner_overflows(e.corner) }
}

fn read_tolerance(text: Str, gauge: Gauge) -> Tolerance {
  most = parse_number("--tolerance", text)
  Tolerance.new(gauge, most) catch e { fail Error.bad_tolerance(e) }
}

fn parse_box(text: Str) -> space.Bounds<F64> {
  words = text.split(',').list()
  if words.size != 6 { fail Error.not_six_numbers }
  numbers = words.map(word => parse_number("--box", word))
  low = vec3(numbers[0], numbers[1], numbers[2])
  high = vec3(numbers[3], numbers[4], numbers[5])
  if low.x > high.x or low.y > high.y or low.z > high.z { fail Error.low_above_high }
  space.Bounds { low, high }
}

fn parse_number(option: Str, word: Str) -> F64 {
  parser.parse_number(word) catch problem { fail Error.bad_number(option, problem) }
}
