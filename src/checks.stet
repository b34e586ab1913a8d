// Picks the fewest corners for a test to check, so that it catches every survivor that matters.
import ./gauges { Gauge }
import ./mutants { Mutant }
import ./mutation { Id }
import ./pipeline { Vector }

// `target` is where the original puts the corner.
pub data Check { corner: Vector, target: Vector, caught: List<Id> }

// A set of corners, with the first in the highest bit. So of two sets of one size, the one whose
// corners come earlier is the larger number.
type Corners = u8

fn only(index: Int) -> Corners {
  require 0 <= index < 8

  u8(0x80) >> index
}

pub fn fewest(survivors: [Mutant], gauge: Gauge) -> List<Check> {
  chosen = smallest_cover(survivors.map(mutant => catchers_of(mutant, gauge)))
  var checks = List<Check>()
  for index, corner in gauge.corners {
    if (chosen & only(index)) != 0 { checks.push(check_at(corner, survivors, gauge)) }
  }

  checks
}

fn check_at(corner: Vector, survivors: [Mutant], gauge: Gauge) -> Check {
  Check {
    corner,
    target: gauge.original.value.transform_point(corner),
    caught: survivors.filter(mutant => gauge.catches(corner, mutant)).map(mutant => mutant.id),
  }
}

fn catchers_of(mutant: Mutant, gauge: Gauge) -> Corners {
  var catchers: Corners = 0
  for index, corner in gauge.corners {
    if gauge.catches(corner, mutant) { catchers |= only(index) }
  }

  catchers
}

// Tries all 256 sets, since taking the corner that catches the most can cost an extra check.
fn smallest_cover(catchers: [Corners]) -> Corners {
  var best: Corners = 0xff
  for number in reverse 0..0xff {
    set = u8(number)
    if set.count_ones() < best.count_ones() and covers(set, catchers) { best = set }
  }

  best
}

// A survivor that nothing catches is tolerated, so it needs no corner.
fn covers(set: Corners, catchers: [Corners]) -> Bool {
  catchers.all(corners => corners == 0 or (corners & set) != 0)
}
