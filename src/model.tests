// A plain model of what a pipeline does, written from README.md. It moves one point at a time, and
// uses no matrix and nothing of transform.stet or extra/space.
import vectors { vec3 }
import ./pipeline { Pipeline, Vector }

// Two affine transforms that agree on these points are the same.
pub const corners: [Vector; 4] = [
  vec3(0.0, 0.0, 0.0),
  vec3(1.0, 0.0, 0.0),
  vec3(0.0, 1.0, 0.0),
  vec3(0.0, 0.0, 1.0),
]

pub fn moved(pipeline: Pipeline, point: Vector) -> Vector {
  moved_by_step(pipeline, pipeline.steps.size - 1, point)
}

// This only suits samples, whose numbers are so simple that a real change dwarfs any float error.
pub fn moves_alike(a: Pipeline, b: Pipeline) -> Bool {
  corners.all(corner => (moved(a, corner) - moved(b, corner)).length() < 1e-7)
}

pub fn distance_at(point: Vector, a: Pipeline, b: Pipeline) -> F64 {
  (moved(a, point) - moved(b, point)).length()
}

fn moved_by_step(pipeline: Pipeline, position: Int, point: Vector) -> Vector {
  match pipeline.steps[position].action {
    :scale(factors) => point.times(factors)
    :translate(offset) => point + offset
    :compose(first, second) => {
      moved_by_step(pipeline, second, moved_by_step(pipeline, first, point))
    }
    :quat(quat) => {
      squared = if quat.is_normalized {
        quat.vector.length_squared() + quat.w * quat.w
      } else {
        1.0
      }

      across = quat.vector.cross(point)
      point + (across * quat.w + quat.vector.cross(across)) * (2.0 / squared)
    }
    :euler(euler) => {
      var turned = point
      for index in reverse 0..3 {
        turned = turned_about(euler.order.name[index], euler.degrees[index].to_radians(), turned)
      }

      turned
    }
  }
}

fn turned_about(axis: u8, radians: F64, p: Vector) -> Vector {
  (cos, sin) = (radians.cos(), radians.sin())
  match axis {
    'x' => vec3(p.x, p.y * cos - p.z * sin, p.y * sin + p.z * cos)
    'y' => vec3(p.x * cos + p.z * sin, p.y, p.z * cos - p.x * sin)
    else => vec3(p.x * cos - p.y * sin, p.x * sin + p.y * cos, p.z)
  }
}

pub data Survivor { label: Text, mutated: Pipeline }

// Returns the lines that end a report with --tolerance, less where each corner goes.
pub fn advice(
  original: Pipeline,
  survivors: [Survivor],
  box_corners: [Vector],
  tolerance: F64,
) -> List<Text> {
  caught = box_corners.map(
    corner => survivors
      .filter(survivor => distance_at(corner, original, survivor.mutated) > tolerance)
      .map(survivor => survivor.label)
  )
  (labels, needed) = (survivors.map(survivor => survivor.label), caught.join([]))
  tolerated = labels.filter(label => not needed.has(label))
  chosen = subsets(box_corners.size)
      .filter(subset => needed.all(label => subset.any(index => caught[index].has(label))))
      .min_by(subset => (subset.size, subset[..]))
    else panic("all the corners together will do")

  var lines: List<Text> = [
    "tolerated: {if tolerated.is_empty() { "none" } else { tolerated.join(", ") }}",
  ]
  for index in chosen {
    Vector { x, y, z } = box_corners[index]
    lines.push("check: {x} {y} {z}, which catches {caught[index].join(", ")}")
  }

  lines
}

// Returns the first of `targets` with which a check of a corner does its job.
pub fn first_that_works(
  corner: Vector,
  targets: [Vector],
  tolerance: F64,
  to_pass: [Pipeline],
  to_fail: [Pipeline],
) -> Vector? {
  targets.first_where(target => {
    to_pass.all(pipeline => (moved(pipeline, corner) - target).length() <= tolerance)
      and to_fail.all(pipeline => (moved(pipeline, corner) - target).length() > tolerance)
  })
}

// Returns each set of the numbers below `count`, as a rising list.
fn subsets(count: Int) -> List<List<Int>> {
  var found: List<List<Int>> = [[]]
  for number in 0..count { found.append(found.map(subset => subset + [number])) }
  found
}
