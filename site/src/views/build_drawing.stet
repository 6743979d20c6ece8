// A large drawing of a build, with its keys, its locks and each tile's number.
import vectors { vec2 }
import ../bath/pose { Pose }
import ../picture/bounds { Bounds }
import ../picture/tiles { knob_offset }
import ../rules/design { Design }
import ../rules/form { Edge, Form }
import ../rules/layout { Layout }
import ../rules/patch { Glue, Patch, key, lock }
import ./sketch

const most_numbered = 20

// A drawing fits in this many pixels each way, unless its edges would then be too short to read.
const usual_side = 230.0

// Room for a key on each side, in edges.
const margin = 0.6

data Mark { pose: Pose, edge: Edge, patch: Patch }

// Each color is one path, so that a crystal's thousands of patches are quick to draw.
pub view BuildDrawing(layout: Layout, design: Design) {
  tiles = layout.tiles(design)
  poses = sketch.like_sketch(tiles.map(tile => tile.piece))
  box = Bounds.of(poses.flat_map(pose => pose.corners()))
  size = box.size() + margin
  corner = box.center() - size / 2.0
  is_numbered = tiles.size <= most_numbered
  scale = (usual_side / size.max_abs_component()).clamp(if is_numbered { 28.0 } else { 18.0 }, 35.0)
  marks = marks_on(poses, tiles.map(tile => design.kinds[tile.kind].patches))

  <svg
    viewBox="{corner.x} {corner.y} {size.x} {size.y}"
    width={(size.x * scale).round()}
    height={(size.y * scale).round()}
    aria-hidden="true"
  >
    for form in Form.all {
      <path
        class="tile form-{form.name}"
        d={sketch.outlines(poses.filter(pose => pose.form == form))}
      />
    }
    for glue in Glue.all {
      <path class="bars glue-{glue.name}" d={path_of(marks, [key(glue), lock(glue)], bar)}/>
      <path class="locks glue-{glue.name}" d={path_of(marks, [lock(glue)], socket)}/>
    }
    <path class="notches" d={path_of(marks, Glue.all.map(lock), notch)}/>
    for glue in Glue.all {
      <path class="knobs glue-{glue.name}" d={path_of(marks, [key(glue)], knob)}/>
    }
    if is_numbered {
      for at, tile in tiles key at {
        <text x={poses[at].at.x} y={poses[at].at.y}>"{tile.kind + 1}"</text>
      }
    }
  </svg>
}

fn marks_on(poses: [Pose], patches: [List<Patch?>]) -> List<Mark> {
  var marks = List<Mark>()
  for at, pose in poses {
    for edge, held in patches[at] {
      if held is some(patch) { marks.push(Mark { pose, edge, patch }) }
    }
  }

  marks
}

fn path_of(marks: [Mark], patches: [Patch], draw: fn(Mark) -> Text) -> Text {
  marks.filter(mark => patches.has(mark.patch)).map(draw).join("")
}

// The place that's this far out from the middle of the edge, and this far along it.
fn Mark.place(self, out: F64, along: F64 = 0.0) -> Text {
  sketch.coordinates(@pose.middle(@edge) + vec2(out, along).rotate(@pose.normal(@edge)))
}

// These look like the workbench's marks. A stroke that has no length is a dot.
fn bar(mark: Mark) -> Text {
  "M{mark.place(-0.05, along: -0.3)}L{mark.place(-0.05, along: 0.3)}"
}

fn notch(mark: Mark) -> Text { "M{mark.place(-knob_offset)}h0" }
fn knob(mark: Mark) -> Text { "M{mark.place(knob_offset + 0.02)}h0" }

fn socket(mark: Mark) -> Text {
  "M{mark.place(0.0, along: -0.2)}A0.21 0.21 0 1 0 {mark.place(0.0, along: 0.2)}Z"
}
