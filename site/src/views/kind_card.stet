// One kind of tile on the workbench, with a button on each of its edges.
import icons { Icon }
import ../bath/pose { Pose }
import ../picture/tiles { knob_offset, knob_radius }
import ../rules/design { Kind, Share, largest_share }
import ../rules/form { Edge }
import ../rules/patch { Glue, Patch }
import ../rules/point { Vec, direction }
import ../state/workbench
import ./sketch

// The drawing is this many edges across.
const span = 2.4

pub view KindCard(index: Size, kind: Kind, glue: Glue) {
  fn add_to_share(extra: Int) {
    share = Share.of(kind.share + extra) else return
    workbench.change((edit design) => design.kinds[index].share = share)
  }

  name = "tile {index + 1}"
  pose = Pose { form: kind.form, at: Vec.zero(), facing: direction(0) }

  <div class="kind" role="group" aria-label="{name}, a {kind.form.name}">
    <span class="tile-number">"{index + 1}"</span>
    <div class="drawing">
      <svg
        class="form-{kind.form.name}"
        viewBox="{-span / 2.0} {-span / 2.0} {span} {span}"
        aria-hidden="true"
      >
        <path d={sketch.outlines([pose])}/>
        for edge, patch in kind.patches key edge {
          if patch is some(found) { <PatchMark pose={pose} edge={edge} patch={found}/> }
        }
      </svg>
      for edge, patch in kind.patches key edge {
        at = (pose.middle(edge) + pose.normal(edge) * 0.06) * (100.0 / span) + 50.0
        <button
          class="plain edge glue-{glue.name}"
          style.left="{at.x}%"
          style.top="{at.y}%"
          aria-label="Edge {edge + 1} of {name}: {describe(patch)}"
          on.click={workbench.change((edit design) => design.kinds[index].cycle_patch(edge, glue))}
        ></button>
      }
    </div>
    if workbench.draft.kinds.size > 1 {
      <button
        class="plain remove"
        aria-label="Remove {name}"
        on.click={workbench.change((edit design) => design.remove_kind(index))}
      >
        <Icon name={icons.x}/>
      </button>
    }
    <div class="share">
      <button
        class="plain"
        aria-label="Less of {name}"
        disabled={kind.share == 1}
        on.click={add_to_share(-1)}
      >
        <Icon name={icons.minus}/>
      </button>
      <span>{kind.share.with_noun("part", "parts")}</span>
      <button
        class="plain"
        aria-label="More of {name}"
        disabled={kind.share == largest_share}
        on.click={add_to_share(1)}
      >
        <Icon name={icons.plus}/>
      </button>
    </div>
  </div>
}

// The mark is drawn for an edge that faces right, and then turned into place.
view PatchMark(pose: Pose, edge: Edge, patch: Patch) {
  at = pose.middle(edge)

  <g
    class="glue-{patch.glue.name}"
    transform="translate({at.x} {at.y}) rotate({pose.form.facing(edge) * 30})"
  >
    <rect x="-0.11" y="-0.3" width="0.135" height="0.6" rx="0.03"/>
    match patch.role {
      :key => <circle cx={knob_offset + 0.04} r={knob_radius}/>
      :lock => {
        <path class="socket" d="M0 -0.2A0.21 0.21 0 1 0 0 0.2Z"/>
        <circle class="notch" cx={-knob_offset} r={knob_radius}/>
      }
    }
  </g>
}

fn describe(patch: Patch?) -> Text {
  if patch is some(found) { "{found.glue.name} {found.role.name}" } else { "bare" }
}
