// The ways in which a string can run through a design's tiles.
import ./design { Design }
import ./form { Edge, Form }
import ./patch { Glue, Patch, key, lock }

// A set of patches, with a bit for each.
pub type Patches = u16

pub fn only(patch: Patch) -> Patches { u16(1) << (2 * Int(patch.glue) + Int(patch.role)) }

pub const each_patch: List<Patches> = Glue.all.flat_map(glue => [only(key(glue)), only(lock(glue))])

// A tile that joins a string's end by its edge `entry`, and goes on from `exit`. One link stands
// for every kind that can lie like that, so a search visits each place once. Each of its `ways` has
// a patch that it can join, and one that it then offers. It bends the string to the right by `bend`
// twelfths of a turn, which is negative for a bend to the left.
pub data Link { form: Form, entry: Edge, exit: Edge, bend: Int, ways: List<(Patches, Patches)> }

pub fn Link.offers_after(self, patches: Patches) -> Patches {
  var offered: Patches = 0
  for (takes, offers) in @ways {
    if (takes & patches) != 0 { offered |= offers }
  }

  offered
}

// The patches that it can join, and then offer one that's wanted.
pub fn Link.takes_for(self, wanted: Patches) -> Patches {
  var taken: Patches = 0
  for (takes, offers) in @ways {
    if (offers & wanted) != 0 { taken |= takes }
  }

  taken
}

// The straightest come first, since they're the likeliest to get clear.
pub fn links_in(design: Design) -> List<Link> {
  var ways = Map<(Form, Edge, Edge), List<(Patches, Patches)>>()
  for kind in design.kinds {
    (form, sides) = (kind.form, kind.form.sides)
    for edge, held in kind.patches {
      takes = only(held?.mate() else continue)

      // Only a diamond has two sorts of edge.
      entry = edge % (form.period * sides / 12)
      for onward in 1..sides {
        offers = only(kind.patches[(edge + onward) % sides] else continue)
        ways.get_or_insert((form, entry, (entry + onward) % sides), []).push_unique((takes, offers))
      }
    }
  }

  links = ways.map((place, found) => {
    (form, entry, exit) = place
    bend = (form.facing(exit) - form.facing(entry)).floor_mod(12) - 6
    Link { form, entry, exit, bend, ways: found }
  })

  links.sorted_by(link => link.bend.abs())
}
