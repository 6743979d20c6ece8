// The ways in which a string can run through a design's tiles.
import ../design { Design }
import ../form { Edge, Form }
import ./patch_set { PatchSet, no_patches, only }

// A tile can join any patch in the first set, and then offer any in the second.
pub data Way { joins: PatchSet, offers: PatchSet }

// A tile that joins a string's end by its edge `entry`, and goes on from `exit`. One link stands
// for every kind that can lie like that, so a search visits each place once. It bends the string to
// the right by `bend` twelfths of a turn, which is negative for a bend to the left.
pub data Link { form: Form, entry: Edge, exit: Edge, bend: Int, ways: List<Way> }

// The patches that it can offer, once it has joined one of these.
pub fn Link.patches_after(self, joined: PatchSet) -> PatchSet {
  var offered = no_patches
  for way in @ways {
    if joined.overlaps(way.joins) { offered.add_all(way.offers) }
  }

  offered
}

// The patches that it can join, if it's then to offer one of these.
pub fn Link.patches_before(self, offered: PatchSet) -> PatchSet {
  var joined = no_patches
  for way in @ways {
    if offered.overlaps(way.offers) { joined.add_all(way.joins) }
  }

  joined
}

// The straightest come first, since they're the likeliest to get clear.
pub fn links_in(design: Design) -> List<Link> {
  var ways = Map<(Form, Edge, Edge), List<Way>>()
  for kind in design.kinds {
    (form, sides) = (kind.form, kind.form.sides)
    for edge, held in kind.patches {
      joins = only(held?.mate() else continue)

      // Only a diamond has two sorts of edge.
      entry = edge % (form.period * sides / 12)
      for onward in 1..sides {
        offers = only(kind.patches[(edge + onward) % sides] else continue)
        place = (form, entry, (entry + onward) % sides)
        ways.get_or_insert(place, []).push_unique(Way { joins, offers })
      }
    }
  }

  links = ways.map((place, found) => {
    (form, entry, exit) = place
    bend = (form.facing(exit) - form.facing(entry)).floor_mod(12) - 6
    Link { form, entry, exit, bend, ways: found }
  })

  links.sorted_by(link => link.bend.abs())
}
