// The sticky patches on tiles' edges.
import json { Json }

pub type Glue = red | yellow | green | blue | violet
pub type Role = key | lock
pub data Patch { glue: Glue, role: Role }

pub Glue is Json
pub Role is Json
pub Patch is Json

pub fn key(glue: Glue) -> Patch { Patch { glue, role: :key } }
pub fn lock(glue: Glue) -> Patch { Patch { glue, role: :lock } }

// A key fits a lock of its own color, and nothing else fits.
pub fn Patch.fits(self, other: Patch) -> Bool { @glue == other.glue and @role != other.role }

// The one patch that fits this one.
pub fn Patch.mate(self) -> Patch {
  claim every other: Patch { @fits(other) == (other == result) }

  if @role == :key { lock(@glue) } else { key(@glue) }
}
