// A set of patches, with a bit for each.
import ../patch { Glue, Patch, key, lock }

pub const every_patch: List<Patch> = Glue.all.flat_map(glue => [key(glue), lock(glue)])

// A patch's place in that list.
pub inline fn number_of(patch: Patch) -> Size { 2 * Int(patch.glue) + Int(patch.role) }

pub type PatchSet { bits: u16 }

pub const no_patches = PatchSet { bits: 0 }

pub inline fn only(patch: Patch) -> PatchSet { PatchSet { bits: u16(1) << number_of(patch) } }

pub inline fn PatchSet.is_empty(self) -> Bool { @bits == 0 }
pub inline fn PatchSet.has(self, patch: Patch) -> Bool { @overlaps(only(patch)) }
pub inline fn PatchSet.overlaps(self, other: PatchSet) -> Bool { (@bits & other.bits) != 0 }

pub inline fn PatchSet.shared_with(self, other: PatchSet) -> PatchSet {
  PatchSet { bits: @bits & other.bits }
}

pub inline fn PatchSet.add(edit self, patch: Patch) { @add_all(only(patch)) }
pub inline fn PatchSet.add_all(edit self, other: PatchSet) { @bits |= other.bits }

pub inline fn PatchSet.pop_first(edit self) -> Patch? {
  if @is_empty() { return none }
  first = every_patch[@bits.trailing_zeros()]
  @bits &= ~only(first).bits
  first
}

test "a set has just the patches that were added to it" (patches: List<Patch>, other: Patch) {
  var set = no_patches
  for patch in patches { set.add(patch) }
  expect set.has(other) == patches.has(other) and every_patch[number_of(other)] == other

  for patch in every_patch.filter(one => patches.has(one)) { expect set.pop_first() == patch }
  expect set.pop_first() is none
}
