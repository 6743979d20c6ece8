// The search goes in rounds, each for strings of one length, so that short ones are tried
// everywhere first.
import ../form { Form }

// Every string of up to this many tiles is found, if its last tile or last several can be repeated.
const longest_promised = 6

// The first of those tiles may join the string by another edge than its repeats do. The search goes
// by patches, so it then sees the repeat only when it has also laid that tile's first twin.
pub const longest_laid = longest_promised + 1

pub data Round { length: Size, is_for_twins: Bool = false }

pub const all: List<Round> = List.filled_by(longest_promised, at => Round { length: at + 1 })
  + [Round { length: longest_laid, is_for_twins: true }]

// Whether this round looks for a stretch that follows a tile of one form, and ends with another's.
pub fn Round.wants(self, before_stretch: Form, last: Form) -> Bool {
  not @is_for_twins or last == before_stretch
}
