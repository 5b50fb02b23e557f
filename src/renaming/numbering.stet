// What renaming and reordering do to a study that's been read. Nothing here runs.
//
// Names and the order of lines only decide how the levels are numbered, and the order of the
// groups, bans and caps.
import big { Integer }
import ../study { ByFactor }

// The new number of each level.
pub type Renaming = ByFactor<List<Size>>

// Gives each old number the change that its new number has.
pub spec fn renumbered(changes: [Integer], numbers: [Size]) -> [Integer] {
  claim result.size == numbers.size
  claim every level, number in numbers {
    if number < changes.size { result[level] == changes[number] }
  }

  numbers.map(number => changes.get(number) else Integer.from_int(0))
}
