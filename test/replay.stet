// For the tests in tests/ and the scripts here, which can't import a .tests file. It calls none of
// the package's code.

import lineage { Change }

// The sequence that the changes make of the original. It's none if a change doesn't find its old
// symbol, or doesn't put a different one there.
pub fn replay(original: [u8], changes: [Change<u8>]) -> List<u8>? {
  var sequence = copy original
  for change in changes {
    if sequence[change.position] != change.from or change.from == change.to { return none }
    sequence[change.position] = change.to
  }

  sequence
}
