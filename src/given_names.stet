// Remembers the names that flat inboxes have given, since the disk forgets one as soon as an
// importer takes its file. Each name begins with its second, so only the latest second's are kept.
must only panic explicitly

// The whole server has one. It holds paths, so one inbox's names don't hold up another's.
pub shared port GivenNames = Register { reserve }

pub type Register {
  second: Int = 0,
  paths: Set<Text> = Set(),
  given: ProofOnly<List<(Int, Text)>> = proof_only([]),  // every path so far, with its second
  was_set_back: ProofOnly<Bool> = proof_only(false),     // whether the clock ever has been
}
  claim @was_set_back or every (second, path) in @given {
    second < @second or (second == @second and @paths.has(path))
  }

  claim every path in @paths { @given.has((@second, path)) }

pub fn Register.new() -> Register { Register {} }

// Gives out both paths, or neither. `second` has to be read from the clock with no wait since.
fn Register.reserve(edit self, second: Int, take file: Text, take history: Text) -> Bool {
  // Until the clock is set back, no path is given twice. No other is ever refused.
  spec is_taken = (old @given).has((second, old file)) or (old @given).has((second, old history))
  claim if result { @was_set_back or not is_taken } else { is_taken }
  claim @given
    == if result { old @given + [(second, old file), (second, old history)] } else { old @given }
  claim @was_set_back == (old @was_set_back or second < old @second)

  @was_set_back = proof_only(@was_set_back or second < @second)
  if replace(edit @second, second) != second { @paths = Set() }
  if @paths.has(file) or @paths.has(history) { return false }

  @given = proof_only(@given + [(second, file), (second, history)])
  @paths.add(file)
  @paths.add(history)
  true
}
