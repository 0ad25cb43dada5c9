// Brings some sequences to one spot, with a letter for each move, and returns each one's count.
fn counts_of(words: [Text]) -> List<Int> {
  var sequences = Sequences.new(), visits = Visits.new(), counts = List<Int>()
  _ = visits.add(sequences, empty_sequence, 7, Walls.of(1, 2))
  for word in words {
    var id = empty_sequence
    for letter in word.bytes { id = sequences.extend(id, Int(letter - 'a')) }
    counts.push(visits.add(sequences, id, 7, Walls.of(1, 2)))
  }

  counts
}

fn counts(words: Str) -> List<Int> { counts_of(words.words().map(word => "{word}")) }

test "only the sequences that go on by repeating one run are counted" {
  expect counts("caaaaa caaa caa c") == [0, 1, 2, 3]
  expect counts("cabababab cabab cab c") == [0, 1, 2, 3]
  expect counts("cbaaa cbaa cba cb c") == [0, 1, 2, 3, 1]
  expect counts("cababa cab c") == [0, 1, 1]
  expect counts("baaa caaa baa caa ba c") == [0, 0, 1, 1, 2, 2]
  expect counts("c ca caa") == [0, 0, 0]
}

// This is what the search for combos relies on.
test "whatever follows a visit gives as many other combos as were counted, or begins one" (
  letters: [Bool; 8],
  is_visitor: [Bool; 8],
) {
  whole = letters.map(is_b => if is_b { "b" } else { "a" }).join("")
  var words = List<Text>()
  for size in reverse 1..=8 {
    if is_visitor[size - 1] { words.push(whole[..size]) }
  }

  rest = each("a", "b", "aa", "ab", "ba", "aab", "aba", "abab", "bbba")
  for index, count in counts_of(words) {
    others = words[..index].map(word => word + rest)
    complete = others.filter(combo => others.count(other => other.starts_with(combo)) == 1)
    expect complete.size >= count or others.any(other => other.starts_with(words[index] + rest))
  }
}
