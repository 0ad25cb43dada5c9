import ./packed { Packed }

// The words come from a small range, so that states are repeated.
test "a table numbers states as a Map would" (words: List<(u8, Bool)>) {
  var table = KeyTable<Packed>.new(), model = Map<Packed, Int>()
  for (attacker, is_odd) in words {
    state = Packed { attacker, defender: if is_odd { 1 } else { 0 } }
    size = model.size
    expect table.number_of(state) == model.get_or_insert(state, size)
  }

  expect table.keys == model.keys()
}

test "numbers last as the table grows" {
  var table = KeyTable<Packed>.new()
  for _ in 0..2 {
    for i in 0..5000 {
      expect table.number_of(Packed { attacker: u64(i / 70), defender: u64(i % 70) }) == i
    }
  }
}

test "states with the same hash are told apart" {
  var table = KeyTable<Packed>.new()
  twins = [Packed { attacker: 1, defender: mix(1) }, Packed { attacker: 2, defender: mix(2) }]
  expect tag_of(twins[0]) == tag_of(twins[1])
  expect [0, 1, 0, 1].map(i => table.number_of(twins[i])) == [0, 1, 0, 1]
}

test "a hidden state isn't found" {
  var table = KeyTable<Packed>.new()
  table.add_hidden(Packed { attacker: 1, defender: 2 })
  expect table.number_of(Packed { attacker: 1, defender: 2 }) == 1
}
