type Value = Int where 0 <= it < 20
type BlockSize = Int where 1 <= it <= 4
data Step { value: Value, removes: Bool, inserts: Bool }

test "a pile agrees with a plain list" (
  max_block_size: BlockSize,
  start: List<Value>,
  steps: List<Step>,
) {
  var pile = Pile.new<Int>(max_block_size), plain = List<Int>()
  filling = start.map(value => Step { value, removes: false, inserts: true })
  for Step { value, removes, inserts } in filling + steps {
    pile.seek(item => item < value)
    place = plain.count(item => item < value)
    if removes {
      expect pile.remove_above() == plain.get(place)
      if place < plain.size { plain.remove(place) }
    }

    expect pile.below() == plain.get(place - 1)
    if inserts {
      pile.insert(value)
      plain.insert(place, value)
    }

    expect pile.blocks.flat_map(items => items) == plain
    expect pile.blocks.all(items => items.size <= max_block_size)
  }
}
