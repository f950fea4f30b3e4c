import arrays

test "each lane is sorted by itself" (given: List<[i8; lanes]>) {
  var rows = List<Keys>()
  for keys in given { insert(arrays.map(keys, key => Int(key)), edit rows) }
  for k in 0..lanes {
    expect rows.map(row => row[k]) == given.map(keys => Int(keys[k])).sorted().reversed()
  }
}
