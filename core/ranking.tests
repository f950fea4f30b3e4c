test "each lane is sorted by itself" (given: List<Keys>) {
  var rows = List<Keys>()
  for keys in given { insert(keys, edit rows) }
  for k in 0..lanes {
    expect rows.map(row => row[k]) == given.map(keys => keys[k]).sorted().reversed()
  }
}
