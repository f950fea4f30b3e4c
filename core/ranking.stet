// Sorts a short list of keys in each lane, from the highest down.
import ./vector { lanes }

pub type Keys = [Int; lanes]

pub spec fn is_sorted(rows: [Keys], lane: Int) -> Bool {
  0 <= lane < lanes and every j in 0..rows.size {
    every i in 0..j { rows[i][lane] >= rows[j][lane] }
  }
}

pub spec fn has_key(rows: [Keys], lane: Int, key: Int) -> Bool {
  0 <= lane < lanes and any row in rows { row[lane] == key }
}

// The lane has what it had `before`, with the key in its place.
pub spec fn is_inserted(rows: [Keys], before: [Keys], lane: Int, key: Int) -> Bool {
  0 <= lane < lanes and rows.size == before.size + 1 and every i, row in rows {
    row[lane]
      == if i < before.size {
        max(before[i][lane], carried(before, lane, key, i))
      } else {
        carried(before, lane, key, i)
      }
  }
}

// The lowest of the key and the lane's first `count` keys.
spec fn carried(before: [Keys], lane: Int, key: Int, count: Int) -> Int {
  require 0 <= lane < lanes, 0 <= count <= before.size

  if count == 0 { key } else { min(key, before[count - 1][lane]) }
}

// Adds a key to each lane.
pub inline fn insert(keys: Keys, edit rows: List<Keys>) {
  spec before = old rows
  proved require every k in 0..lanes { is_sorted(rows, k) }
  claim every k in 0..lanes { is_inserted(rows, before, k, keys[k]) }

  var lowest = keys
  for at in 0..rows.size {
    invariant rows.size == before.size and every i in at..rows.size { rows[i] == before[i] }
    invariant every k in 0..lanes { lowest[k] == carried(before, k, keys[k], at) }
    invariant every i in 0..at {
      every k in 0..lanes {
        rows[i][k] == max(before[i][k], carried(before, k, keys[k], i))
      }
    }

    row = rows[at]
    var higher = [0; lanes], lower = [0; lanes]
    for k in 0..lanes { higher[k] = max(row[k], lowest[k]) }
    for k in 0..lanes { lower[k] = min(row[k], lowest[k]) }
    rows[at] = higher
    lowest = lower
  }

  rows.push(lowest)
}
