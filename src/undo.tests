import ./samples { part_of }

// The record of an edit from "head-old" to "head-new+".
fn sample() -> Record {
  Record {
    old_size: 8,
    new_size: 9,
    patches: [Patch { offset: 5, before: "old", after: "new" }],
    landmarks: [Landmark { offset: 0, bytes: "head" }],
  }
}

fn is_described(file: Text) -> Bool {
  sample().describes(file.size, (at, size) => part_of(file, at, size))
}

test "a record reads back, unless a byte of it is damaged or lost" {
  saved = sample().encode()
  expect decode(saved) == sample()
  for at in 0..saved.size {
    var damaged = copy saved
    damaged[at] ^= 1
    expect decode(damaged) is none and decode(saved[..at]) is none
  }
}

test "a record describes its own file at any stage of the edit, and no other" {
  expect is_described(each("head-old", "head-nlw", "head-old?", "head-new+"))
  expect not is_described(each("HEAD-old", "head-odd", "head-ol", "head-new++"))
}

test "any part of the file can be seen as it was" {
  for start in 0..=8 {
    for end in start..=8 {
      var part = copy "head-new".bytes[start..end]
      sample().restore(start, edit part)
      expect part == "head-old".bytes[start..end]
    }
  }
}
