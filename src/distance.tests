import ./cells { exactly }

// The textbook edit distance between two whole texts.
fn edit_distance(a: [u8], b: [u8]) -> Int {
  if a.is_empty() or b.is_empty() { return a.size + b.size }
  replaced = edit_distance(a[1..], b[1..]) + Int(a[0] != b[0])
  min(replaced, 1 + min(edit_distance(a[1..], b), edit_distance(a, b[1..])))
}

type Letter = u8 where it < 3
type Letters = List<Letter> where it.size <= 5

test "a near match is the best part of the line" (wanted: Letters, letters: Letters) {
  fragment = wanted.map(letter => u8(letter))
  line = letters.map(letter => u8(letter))
  var least = fragment.size, costs = List.filled(fragment.size, 0)
  for end in 0..=line.size {
    for start in 0..end {
      least = min(least, edit_distance(fragment, line[start..end]))
    }
  }

  expect near_match(exactly(fragment), line, edit costs).0 == least
}
