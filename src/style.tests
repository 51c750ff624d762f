fn with_commas(count: Size) -> Letter { Letter.of(1, "It rained{",".repeat(count)} again.") }

fn comma_remarks(count: Size, known: [Size]) -> List<Remark> {
  remarks_on(with_commas(count), :norbert, known.map(each => with_commas(each)))
}

test "a change within the allowance passes, in either direction" {
  expect comma_remarks(each(3..=7), [5]).is_empty()
}

test "a larger change is noticed, with its counts" {
  found = each(2, 9)
  expect comma_remarks(found, [6, 5]) == [Remark { habit: :commas, found, known: [6, 5] }]
}

test "a count between two known ones passes" { expect comma_remarks(10, [20, 0]).is_empty() }

test "a reader who knows no letters notices nothing" { expect comma_remarks(50, []).is_empty() }

test "a change of more than twice the allowance is glaring" {
  expect not comma_remarks(4, [0])[0].is_glaring(:norbert)
  expect comma_remarks(5, [0])[0].is_glaring(:norbert)
}

test "each habit that changed gets one remark" {
  known = Letter.of(1, "It is adequate. All is adequate.")
  letter = Letter.of(3, "Honestly I am overjoyed! Honestly I could sing!")
  expect remarks_on(letter, :norbert, [known]).map(remark => remark.habit)
    == [:greeting, :exclamations, :adequate, :honestly]
}

test "the range that the aunts show is just what passes" {
  known: List<Size> = [each(0..8), each(0..8)]
  (low, high) = passing_range(:norbert, :commas, known)
  for count in 0..12 {
    expect comma_remarks(count, known).is_empty() == (low <= count <= high)
  }
}
