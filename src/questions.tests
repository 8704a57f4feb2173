test "spot checks vary, and each byte is in about an eighth of them or more" {
  size = each(1, 31, 33, 257, 1_000)
  var times_asked = List.filled(size, 0), stretches = Set<(Int, Int)>()
  for _ in 0..2_000 {
    question = spot_check(size, Draw.random())
    expect question.length >= min(size, 32)
    for at in question.offset..question.offset + question.length { times_asked[at] += 1 }
    stretches.add((question.offset, question.length))
  }

  expect times_asked.all(count => count >= 180)
  expect size < 100 or stretches.size > 200
}

// The expected hash comes from sha256sum.
test "the right answer is the hash of the task's ID and then the stretch" {
  question = Question { offset: 2, length: 3 }
  expect question.right_answer("0123456789abcdef0123456789abcdef", "abcdefg")
    == "c9016a8f349e11314dc53659bfb167bc548480955954777f877a9544395ae652"
}
