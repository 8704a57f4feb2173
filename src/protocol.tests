test "no line makes the parsers panic" (line: List<u8>) {
  _ = parse_sign_in(line)
  _ = parse(line)
}

test "whatever terms are accepted, the pieces add up to the archive" (size: Int, piece_size: Int) {
  check_pieces(size, piece_size)
}

test "the largest archive is accepted, and one more byte isn't" {
  expect parse("OPEN a 1099511627776 16777216 100 36500") is not none
  expect parse("OPEN a 1099511627777 16777216 100 36500") is none
  check_pieces(each(1 << 40, (1 << 40) - 1), 1 << 24)
}

fn check_pieces(size: Int, piece_size: Int) {
  some(:staff(:open(_, terms))) = parse("OPEN acme {size} {piece_size} 1 1") else return
  sizes = List.filled_by(terms.piece_count(), number => terms.size_of_piece(number))
  expect sizes.sum() == size and sizes.all(it => 1 <= it <= piece_size)
}
