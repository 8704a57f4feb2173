import ./custody
import ./matters { Piece, PieceSize, Terms }
import ./replies
import ./uploads
import ./verdicts

// Makes a visit with no share of spot checks, and returns how many questions it had. The answers
// are right or wrong as `pattern` says, over and over.
fn visit_without_share(edit state: State, pattern: [Bool] = [true]) -> Int {
  _ = state.custodians.update("alpha", it => { it.visit = Visit { spot_checks_left: 0 } })
  var asked = 0
  loop {
    :task(task) = next_step(edit state, "alpha", Draw.random(), Moment.epoch()) else return asked
    match task.job {
      :send => replies.confirm_receipt(edit state, "alpha", task.id)
      :ask(_) => {
        checksum = names.digest_of(if pattern[asked % pattern.size] { "{task.id}a" } else { "" })
        replies.record_answer(
          edit state,
          "alpha",
          verdicts.judge(task, state.piece(task.piece), "a", checksum),
        )
        asked += 1
      }
    }
  }
}

// Returns a state in which alpha has been assigned a matter, each of whose pieces is just "a".
fn assigned_pieces(count: PieceSize) -> State {
  var state = State {}
  terms = Terms { size: count, piece_size: 1, required_copies: 1, recent_days: 30 }
  _ = uploads.open_matter(edit state, "acme", terms)
  piece = Piece { size: 1, digest: names.digest_of("a") }
  for number in 0..count {
    uploads.add_piece(edit state, PieceId { matter: "acme", number }, piece)
  }

  custody.assign(edit state, "acme", "alpha")
  state
}

test "a piece that no spot check picks is still questioned at every tenth visit" {
  var state = assigned_pieces(1)
  for visit in 1..=30 {
    expect visit_without_share(edit state) == if visit is 2 | 12 | 22 { 1 } else { 0 }
  }
}

test "a verdict on another stretch or on other bytes isn't recorded, even under the task's ID" {
  var state = assigned_pieces(1)
  _ = visit_without_share(edit state)
  _ = begin(edit state, "alpha")
  :task(task) = next_step(edit state, "alpha", Draw.random(), Moment.epoch()) else panic("no task")

  other_stretch = Task { ..task, job: :ask(questions.Question { offset: 1, length: 1 }) }
  other_bytes = Piece { size: 1, digest: names.digest_of("b") }
  verdict = each(
    verdicts.lost(other_stretch, state.piece(task.piece)),
    verdicts.judge(task, other_bytes, "b", names.digest_of("{task.id}b")),
  )
  expect replies.record_answer(edit state, "alpha", verdict) fails :stale
}

test "whatever the answers are, a visit ends with nothing owed or in doubt" (pattern: [Bool; 7]) {
  var state = assigned_pieces(8)
  for _ in 0..4 {
    expect visit_without_share(edit state, pattern) <= 7 * 8
    expect state.copies.all().values().all(held => held.status is :sound | :unproven)
  }
}
