// These tests break the rules in `State.rules` on purpose, which the commands never do.
import ./matters { Terms }
import ./names
import ./questions { Draw }
import ./replies
import ./requests
import ./uploads
import ./visits

const piece: PieceId = PieceId { matter: "acme", number: 0 }

// Returns a state with a matter of one piece, which alpha hasn't received.
fn assigned_state() -> State {
  var state = State {}
  terms = Terms { size: 1, piece_size: 1, required_copies: 1, recent_days: 30 }
  _ = uploads.open_matter(edit state, "acme", terms)
  uploads.add_piece(edit state, piece, Piece { size: 1, digest: names.digest_of("a") })
  custody.assign(edit state, "acme", "alpha")
  state
}

// Returns whether the rules allow this edit.
fn is_allowed(make_edit: fn(edit State) fails Rejection) -> Bool {
  is_allowed_in(assigned_state(), make_edit)
}

fn is_allowed_in(before: State, make_edit: fn(edit State) fails Rejection) -> Bool {
  var after = copy before, tx = saved_state.fake_tx("", Moment.epoch())
  make_edit(edit after)
  saved_state.run_rules(before, after, edit tx)
  tx.broken_rule is none
}

test "an archive and its terms can't be changed" {
  expect not is_allowed(state => state.pieces.remove(piece))
  expect not is_allowed(state => state.matters.remove("acme"))
  expect not is_allowed(state => {
    _ = state.matters.update("acme", matter => { matter.terms.recent_days = 31 })
  })
}

test "a copy can't go from being sent to being sound in one change" {
  expect is_allowed(state => {
    _ = state.copies.update(("alpha", piece), held => held.receive(1))
  })

  expect not is_allowed(state => {
    _ = state.copies.update(("alpha", piece), held => {
      held.receive(1)
      held.ask(Moment.epoch(), is_whole: true)
      held.record_answer(true, 1)
    })
  })
}

test "a matter's only holder can't be dropped" {
  expect is_allowed(state => custody.assign(edit state, "acme", "bravo"))
  expect not is_allowed(state => state.matters.put("acme", state.matter("acme").without("alpha")))
}

test "a copy can't be removed or redated to put off its question" {
  expect not is_allowed(state => state.copies.remove(("alpha", piece)))
  expect not is_allowed(state => state.copies.put(("alpha", piece), PieceCopy(2)))
}

test "a fetch can't redate a copy that has yet to pass" {
  var before = assigned_state()
  task = set_task(edit before)
  replies.confirm_receipt(edit before, "alpha", task.id)
  expect visits.next_step(edit before, "alpha", Draw.random(), Moment.epoch()) == :done(1)

  var redated = PieceCopy(2)
  redated.receive(2)
  expect not is_allowed_in(before, state => state.copies.put(("alpha", piece), redated))
}

test "a release can't be undone" {
  var released = State {}
  released.custodians.put("alpha", Custodian { is_released: true })
  expect not is_allowed_in(released, state => state.custodians.put("alpha", Custodian {}))
  expect not is_allowed_in(released, state => state.custodians.remove("alpha"))
}

// Takes alpha to its next task.
fn set_task(edit state: State) -> Task {
  loop {
    _ = visits.begin(edit state, "alpha")
    step = visits.next_step(edit state, "alpha", Draw.random(), Moment.epoch())
    if step is :task(task) { return task }
  }
}

test "a delivery or a question can't be dropped, or swapped for another" {
  var before = assigned_state(), task = set_task(edit before)
  if each(false, true) {
    expect is_allowed_in(before, state => replies.confirm_receipt(edit state, "alpha", task.id))
    replies.confirm_receipt(edit before, "alpha", task.id)
    task = set_task(edit before)
  }

  other = each(none, some(Task { ..task, id: names.new_task_id() }))
  expect not is_allowed_in(before, state => {
    _ = state.custodians.update("alpha", custodian => {
      if edit custodian.visit is some(visit) { visit.task = other }
    })
  })
}

test "a piece is requested, and a task on it set aside, only if it's marked" {
  var before = assigned_state()
  if each(false, true) { _ = set_task(edit before) } else { _ = visits.begin(edit before, "alpha") }

  expect is_allowed_in(before, state => { _ = requests.request_piece(edit state, "alpha", piece) })
  expect not is_allowed_in(before, state => {
    _ = requests.request_piece(edit state, "alpha", piece)
    damage.set_mark(edit state, piece, false)
  })
}

test "a mark doesn't let a task be dropped without a request, or a request be dated ahead" {
  var before = assigned_state()
  _ = set_task(edit before)
  damage.set_mark(edit before, piece, true)
  expect not is_allowed_in(before, state => {
    _ = state.custodians.update("alpha", custodian => custodian.close_task())
  })

  expect not is_allowed_in(before, state => {
    _ = state.copies.update(("alpha", piece), held => held.request(2))
  })
}
