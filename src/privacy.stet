// Proves that no reply to a custodian depends on a matter that was never assigned to it, or on
// another custodian's copies. Nothing calls this code, so give any new command a function here.
//
// There are two halves. Other people's commands leave the state looking the same to the custodian.
// Its own get the same reply in any two states that look the same, and leave them looking the same.
import ./access
import ./audits
import ./custody
import ./damage
import ./fetches
import ./matters { Piece, PieceId, Terms }
import ./names { Name, TaskId }
import ./questions { Draw }
import ./queues
import ./replies
import ./requests
import ./state { State }
import ./uploads
import ./verdicts { Verdict }
import ./visits

// Whether they agree on all that this custodian may know: its record, its copies, and the terms,
// the pieces and the marks of its matters.
spec fn look_alike(one: State, other: State, name: Name) -> Bool {
  one.custodians.row(name) == other.custodians.row(name)
    and one.copies.count_in(:under(name)) == other.copies.count_in(:under(name))
    and (every id: PieceId { one.copies.row((name, id)) == other.copies.row((name, id)) })
    and (every matter: Name { one.is_holder(name, matter) == other.is_holder(name, matter) })
    and (every matter: Name {
      if one.is_holder(name, matter) {
        one.matters.row(matter)?.terms == other.matters.row(matter)?.terms
      }
    })
    and (every id: PieceId {
      if one.is_holder(name, id.matter) {
        one.pieces.row(id) == other.pieces.row(id) and one.is_marked(id) == other.is_marked(id)
      }
    })
}

spec fn are_twins(one: State, other: State, name: Name) -> Bool {
  one.is_consistent() and other.is_consistent() and look_alike(one, other, name)
}

// A refusal can give a secret away too, so it's compared like any other reply.
type Outcome<T, E> = replied(T) | refused(E)

inline fn outcome<T, E>(command: fn() -> T fails E) -> Outcome<T, E> {
  :replied(command() catch refusal { return :refused(refusal) })
}

// ## The custodian's own commands

pub fn visit_reveals_nothing(edit one: State, edit other: State, name: Name) -> Bool fails nothing {
  proved require are_twins(one, other, name)

  claim result
  claim look_alike(one, other, name)

  outcome(() => visits.begin(edit one, name)) == outcome(() => visits.begin(edit other, name))
}

pub fn next_reveals_nothing(
  edit one: State,
  edit other: State,
  name: Name,
  draw: Draw,
  now: Moment,
) -> Bool fails nothing {
  proved require are_twins(one, other, name)

  claim result
  claim look_alike(one, other, name)

  proof queues.other_custodians_are_ignored(one.copies, other.copies, name)
  outcome(() => visits.next_step(edit one, name, draw, now))
    == outcome(() => visits.next_step(edit other, name, draw, now))
}

pub fn got_reveals_nothing(edit one: State, edit other: State, name: Name, id: TaskId) -> Bool
    fails nothing {
  proved require are_twins(one, other, name)

  claim result
  claim look_alike(one, other, name)

  outcome(() => replies.confirm_receipt(edit one, name, id))
    == outcome(() => replies.confirm_receipt(edit other, name, id))
}

// An ANSWER reads the state twice, with a wait in between, and so does a PUT.
pub fn judging_reveals_nothing(one: State, other: State, name: Name, id: TaskId) -> Bool
    fails nothing {
  proved require are_twins(one, other, name)

  claim result

  outcome(() => replies.open_question(one, name, id))
    == outcome(() => replies.open_question(other, name, id))
}

pub fn answer_reveals_nothing(
  edit one: State,
  edit other: State,
  name: Name,
  verdict: Verdict,
) -> Bool fails nothing {
  proved require are_twins(one, other, name)

  claim result
  claim look_alike(one, other, name)

  outcome(() => replies.record_answer(edit one, name, verdict))
    == outcome(() => replies.record_answer(edit other, name, verdict))
}

pub fn put_reveals_nothing(
  edit one: State,
  edit other: State,
  name: Name,
  id: PieceId,
  piece: Piece,
) -> Bool fails nothing {
  proved require are_twins(one, other, name)

  claim result
  claim look_alike(one, other, name)

  may_put = access.may_transfer(one, :custodian(name), id.matter)
  if may_put != access.may_transfer(other, :custodian(name), id.matter) { return false }
  if not may_put { return true }

  outcome(() => uploads.check_piece(one, id, piece))
      == outcome(() => uploads.check_piece(other, id, piece))
    and outcome(() => uploads.add_piece(edit one, id, piece))
      == outcome(() => uploads.add_piece(edit other, id, piece))
}

pub fn get_reveals_nothing(edit one: State, edit other: State, name: Name, id: PieceId) -> Bool
    fails nothing {
  proved require are_twins(one, other, name)

  claim result
  claim look_alike(one, other, name)

  outcome(() => fetches.find_piece(one, :custodian(name), id))
      == outcome(() => fetches.find_piece(other, :custodian(name), id))
    and outcome(() => fetches.record(edit one, name, id))
      == outcome(() => fetches.record(edit other, name, id))
}

// Any read of a master may clear its mark, and a GET's may set one.
pub fn marking_reveals_nothing(
  edit one: State,
  edit other: State,
  name: Name,
  id: PieceId,
  is_damaged: Bool,
) -> Bool fails nothing {
  proved require are_twins(one, other, name), one.is_holder(name, id.matter)

  claim result
  claim look_alike(one, other, name)

  outcome(() => damage.set_mark(edit one, id, is_damaged))
    == outcome(() => damage.set_mark(edit other, id, is_damaged))
}

// A NEXT or an ANSWER that finds a master damaged makes a request.
pub fn request_reveals_nothing(edit one: State, edit other: State, name: Name, id: PieceId) -> Bool
    fails nothing {
  proved require are_twins(one, other, name), one.is_holder(name, id.matter)

  claim result
  claim look_alike(one, other, name)

  outcome(() => requests.request_piece(edit one, name, id))
    == outcome(() => requests.request_piece(edit other, name, id))
}

// ## Other people's commands
// A change that fails isn't saved, so these are only about those that succeed.

pub fn upload_is_hidden(edit state: State, name: Name, id: PieceId, piece: Piece) {
  proved require not state.is_holder(name, id.matter)

  claim if succeeds { look_alike(old state, state, name) }

  uploads.add_piece(edit state, id, piece)
}

pub fn request_is_hidden(edit state: State, name: Name, finder: Name, id: PieceId) {
  proved require finder != name, not state.is_holder(name, id.matter)

  claim if succeeds { look_alike(old state, state, name) }

  _ = requests.request_piece(edit state, finder, id)
}

pub fn marking_is_hidden(edit state: State, name: Name, id: PieceId, is_damaged: Bool) {
  proved require not state.is_holder(name, id.matter)

  claim if succeeds { look_alike(old state, state, name) }

  damage.set_mark(edit state, id, is_damaged)
}

pub fn opening_is_hidden(edit state: State, name: Name, matter: Name, terms: Terms) {
  claim if succeeds { look_alike(old state, state, name) }

  _ = uploads.open_matter(edit state, matter, terms)
}

pub fn audit_is_hidden(edit state: State, name: Name, matter: Name, now: Moment) {
  proved require not state.is_holder(name, matter)

  claim if succeeds { look_alike(old state, state, name) }

  audits.order(edit state, matter, now)
}

// A command by a custodian, or about one.
pub type Command =
  | assign(matter: Name)
  | release
  | visit
  | next(Draw)
  | got(TaskId)
  | answer(Verdict)
  | get(PieceId)

pub fn other_custodian_is_hidden(
  edit state: State,
  name: Name,
  other: Name,
  command: Command,
  now: Moment,
) {
  proved require other != name

  claim if succeeds { look_alike(old state, state, name) }

  match command {
    :assign(matter) => custody.assign(edit state, matter, other)
    :release => custody.release(edit state, other, now)
    :visit => _ = visits.begin(edit state, other)
    :next(draw) => _ = visits.next_step(edit state, other, draw, now)
    :got(id) => replies.confirm_receipt(edit state, other, id)
    :answer(verdict) => replies.record_answer(edit state, other, verdict)
    :get(id) => fetches.record(edit state, other, id)
  }
}
