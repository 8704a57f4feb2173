// A model of the server, as an auditor could keep it by watching the connections. It's written from
// README.md, and mustn't import the server's code, or a slip there would change the model too.
import server/scenarios { day, move_clock }
import ./firm { Firm }
import ./helpers {
  field_of, firms, get, marks_in, master_path, number_in, piece_bytes, put, reported, send,
}

pub data ModelMatter { name: Text, pieces: Int, required_copies: Int }

pub const model_matters: List<ModelMatter> = [
  ModelMatter { name: "acme", pieces: 11, required_copies: 1 },
  ModelMatter { name: "zeta", pieces: 3, required_copies: 2 },
]

fn ModelMatter.piece_names(self) -> List<Text> {
  List.filled_by(@pieces, number => "{@name}/{number}")
}

fn parts_of(piece: Str) -> (Text, Int) {
  (matter, number) = piece.cut('/')
  (matter, number_in(number else ""))
}

// ## The server's masters

// The state of the server's own disk, by names such as "acme/0".
pub type WatchedMasters {
  pub readonly damaged: Set<Text> = Set(),
  marked: Set<Text> = Set(),  // Somebody has been told of these.
}

pub fn WatchedMasters.damage(edit self, matter: Str, number: Int) {
  scenarios.write_file(master_path(matter, number), "rot")
  @damaged.add("{matter}/{number}")
}

pub fn WatchedMasters.restore_file(edit self, piece: Str) {
  (matter, number) = parts_of(piece)
  scenarios.write_file(master_path(matter, number), piece_bytes(matter, number))
  @damaged.swap_remove(piece)
}

// The mark of a restored file may go at any step of a holder's visit, so this has to ask.
fn WatchedMasters.note_cleared_marks(edit self, matters: Set<Text>) {
  for piece in @marked.difference(@damaged) {
    (matter, number) = parts_of(piece)
    if matters.has(matter) and not marks_in(send("staff", "REPORT")).has("{matter} {number}") {
      @marked.swap_remove(piece)
    }
  }
}

pub fn WatchedMasters.mend(edit self, piece: Str) {
  (matter, number) = parts_of(piece)
  expect put("staff", matter, number, piece_bytes(matter, number)) == "OK"
  @damaged.swap_remove(piece)
  @marked.swap_remove(piece)
}

// Returns whether it got the piece.
pub fn WatchedMasters.fetch(edit self, connection: Str, piece: Str) -> Bool {
  (matter, number) = parts_of(piece)
  is_whole = not @damaged.has(piece)
  expect get(connection, matter, number)
    == if is_whole { "piece" } else { "ERR damaged {matter} {number}" }
  if is_whole { @marked.swap_remove(piece) } else { @marked.add(piece) }
  is_whole
}

fn WatchedMasters.marks_in_order(self) -> List<(Text, Int)> {
  @marked.keys().map(piece => parts_of(piece)).sorted()
}

// ## One firm

// Where one firm's pieces stand in the latest audits of their matters.
type WatchedAudit {
  matters: Set<Text> = Set(),
  waiting: Set<Text> = Set(),
  due: Set<Text> = Set(),  // The visit that's under way has yet to deal with these.
  cleared: Set<Text> = Set(),
  failed: Set<Text> = Set(),
}

fn WatchedAudit.start_again(edit self, matter: ModelMatter, is_holder: Bool) {
  pieces = Set.of(matter.piece_names())
  @due = @due.difference(pieces)
  @cleared = @cleared.difference(pieces)
  @failed = @failed.difference(pieces)
  if is_holder {
    @matters.add(matter.name)
    @waiting.add_all(pieces)
  } else {
    @matters.swap_remove(matter.name)
  }
}

fn WatchedAudit.note_answer(edit self, piece: Str, is_whole: Bool, is_right: Bool) {
  if not is_right and @waiting.has(piece) { @failed.add(piece) }
  if is_right and is_whole and @waiting.swap_remove(piece) { @cleared.add(piece) }
}

// What an auditor could work out about one firm just by watching its connection.
pub type Watched {
  pub firm: Firm,
  matters: Set<Text> = Set(),
  visits_unquestioned: Map<Text, Int> = Map(),  // for each piece that it was assigned
  passed_on: Map<Text, Int> = Map(),            // the day of each pass that still stands
  owed: Set<Text> = Set(),
  requested: Set<Text> = Set(),      // ERR damaged was its latest task on these.
  requested_now: Set<Text> = Set(),  // and for these, that was in this visit
  put_off: Set<Text> = Set(),        // It fetched these in this visit, which won't question them.
  fetches: Int = 0,
  pub readonly is_released: Bool = false,
  is_visiting: Bool = false,
  audit: WatchedAudit = WatchedAudit {},
}

pub fn Watched.assign(edit self, matter: ModelMatter) {
  reply = send("staff", "ASSIGN {matter.name} {@firm.name}")
  expect reply == if @is_released { "ERR released" } else { "OK" }
  if @is_released or not @matters.add(matter.name) { return }
  for number in 0..matter.pieces {
    @visits_unquestioned["{matter.name}/{number}"] = 0
    @owed.add("{matter.name}/{number}")
  }
}

pub fn Watched.fetch(edit self, edit masters: WatchedMasters, piece: Str) {
  (matter, number) = parts_of(piece)
  if not @matters.has(matter) {
    expect get(@firm.name, matter, number) == "ERR denied"
    return
  }

  if not masters.fetch(@firm.name, piece) { return }
  @fetches += 1
  if @audit.waiting.has(piece) and not @owed.has(piece) { @audit.failed.add(piece) }
  @firm.shelf[piece] = piece_bytes(matter, number)
  had_passed = @passed_on.swap_remove(piece) is not none
  if @is_visiting
      and had_passed
      and not @requested.has(piece)
      and @visits_unquestioned[piece] < 10 {
    @put_off.add(piece)
    @audit.due.swap_remove(piece)
  }
}

// Does one task, or completes the visit.
pub fn Watched.take_step(edit self, edit masters: WatchedMasters, today: Int) {
  if @matters.is_empty() { return }
  expect send(@firm.name, "VISIT").starts_with("OK ")
  if not @is_visiting { @audit.due = @audit.waiting }
  @is_visiting = true
  task = send(@firm.name, "NEXT")
  masters.note_cleared_marks(@matters)
  if task.starts_with("DONE") { return @complete_visit(masters) }

  words = @firm.do_task(task).split(' ').map(word => "{word}")
  (event, piece) = (words[0], words[1])
  expect not @requested_now.has(piece)
  expect event == "damaged" or not @put_off.has(piece)
  expect event == "damaged" or not masters.marked.has(piece)
  expect event != "spot" or not @requested.has(piece)
  needs_whole = @audit.due.has(piece) or @requested.has(piece) or not @passed_on.has(piece)
  expect event != if needs_whole { "spot" } else { "whole" }
  expect event != "spot" or @owed.has_all(@audit.due)
  @requested.swap_remove(piece)
  @audit.due.swap_remove(piece)

  match event {
    "got" => expect @owed.swap_remove(piece)
    "damaged" | "unjudged" => {
      expect masters.damaged.has(piece)
      masters.marked.add(piece)
      @requested.add(piece)
      @requested_now.add(piece)
      @visits_unquestioned[piece] = 0
      if event == "unjudged" { @passed_on.swap_remove(piece) }
    }
    else => {
      expect not @owed.has(piece)
      @visits_unquestioned[piece] = 0
      @audit.note_answer(piece, is_whole: event == "whole", is_right: words[2] == "right")
      if words[2] == "right" { @passed_on[piece] = today } else { @note_wrong_answer(piece) }
    }
  }
}

// A visit leaves a piece undone only if it requested it, and it requests every one that's marked.
fn Watched.complete_visit(edit self, masters: WatchedMasters) {
  expect @requested_now.has_all(@owed) and @requested_now.has_all(@requested)
  for piece in @visits_unquestioned.keys() {
    expect @requested_now.has(piece) or not masters.marked.has(piece)
    @visits_unquestioned.increment(piece)
    expect @visits_unquestioned[piece] <= 10
  }

  expect @audit.due.is_empty()
  @requested_now.clear()
  @put_off.clear()
  @is_visiting = false
}

fn Watched.note_wrong_answer(edit self, piece: Str) {
  @owed.add(piece)
  (matter, number) = parts_of(piece)
  for distance in -2..=2 { @passed_on.swap_remove("{matter}/{number + distance}") }
}

// All that's left of a released firm is its count of fetches and what audits have found.
fn Watched.note_release(edit self) {
  audit = WatchedAudit { ..@audit, waiting: Set() }
  self = Watched { firm: Firm { name: @firm.name }, fetches: @fetches, is_released: true, audit }
}

// ## Everything together

pub data Auditor { watched: List<Watched>, masters: WatchedMasters, today: Int }

pub fn Auditor.new() -> Auditor {
  watched = firms.map(name => Watched { firm: Firm { name } })
  Auditor { watched, masters: WatchedMasters {}, today: 0 }
}

pub fn Auditor.pass_week(edit self) {
  move_clock(day * 7)
  @today += 7
}

pub fn Auditor.try_audit(edit self, matter: ModelMatter) {
  is_held = @watched.any(it => it.matters.has(matter.name))
  expect send("staff", "AUDIT {matter.name}") == if is_held { "OK" } else { "ERR unheld" }
  for edit it in @watched { it.audit.start_again(matter, it.matters.has(matter.name)) }
}

pub fn Auditor.try_release(edit self, index: Int) {
  leaver = @watched[index]
  if leaver.matters.is_empty() { return }

  expected = @expected_release(leaver)
  can_go = expected == "OK"
  expect reported(leaver.firm.name, "release") == if can_go { "yes" } else { "no" }
  expect send("staff", "RELEASE {leaver.firm.name}") == expected
  if can_go { @watched[index].note_release() }
}

pub fn Auditor.check_report_and_findings(self) {
  report = send("staff", "REPORT")
  expect marks_in(report)
    == @masters.marks_in_order().map(((matter, number)) => "{matter} {number}")
  for matter in model_matters {
    expect field_of(report, matter.name, "verified") == "{@weakest_count(matter)}"
    expect send("staff", "FINDINGS {matter.name}") == @expected_findings(matter)
  }

  for it in @watched.filter(it => it.is_released or not it.matters.is_empty()) {
    expect field_of(report, it.firm.name, "fetched")
      == if it.fetches == 0 { "" } else { "{it.fetches}" }
  }
}

fn Auditor.expected_release(self, leaver: Watched) -> Text {
  for (matter, number) in @masters.marks_in_order() {
    if leaver.matters.has(matter) { return "ERR damaged {matter} {number}" }
  }

  others = @watched.filter(it => it.firm.name != leaver.firm.name)
  for reason in ["short", "unaudited"] {
    for matter in model_matters.filter(it => leaver.matters.has(it.name)) {
      for number, piece in matter.piece_names() {
        left = others.count(it => {
          it.passed_on.get(piece) is some(on)
            and @today - on < 30
            and (reason == "short" or not it.audit.waiting.has(piece))
        })

        if left < matter.required_copies { return "ERR {reason} {matter.name} {number}" }
      }
    }
  }

  "OK"
}

fn Auditor.weakest_count(self, matter: ModelMatter) -> Int {
  holders = @watched.filter(it => not it.is_released)
  counts = List.filled_by(matter.pieces, number => {
    holders.count(it => it.passed_on.get("{matter.name}/{number}") is some(on) and @today - on < 30)
  })

  counts.min() else panic("no pieces")
}

fn Auditor.expected_findings(self, matter: ModelMatter) -> Text {
  covered = @watched.filter(it => it.audit.matters.has(matter.name))
  if covered.is_empty() { return "ERR missing" }

  pieces = matter.piece_names()
  var lines = covered.map(it => {
    "HOLDER {it.firm.name} cleared={pieces.count(piece => it.audit.cleared.has(piece))}"
      + " waiting={pieces.count(piece => it.audit.waiting.has(piece))}"
      + " failed={pieces.count(piece => it.audit.failed.has(piece))}"
  })

  for it in covered {
    for number, piece in pieces {
      if it.audit.failed.has(piece) { lines.push("FAILED {it.firm.name} {number}") }
    }
  }

  (["OK {lines.size}"] + lines).join("\n")
}
