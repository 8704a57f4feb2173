// A custodian's client for the scenes, and the starting points that they reach with it.
import server/scenarios
import ./helpers { add_matter, hash, id_of, master_path, number_in, put, send }

// A custodian's client, with the pieces that it has stored under names such as "acme/0".
pub data Firm { name: Text, shelf: Map<Text, List<u8>> = Map() }

// Does the task in a reply to NEXT, and returns what happened, such as "got acme/0".
pub fn Firm.do_task(edit self, task: Str) -> Text {
  (line, body) = task.cut('\n')
  match line.split(' ').list()[..] {
    ["SEND", id, matter, number, size, digest] => {
      bytes = body else panic("no piece")
      expect "{bytes.size}" == size and hash(bytes) == digest
      @shelf["{matter}/{number}"] = copy bytes.bytes
      expect send(@name, "GOT {id}") == "OK"
      "got {matter}/{number}"
    }
    ["ASK", id, matter, number, offset, length] => {
      reply = send(@name, "ANSWER {id} {@checksum(line)}")
      if reply == "ERR damaged {matter} {number}" { return "unjudged {matter}/{number}" }
      verdict = reply.strip_prefix("OK ") else panic("the answer was refused")
      is_whole = offset == "0" and length == "512"
      "{if is_whole { "whole" } else { "spot" }} {matter}/{number} {verdict}"
    }
    ["ERR", "damaged", matter, number] => "damaged {matter}/{number}"
    else => panic("not a task: {line}")
  }
}

pub fn Firm.checksum(self, question: Str) -> Text {
  ["ASK", id, matter, number, offset, length] =
    question.split(' ').list()[..] else panic("not a question: {question}")
  bytes = @shelf.get("{matter}/{number}") else return "missing"
  hash(concat([id, bytes[number_in(offset)..][..number_in(length)]]))
}

// Changes one bit of a stored piece.
pub fn Firm.flip_bit(edit self, piece: Str, at: Int) {
  edit bytes = @shelf.get(piece) else panic("no such piece")
  bytes[at] ^= 1
}

// Makes a whole visit, and returns what happened in it.
pub fn Firm.visit(edit self) -> List<Text> {
  expect send(@name, "VISIT").starts_with("OK ")
  var events = List<Text>()
  loop {
    task = send(@name, "NEXT")
    if task.starts_with("DONE ") { return events }
    event = @do_task(task)
    expect not (event.starts_with("damaged ") and events.has(event))  // or it would never end
    events.push(event)
  }
}

// Returns a firm that has downloaded its pieces and passed a question on each.
pub fn settled_firm(name: Str) -> Firm {
  var firm = Firm { name }
  _ = firm.visit()
  expect firm.visit().all(event => event.ends_with(" right"))
  firm
}

// Returns alpha and bravo, which have each completed two visits for a matter m of 20 pieces.
pub fn settled_pair() -> (Firm, Firm) {
  add_matter("m", 20, 1, ["alpha", "bravo"])
  (settled_firm("alpha"), settled_firm("bravo"))
}

// Returns what happens in a visit that passes a question on the whole of each piece, in order.
pub fn whole_passes(matter: Str, pieces: Int) -> List<Text> {
  List.filled_by(pieces, number => "whole {matter}/{number} right")
}

// Loses the master of a one-piece matter, and has bravo find that out with a copy that has rotted.
// Returns alpha, which has the last good copy, and bravo.
pub fn leave_one_good_copy() -> (Firm, Firm) {
  add_matter("a", 1, 1, ["alpha", "bravo"])
  var alpha = settled_firm("alpha"), bravo = settled_firm("bravo")
  scenarios.remove_file(master_path("a", 0))
  zeros = List.filled(512, u8(0))
  bravo.shelf["a/0"] = zeros

  expect send("bravo", "VISIT") == "OK 3"
  question = send("bravo", "NEXT")
  expect send("bravo", "ANSWER {id_of(question)} {bravo.checksum(question)}") == "ERR damaged a 0"
  expect put("bravo", "a", 0, zeros) == "ERR exists"
  expect send("bravo", "NEXT") == "DONE 3"
  (alpha, bravo)
}
