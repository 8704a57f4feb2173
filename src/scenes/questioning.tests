// The questions in a visit, and the repairs that follow wrong answers.
import tasks
import server/scenarios
import ../main { with_server }
import ./firm { Firm, settled_firm }
import ./helpers {
  add_matter, hash, id_of, master_path, piece_bytes, put, restart_after_power_loss, send, sign_in,
}

with scenarios

// ## Questions and repairs

test "a piece that fails is resent, and gets a fresh question at the next visit" {
  with_server(() => {
    add_matter("acme", 1, 1, ["alpha"])
    var alpha = Firm { name: "alpha" }
    expect alpha.visit() == ["got acme/0"]

    alpha.flip_bit("acme/0", each(0, 511))
    expect alpha.visit() == ["whole acme/0 wrong", "got acme/0"]
    alpha.shelf.clear()
    expect alpha.visit() == ["whole acme/0 wrong", "got acme/0"]
    expect alpha.visit() == ["whole acme/0 right"]
  })
}

test "a question stands until it's answered, and an old answer is no use" {
  with_server(() => {
    add_matter("acme", 1, 1, ["alpha"])
    var alpha = Firm { name: "alpha" }
    _ = alpha.visit()
    expect send("alpha", "VISIT") == "OK 2"
    question = send("alpha", "NEXT")
    expect send("alpha", "GOT {id_of(question)}") == "ERR stale"

    restart_after_power_loss()
    expect send("alpha", "VISIT") == "OK 2"
    expect send("alpha", "NEXT") == question
    expect send("alpha", "ANSWER {id_of(question)} {hash("a guess")}") == "OK wrong"

    // There's no second try, and nothing can be answered in place of taking the repair.
    old_checksum = alpha.checksum(question)
    expect send("alpha", "ANSWER {id_of(question)} {old_checksum}") == "ERR stale"
    repair = send("alpha", "NEXT")
    expect send("alpha", "ANSWER {id_of(repair)} {old_checksum}") == "ERR stale"
    expect alpha.visit() == ["got acme/0"]

    expect send("alpha", "VISIT") == "OK 3"
    expect send("alpha", "ANSWER {id_of(send("alpha", "NEXT"))} {old_checksum}") == "OK wrong"
  })
}

test "when two connections answer one question at once, only one answer counts" {
  with_server(() => {
    add_matter("acme", 1, 1, ["alpha"])
    var alpha = Firm { name: "alpha" }
    _ = alpha.visit()
    sign_in("twin", "alpha")
    expect send("alpha", "VISIT") == "OK 2"

    simulate(only: [], () => {
      asked = tasks.map(["alpha", "twin"], connection => send(connection, "NEXT"))
      expect asked[0] == asked[1]
      (right, wrong) = tasks.all(
        () => send("alpha", "ANSWER {id_of(asked[0])} {alpha.checksum(asked[0])}"),
        () => send("twin", "ANSWER {id_of(asked[0])} {hash("a guess")}"),
      )
      expect (right, wrong) is ("OK right", "ERR stale") | ("ERR stale", "OK wrong")
      expect send("alpha", "NEXT").starts_with(if right == "OK right" { "DONE" } else { "SEND" })
    })
  })
}

test "a custodian isn't blamed for a damaged master" {
  with_server(() => {
    add_matter("acme", 1, 1, ["alpha"])
    var alpha = Firm { name: "alpha" }
    _ = alpha.visit()
    scenarios.write_file(master_path("acme", 0), piece_bytes("zeta", 0))

    expect send("alpha", "VISIT") == "OK 2"
    question = send("alpha", "NEXT")
    expect send("alpha", "ANSWER {id_of(question)} {alpha.checksum(question)}")
      == "ERR damaged acme 0"
    expect put("staff", "acme", 0, piece_bytes("acme", 0)) == "OK"
    expect send("alpha", "NEXT") == "DONE 2"
    expect alpha.visit() == ["whole acme/0 right"]
  })
}

test "a holder can mend a damaged master, but only with the original bytes" {
  with_server(() => {
    add_matter("acme", 1, 1, ["alpha", "bravo"])
    var bravo = Firm { name: "bravo" }
    _ = bravo.visit()
    scenarios.remove_file(master_path("acme", 0))

    expect put("cedar", "acme", 0, piece_bytes("acme", 0)) == "ERR denied"
    expect put("bravo", "acme", 0, piece_bytes("zeta", 0)) == "ERR exists"
    expect put("bravo", "acme", 1, piece_bytes("zeta", 0)) == "ERR missing"
    expect put("bravo", "acme", 0, piece_bytes("acme", 0)) == "OK"
    var alpha = Firm { name: "alpha" }
    expect alpha.visit() == ["got acme/0"] and alpha.shelf == bravo.shelf
  })
}

test "a piece that's refused isn't written, over a master or beside it" {
  with_server(() => {
    add_matter("acme", 1, 1, ["alpha"])
    sender = each("staff", "alpha")
    forgery = "forged ".repeat(73)  // With the newline that `send` adds, that's 512 bytes.
    expect send(sender, "PUT acme 0 512 {hash(piece_bytes("acme", 0))}\n{forgery}") == "ERR digest"
    expect put(sender, "acme", 0, "{forgery}\n") == "ERR exists"
    expect scenarios.count_files_containing(forgery) == 0
  })
}

// ## The schedule

test "each visit spot-checks a tenth of the pieces, taking those that have waited longest" {
  with_server(() => {
    add_matter("zeta", 11, 1, ["alpha"])
    var alpha = settled_firm("alpha")
    for first in 0..20 by 2 {
      expect alpha.visit() == ["spot zeta/{first % 11} right", "spot zeta/{(first + 1) % 11} right"]
    }

    // A new matter's name sorts first, but its pieces join the back of the queue.
    add_matter("acme", 1, 1, ["alpha"])
    expect alpha.visit() == ["spot zeta/9 right", "spot zeta/10 right", "got acme/0"]
    expect alpha.visit() == ["whole acme/0 right", "spot zeta/0 right", "spot zeta/1 right"]
    expect alpha.visit() == ["spot zeta/2 right", "spot zeta/3 right"]
  })
}

test "spot checks find a single flipped bit, wherever it is" {
  with_server(() => {
    add_matter("acme", 1, 1, ["alpha"])
    var alpha = settled_firm("alpha")
    alpha.flip_bit("acme/0", each(0, 300, 511))

    var events = alpha.visit(), visits = 1
    while events == ["spot acme/0 right"] and visits < 200 {
      events = alpha.visit()
      visits += 1
    }

    expect events == ["spot acme/0 wrong", "got acme/0"]
    expect alpha.visit() == ["whole acme/0 right"]
  })
}

test "questions widen around a wrong answer until they reach sound pieces on both sides" {
  with_server(() => {
    add_matter("acme", 10, 1, ["alpha", "bravo"])
    var alpha = settled_firm("alpha"), bravo = settled_firm("bravo")
    for number in 0..3 { expect alpha.visit() == ["spot acme/{number} right"] }

    alpha.shelf.swap_remove("acme/3")
    alpha.flip_bit("acme/5", 7)
    expect alpha.visit() == [
      "spot acme/3 wrong",
      "whole acme/4 right",
      "whole acme/5 wrong",
      "whole acme/6 right",
      "whole acme/7 right",
      "whole acme/1 right",
      "whole acme/2 right",
      "whole acme/4 right",
      "got acme/3",
      "got acme/5",
    ]
    expect alpha.visit() == ["whole acme/3 right", "whole acme/5 right", "spot acme/8 right"]
    expect bravo.visit() == ["spot acme/0 right"]
  })
}

test "a custodian that has lost a matter gets all of it back in one visit, and no other" {
  with_server(() => {
    add_matter("acme", 6, 1, ["alpha"])
    add_matter("acne", 2, 1, ["alpha"])
    var alpha = settled_firm("alpha")
    alpha.shelf.retain((piece, _) => piece.starts_with("acne/"))

    events = alpha.visit()
    expect events.size == 12 and not events.any(event => event.contains("acne/"))
    expect alpha.shelf.size == 8
  })
}
