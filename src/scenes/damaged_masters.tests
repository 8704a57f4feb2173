// Marking, requesting and mending a master that's damaged.
import tasks
import server/scenarios
import ../main { with_server }
import ./firm { Firm, leave_one_good_copy, settled_firm }
import ./helpers {
  add_matter, id_of, marks_in, master_path, piece_bytes, put, reported, restart_after_kill,
  restart_after_power_loss, send, sign_in,
}

with scenarios

test "the last good copy of a piece isn't released while its master is damaged" {
  with_server(() => {
    _ = leave_one_good_copy()
    match each("none", "kill", "power") {
      "kill" => restart_after_kill()
      "power" => restart_after_power_loss()
      else => {}
    }

    for name in ["alpha", "bravo"] { expect send("staff", "RELEASE {name}") == "ERR damaged a 0" }
    expect send("staff", "REPORT").lines() == [
      "OK 4",
      "MATTER a verified=1 required=1 short=0 pieces=1 uploaded=1 custodians=alpha,bravo",
      "CUSTODIAN alpha verified=1 pieces=1 visits=2 wrong=0 release=no damaged=a/0",
      "CUSTODIAN bravo verified=0 pieces=1 visits=3 wrong=0 release=no damaged=a/0",
      "DAMAGED a 0",
    ]
  })
}

test "the last good copy mends the master, and can go once another is repaired and verified" {
  with_server(() => {
    var (alpha, bravo) = leave_one_good_copy()
    expect send("alpha", "VISIT") == "OK 3" and send("alpha", "NEXT") == "ERR damaged a 0"
    expect put("alpha", "a", 0, alpha.shelf["a/0"]) == "OK" and send("alpha", "NEXT") == "DONE 3"
    expect marks_in(send("staff", "REPORT")) == []
    expect send("staff", "RELEASE alpha") == "ERR short a 0"

    expect bravo.visit() == ["whole a/0 wrong", "got a/0"]
    expect send("staff", "RELEASE alpha") == "ERR short a 0"
    expect bravo.visit() == ["whole a/0 right"]
    expect alpha.visit() == ["whole a/0 right"]
    expect send("staff", "RELEASE alpha") == "OK"
  })
}

test "a copy whose answer can't be judged stops counting at once, right or wrong" {
  with_server(() => {
    add_matter("acme", 3, 1, ["alpha", "bravo"])
    _ = settled_firm("alpha")
    var bravo = settled_firm("bravo")
    scenarios.remove_file(master_path("acme", 0))
    if each(false, true) { bravo.shelf["acme/0"] = piece_bytes("zeta", 0) }

    expect send("bravo", "VISIT") == "OK 3"
    expect bravo.do_task(send("bravo", "NEXT")) == "unjudged acme/0"
    expect reported("bravo", "verified") == "2" and reported("bravo", "wrong") == "0"
    expect reported("alpha", "verified") == "3" and reported("alpha", "damaged") == "acme/0"
  })
}

// Returns alpha and bravo, once alpha has found that it and the server have both lost m/20.
fn lose_piece_twice() -> (Firm, Firm) {
  add_matter("m", 30, 1, ["alpha", "bravo"])
  var alpha = settled_firm("alpha"), bravo = settled_firm("bravo")
  scenarios.remove_file(master_path("m", 20))
  alpha.shelf.swap_remove("m/20")

  var events = List<Text>()
  for _ in 0..10 {
    events = alpha.visit()
    if events.has("spot m/20 wrong") { break }
  }

  expect events.filter(event => event.contains("m/20")) == ["spot m/20 wrong", "damaged m/20"]
  (alpha, bravo)
}

test "a piece that the server and a custodian have both lost holds up no other" {
  with_server(() => {
    var (alpha, _) = lose_piece_twice()
    add_matter("other", 2, 1, ["alpha"])

    var last_asked = Map<Text, Int>()
    for visit in 1..=12 {
      events = alpha.visit()
      expect events.filter(event => event.contains("m/20")) == ["damaged m/20"]
      for event in events {
        if event.split(' ').list()[..] is [_, piece, "right"] { last_asked[piece] = visit }
      }

      expect alpha.shelf.all((piece, _) => visit - (last_asked.get(piece) else 0) < 10)
      expect reported("alpha", "verified") == if visit == 1 { "29" } else { "31" }
      expect reported("alpha", "pieces") == "32" and reported("alpha", "wrong") == "1"
    }
  })
}

test "another holder is asked for a lost piece at its next visit, and its copy mends the rest" {
  with_server(() => {
    var (alpha, bravo) = lose_piece_twice()
    expect send("bravo", "VISIT") == "OK 3"
    expect send("bravo", "NEXT") == "ERR damaged m 20"
    expect put("bravo", "m", 20, bravo.shelf["m/20"]) == "OK"
    _ = bravo.visit()
    expect reported("bravo", "verified") == "30"

    expect alpha.visit().has("got m/20") and reported("alpha", "verified") == "29"
    expect alpha.visit().has("whole m/20 right") and reported("alpha", "verified") == "30"
  })
}

test "a delivery goes round a lost master, and is made once the file is put back" {
  with_server(() => {
    add_matter("n", 3, 1, ["alpha"])
    scenarios.remove_file(master_path("n", 1))
    var alpha = Firm { name: "alpha" }
    expect alpha.visit() == ["got n/0", "damaged n/1", "got n/2"]
    expect alpha.visit() == ["damaged n/1", "whole n/0 right", "whole n/2 right"]
    expect send("staff", "REPORT").lines()[2]
      == "CUSTODIAN alpha verified=2 pieces=3 visits=2 wrong=0 release=no damaged=n/1"

    scenarios.write_file(master_path("n", 1), piece_bytes("n", 1))
    expect alpha.visit() == ["got n/1", "spot n/0 right"]
    expect marks_in(send("staff", "REPORT")) == [] and reported("alpha", "verified") == "2"
    expect alpha.visit() == ["whole n/1 right", "spot n/2 right"]
    expect reported("alpha", "verified") == "3"
  })
}

test "marks are listed by name and number, and matter only to their holders" {
  with_server(() => {
    var alpha = Firm { name: "alpha" }
    add_matter("n", 2, 1, ["alpha"])
    scenarios.remove_file(master_path("n", 1))
    expect alpha.visit().has("damaged n/1")
    add_matter("m", 11, 1, ["alpha"])
    for (number, event) in [(10, "damaged m/10"), (9, "unjudged m/9")] {
      scenarios.remove_file(master_path("m", number))
      expect alpha.visit().has(event)
    }

    expect send("staff", "REPORT").ends_with("\nDAMAGED m 9\nDAMAGED m 10\nDAMAGED n 1")
    expect send("staff", "RELEASE alpha") == "ERR damaged m 9"

    sign_in("delta", "delta")
    add_matter("other", 1, 1, ["cedar", "delta"])
    for name in ["cedar", "delta"] {
      var firm = Firm { name }
      expect firm.visit() + firm.visit() == ["got other/0", "whole other/0 right"]
    }

    expect send("staff", "RELEASE cedar") == "OK"
  })
}

test "a custodian that's assigned a matter with a mark is told of it in each visit" {
  with_server(() => {
    _ = leave_one_good_copy()
    expect send("staff", "ASSIGN a cedar") == "OK"
    var cedar = Firm { name: "cedar" }
    for _ in 0..12 { expect cedar.visit() == ["damaged a/0"] }
    expect put("staff", "a", 0, piece_bytes("a", 0)) == "OK"
    expect cedar.visit() == ["got a/0"] and cedar.visit() == ["whole a/0 right"]
  })
}

// Leaves alpha with an open question on acme/0, which bravo then finds damaged.
fn mark_under_open_question() -> (Firm, Text) {
  add_matter("acme", 1, 1, ["alpha", "bravo"])
  var alpha = settled_firm("alpha"), bravo = settled_firm("bravo")
  expect send("alpha", "VISIT") == "OK 3"
  question = send("alpha", "NEXT")
  scenarios.remove_file(master_path("acme", 0))
  expect bravo.visit() == ["unjudged acme/0"] and reported("alpha", "verified") == "1"
  (alpha, question)
}

test "a question that was open when its piece was marked is set aside by either reply" {
  with_server(() => {
    (alpha, question) = mark_under_open_question()
    answer = "ANSWER {id_of(question)} {alpha.checksum(question)}"
    expect send("alpha", each("NEXT", answer)) == "ERR damaged acme 0"
    expect send("alpha", answer) == "ERR stale" and send("alpha", "NEXT") == "DONE 3"
    expect reported("alpha", "verified") == "0" and reported("alpha", "wrong") == "0"
  })
}

test "a question that was open when its piece was marked stands if the master is mended first" {
  with_server(() => {
    var (alpha, question) = mark_under_open_question()
    if each(false, true) {
      expect put("staff", "acme", 0, piece_bytes("acme", 0)) == "OK"
    } else {
      scenarios.write_file(master_path("acme", 0), piece_bytes("acme", 0))
    }

    if each(false, true) { expect send("alpha", "NEXT") == question }
    expect alpha.do_task(question) == "spot acme/0 right"
    expect marks_in(send("staff", "REPORT")) == []
  })
}

test "it's still wrong to have lost a piece that's marked" {
  with_server(() => {
    var (alpha, question) = mark_under_open_question()
    alpha.shelf.clear()
    expect alpha.do_task(question) == "spot acme/0 wrong" and alpha.visit() == ["damaged acme/0"]
  })
}

test "a mark sets aside no task on another piece, and none that's done first" {
  with_server(() => {
    add_matter("acme", 2, 1, ["alpha", "bravo"])
    var alpha = Firm { name: "alpha" }, bravo = Firm { name: "bravo" }
    expect send("alpha", "VISIT") == "OK 1"
    delivery = send("alpha", "NEXT")
    number = each(0, 1)
    scenarios.remove_file(master_path("acme", number))
    expect bravo.visit().has("damaged acme/{number}")

    if number == 1 { expect send("alpha", "NEXT") == delivery }
    expect alpha.do_task(delivery) == "got acme/0"
    expect send("alpha", "NEXT") == "ERR damaged acme {number}"
  })
}

test "a marked master whose reads hang doesn't stop a visit" {
  with_server(() => {
    _ = leave_one_good_copy()
    expect send("alpha", "VISIT") == "OK 3"
    scenarios.write_file(master_path("a", 0), "rot")
    Fs.read.answer_next(:timed_out)
    expect send("alpha", "NEXT") == "ERR damaged a 0" and send("alpha", "NEXT") == "DONE 3"
  })
}

test "when several connections find one damaged master at once, each custodian is told once" {
  with_server(() => {
    add_matter("acme", 1, 1, ["alpha", "bravo"])
    scenarios.remove_file(master_path("acme", 0))
    sign_in("twin", "alpha")
    for name in ["alpha", "bravo"] { expect send(name, "VISIT") == "OK 1" }

    replies =
      simulate(only: [], () => tasks.map(["alpha", "twin", "bravo"], name => send(name, "NEXT")))
    expect replies[..2].sorted() == ["DONE 1", "ERR damaged acme 0"]
    expect replies[2] == "ERR damaged acme 0"
  })
}

test "when a release races the finding of damage, it goes through only if it's first" {
  with_server(() => {
    add_matter("acme", 1, 1, ["alpha", "bravo"])
    _ = settled_firm("bravo")
    scenarios.remove_file(master_path("acme", 0))
    expect send("alpha", "VISIT") == "OK 1"

    replies = simulate(only: [], () => {
      tasks.all(() => send("alpha", "NEXT"), () => send("staff", "RELEASE alpha"))
    })

    expect replies is ("ERR damaged acme 0", "ERR damaged acme 0") | ("ERR released", "OK")
  })
}

test "when a PUT races the read that finds its master damaged, no mark is left" {
  with_server(() => {
    add_matter("acme", 1, 1, ["alpha"])
    scenarios.remove_file(master_path("acme", 0))
    expect send("alpha", "VISIT") == "OK 1"

    (task, mend) = simulate(only: [], () => {
      tasks.all(() => send("alpha", "NEXT"), () => put("staff", "acme", 0, piece_bytes("acme", 0)))
    })

    expect mend == "OK" and (task == "ERR damaged acme 0" or task.starts_with("SEND "))
    expect marks_in(send("staff", "REPORT")) == []
  })
}

test "a PUT doesn't take away the mark of damage that comes just after it writes the master" {
  with_server(() => {
    (alpha, question) = mark_under_open_question()
    path = master_path("acme", 0)
    replies = simulate(
      only: [],
      () => tasks.all(
        () => put("staff", "acme", 0, piece_bytes("acme", 0)),
        () => {
          while scenarios.read_file_bytes(path) is none { _ = tasks.sleep(100us) }
          scenarios.remove_file(path)
          send("alpha", "ANSWER {id_of(question)} {alpha.checksum(question)}")
        },
      ),
    )

    expect replies == ("OK", "ERR damaged acme 0")
    expect marks_in(send("staff", "REPORT")) == ["acme 0"]
  })
}
