// Which copies the report counts, and which custodians can be released.
import tasks
import server/scenarios { day, move_clock, send_sigterm, start }
import ../main { with_server }
import ./firm { Firm, settled_firm }
import ./helpers {
  add_archive, add_matter, archive_of, firms, id_of, piece_bytes, put, reported,
  restart_after_power_loss, send, sign_in, token_of,
}

with scenarios

// ## The report

test "the report gives each matter the count of its weakest piece" {
  with_server(() => {
    expect send("staff", "REPORT") == "OK 0"
    expect send("alpha", "REPORT") == "ERR denied"
    add_matter("acme", 2, 2, ["alpha", "bravo"])
    expect send("staff", "OPEN zeta 10 4 1 30") == "OK 3 0"
    _ = settled_firm("alpha")
    var bravo = Firm { name: "bravo" }
    _ = bravo.visit()
    bravo.flip_bit("acme/0", 0)
    _ = bravo.visit()

    expect send("staff", "REPORT").lines() == [
      "OK 4",
      "MATTER acme verified=1 required=2 short=1 pieces=2 uploaded=2 custodians=alpha,bravo",
      "MATTER zeta verified=0 required=1 short=3 pieces=3 uploaded=0 custodians=",
      "CUSTODIAN alpha verified=2 pieces=2 visits=2 wrong=0 release=no short=acme/0",
      "CUSTODIAN bravo verified=1 pieces=2 visits=2 wrong=1 release=no short=acme/0",
    ]
  })
}

// The counts are proved, but not where they're printed, so the numbers in each `expect` differ.
test "each number in the report is under its own label" {
  with_server(() => {
    add_matter("acme", 5, 3, firms)
    expect send("staff", "OPEN zeta 2048 512 7 30") == "OK 4 0"
    expect put("staff", "zeta", 0, piece_bytes("zeta", 0)) == "OK"
    for name in ["bravo", "cedar"] { _ = settled_firm(name) }
    var alpha = settled_firm("alpha")
    alpha.shelf.swap_remove("acme/0")
    _ = alpha.visit()

    report = send("staff", "REPORT")
    lines = report.lines()
    expect lines[1].starts_with("MATTER acme verified=2 required=3 short=1 pieces=5 ")
    expect lines[2].ends_with(" pieces=4 uploaded=1 custodians=")
    expect lines[3].starts_with("CUSTODIAN alpha verified=4 pieces=5 visits=3 wrong=1 ")
  })
}

test "a piece that was delivered or repaired counts only once it has passed a question" {
  with_server(() => {
    add_matter("acme", 1, 1, ["alpha"])
    var alpha = Firm { name: "alpha" }
    expect alpha.visit() == ["got acme/0"] and reported("acme", "verified") == "0"
    expect alpha.visit() == ["whole acme/0 right"] and reported("acme", "verified") == "1"

    alpha.shelf.clear()
    expect alpha.visit() == ["spot acme/0 wrong", "got acme/0"]
    expect reported("acme", "verified") == "0"
    expect alpha.visit() == ["whole acme/0 right"] and reported("acme", "verified") == "1"
  })
}

test "the neighbors of a wrong answer stop counting, even if the custodian then hangs up" {
  with_server(() => {
    add_matter("acme", 5, 1, ["alpha"])
    _ = settled_firm("alpha")
    expect send("alpha", "VISIT") == "OK 3"
    expect send("alpha", "ANSWER {id_of(send("alpha", "NEXT"))} missing") == "OK wrong"
    expect reported("acme", "short") == "3"
  })
}

test "a pass counts for the matter's days, from when its question was set" {
  with_server(() => {
    add_matter("acme", 1, 1, ["alpha"])
    var alpha = settled_firm("alpha")
    expect send("alpha", "VISIT") == "OK 3"
    question = send("alpha", "NEXT")
    move_clock(day * 20)
    expect alpha.do_task(question) == "spot acme/0 right"

    move_clock(day * 10 - 1m)
    expect reported("acme", "verified") == "1"
    move_clock(1m)
    expect reported("acme", "verified") == "0"
  })
}

test "a pass from a clock that ran ahead doesn't count once the clock is put right" {
  with_server(() => {
    add_matter("acme", 1, 1, ["alpha"])
    move_clock(day * 3_650)
    var alpha = settled_firm("alpha")
    move_clock(day * -3_650)
    expect reported("acme", "verified") == "0"
    expect alpha.visit() == ["spot acme/0 right"] and reported("acme", "verified") == "1"
  })
}

test "a pass from a clock that ran ahead counts once its date comes" {
  with_server(() => {
    add_matter("acme", 1, 1, ["alpha"])
    move_clock(day * 365)
    _ = settled_firm("alpha")
    move_clock(day * -365)
    expect reported("acme", "verified") == "0"
    move_clock(day * 365)
    expect reported("acme", "verified") == "1"
  })
}

test "a copy stops counting when its question has gone unanswered for an hour" {
  with_server(() => {
    add_matter("acme", 1, 1, ["alpha"])
    var alpha = settled_firm("alpha")
    expect send("alpha", "VISIT") == "OK 3"
    question = send("alpha", "NEXT")
    move_clock(59m)
    expect send("alpha", "NEXT") == question and reported("acme", "verified") == "1"
    move_clock(1m)
    expect reported("acme", "verified") == "0"
    expect alpha.visit() == ["spot acme/0 right"] and reported("acme", "verified") == "1"
  })
}

// ## Releases

test "a custodian is released only when the others have enough verified copies of every piece" {
  with_server(() => {
    add_matter("acme", 1, 1, ["alpha", "bravo"])
    add_matter("zeta", 2, 2, ["alpha", "bravo", "cedar"])
    add_matter("unrelated", 1, 1, [])
    _ = settled_firm("alpha")
    expect send("staff", "RELEASE alpha") == "ERR short acme 0"
    _ = settled_firm("bravo")
    expect send("staff", "RELEASE alpha") == "ERR short zeta 0"

    var cedar = Firm { name: "cedar" }
    _ = cedar.visit()
    cedar.flip_bit("zeta/1", 9)
    expect cedar.visit()
      == ["whole zeta/0 right", "whole zeta/1 wrong", "whole zeta/0 right", "got zeta/1"]
    expect reported("alpha", "release") == "no" and reported("alpha", "short") == "zeta/1"
    expect send("staff", "RELEASE alpha") == "ERR short zeta 1"

    _ = cedar.visit()
    expect reported("alpha", "release") == "yes"
    expect send("alpha", "RELEASE alpha") == "ERR denied"
    expect send("staff", "RELEASE alpha") == "OK"
    expect reported("alpha", "release") == "done" and reported("zeta", "verified") == "2"
    expect send("staff", "RELEASE cedar") == "ERR short zeta 0"
    expect send("staff", "RELEASE nobody") == "ERR missing"
  })
}

test "passes that are too old don't let a custodian go" {
  with_server(() => {
    add_matter("acme", 1, 1, ["alpha", "bravo"])
    var bravo = settled_firm("bravo")
    move_clock(day * 30)
    expect send("staff", "RELEASE alpha") == "ERR short acme 0"
    _ = bravo.visit()
    expect send("staff", "RELEASE alpha") == "OK"
  })
}

test "a custodian that sits on a question doesn't let another go" {
  with_server(() => {
    add_matter("acme", 1, 1, ["alpha", "bravo"])
    _ = settled_firm("bravo")
    expect send("bravo", "VISIT") == "OK 3" and send("bravo", "NEXT").starts_with("ASK ")
    expect reported("alpha", "release") == "yes"

    move_clock(1h)
    expect reported("alpha", "release") == "no" and reported("bravo", "verified") == "0"
    expect send("staff", "RELEASE alpha") == "ERR short acme 0"
  })
}

test "a released custodian gets nothing more, even partway through a visit" {
  with_server(() => {
    add_matter("acme", 2, 1, ["alpha", "bravo"])
    _ = settled_firm("bravo")
    expect send("alpha", "VISIT") == "OK 1"
    task = send("alpha", "NEXT")
    for _ in 0..2 { expect send("staff", "RELEASE alpha") == "OK" }

    if each(false, true) { restart_after_power_loss() }
    for line in ["NEXT", "GOT {id_of(task)}", "ANSWER {id_of(task)} missing", "VISIT"] {
      expect send("alpha", line) == "ERR released"
    }

    expect put("alpha", "acme", 0, piece_bytes("acme", 0)) == "ERR denied"
    expect send("staff", "ASSIGN acme alpha") == "ERR released"
  })
}

test "a custodian whose token is taken away is locked out, but counts until it's released" {
  with_server(() => {
    add_archive("m", archive_of(9_700), ["alpha", "bravo"])
    for name in ["alpha", "bravo"] { _ = settled_firm(name) }
    send_sigterm()
    start(["CUSTODIAN_TOKENS=alpha:{token_of("alpha")}"])

    expect send("locked-out", "CUSTODIAN {token_of("bravo")}") == "ERR token"
    sign_in("clerk", "staff")
    expect send("clerk", "ASSIGN m bravo") == "ERR missing"
    expect send("clerk", "REPORT").lines()[3]
      == "CUSTODIAN bravo verified=20 pieces=20 visits=2 wrong=0 release=yes"
    expect send("clerk", "RELEASE bravo") == "OK"
    expect send("clerk", "REPORT").lines()[1]
      == "MATTER m verified=1 required=1 short=0 pieces=20 uploaded=20 custodians=alpha"
  })
}

test "when two releases race and only one can be spared, just one goes through" {
  with_server(() => {
    leavers = ["alpha", "bravo"]
    add_matter("acme", 1, 1, leavers)
    for name in leavers {
      _ = settled_firm(name)
      sign_in("clerk-{name}", "staff")
    }

    replies =
      simulate(only: [], () => tasks.map(leavers, name => send("clerk-{name}", "RELEASE {name}")))
    expect replies.sorted() == ["ERR short acme 0", "OK"]
  })
}

test "when a release races a NEXT, that piece is the last that the custodian can get" {
  with_server(() => {
    add_matter("acme", 2, 1, ["alpha", "bravo"])
    _ = settled_firm("bravo")
    expect send("alpha", "VISIT") == "OK 1"

    (task, release) = simulate(only: [], () => {
      tasks.all(() => send("alpha", "NEXT"), () => send("staff", "RELEASE alpha"))
    })

    expect release == "OK" and (task == "ERR released" or task.contains(" acme 0 512 "))
    expect send("alpha", "NEXT") == "ERR released"
  })
}
