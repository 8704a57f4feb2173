// These tests run the real main on a simulated network, disk and clock.
import tasks
import server/scenarios { checkpoint, send_sigterm, start, write_bytes }
import ./scenes/firm { Firm, settled_firm, settled_pair, whole_passes }
import ./scenes/helpers {
  add_archive, add_matter, archive_of, field_of, findings, firms, get, hash, id_of, marks_in,
  master_path, master_path_of, order_audit, piece_bytes, piece_reply, put, reconnect_everyone,
  reported, restart_after_power_loss, send, sign_in, sign_in_everyone, token_of,
}

with scenarios

// Runs the scenario once the server has started, and staff and each firm have signed in.
pub fn with_server(scenario: fn()) {
  custodians = (firms + ["delta"]).map(name => "{name}:{token_of(name)}").join(",")
  scenarios.run(
    main,
    settings: [
      "--listen",
      "127.0.0.1:8090",
      "STAFF_TOKENS=staff:{token_of("staff")}",
      "CUSTODIAN_TOKENS={custodians}",
    ],
    () => {
      sign_in_everyone()
      scenario()
    },
  )
}

// ## Connections

test "a connection that doesn't begin with a right token is closed, and runs nothing" {
  with_server(() => {
    for index, (first_line, expected) in [
      ("REPORT", "ERR syntax\n"),
      ("STAFF wrong", "ERR token\n"),
      ("STAFF alpha-0123456789abcdef", "ERR token\n"),
      ("CUSTODIAN staff-0123456789abcdef", "ERR token\n"),
    ] {
      reply = write_bytes("stranger-{index}", "{first_line}\nOPEN acme 1 1 1 1\n", 1s)
      expect reply.bytes() == expected and reply.is_closed()
    }

    expect send("staff", "OPEN acme 10 4 2 30") == "OK 3 0"
  })
}

test "a malformed line closes the connection" {
  with_server(() => {
    line = each(
      "",
      "HELLO",
      "OPEN acme 10 4 2",
      "OPEN ../acme 10 4 2 30",
      "OPEN acme 0 4 2 30",
      "OPEN acme 10 16777217 2 30",
      "OPEN acme 65537 1 2 30",
      "OPEN acme 10 4 0 30",
      "OPEN acme 10 4 2 99999999999999999999",
      "PUT acme 0 4 abcd",
      "PUT acme 0 16777217 {hash("")}",
      "GET m",
      "GET m -1",
      "GET m 65536",
      "GET ../m 0",
    )
    reply = write_bytes("staff", "{line}\nOPEN acme 1 1 1 1\n", 1s)
    expect reply.bytes() == "ERR syntax\n" and reply.is_closed()
  })
}

test "an OPEN may reach each limit, and one that goes past a limit opens nothing" {
  with_server(() => {
    expect send("staff", "OPEN {"n".repeat(64)} 1 1 100 36500") == "OK 1 0"
    report = send("staff", "REPORT")

    line = each(
      "OPEN {"n".repeat(65)} 1 1 1 1",
      "OPEN b 1 1 101 1",
      "OPEN b 1 1 1 36501",
      "OPEN b 1 1 1 0",
      "OPEN b 1 1 1 {"0".repeat(2_000)}1",
    )
    sign_in("clerk", "staff")
    reply = write_bytes("clerk", "{line}\n", 1s)
    expect reply.bytes() == "ERR syntax\n" and reply.is_closed()
    expect send("staff", "REPORT") == report
  })
}

test "a connection is closed after five idle minutes, and each command starts them again" {
  with_server(() => {
    for connection in ["silent", "active"] { sign_in(connection, "staff") }
    scenarios.wait(4m)
    expect send("active", "REPORT") == "OK 0"

    early = write_bytes("silent", "", 58s)
    expect early.bytes() == "" and not early.is_closed()
    late = write_bytes("silent", "", 4s)
    expect late.bytes() == "" and late.is_closed()

    scenarios.wait(1m)
    expect send("active", "REPORT") == "OK 0"
  })
}

test "the server won't start with settings that would let the wrong people in" {
  with_server(() => {
    send_sigterm()
    since = checkpoint()
    start([
      each(
        "CUSTODIAN_TOKENS=alpha:{token_of("staff")}",
        "CUSTODIAN_TOKENS=Alpha Ltd:{token_of("alpha")}",
      ),
    ])
    expect since.exit_codes() == [2]
  })
}

test "a shutdown doesn't wait for an idle client" {
  with_server(() => {
    since = checkpoint()
    send_sigterm()
    expect since.exit_codes() == [0]
    expect checkpoint().at - since.at < 1000
  })
}

// ## Fetches

test "staff fetch any piece that has been uploaded, and that changes nothing" {
  with_server(() => {
    _ = settled_pair()
    expect send("staff", "OPEN half 1024 512 1 30") == "OK 2 0"
    expect put("staff", "half", 0, piece_bytes("half", 0)) == "OK"
    report = send("staff", "REPORT")

    for (matter, number) in [("m", 0), ("m", 19), ("half", 0)] {
      expect get("staff", matter, number) == "piece"
    }

    for (matter, number) in [("m", 20), ("m", 65_535), ("nope", 0), ("half", 1)] {
      expect get("staff", matter, number) == "ERR missing"
    }

    expect send("staff", "REPORT") == report
  })
}

test "a fetch marks a damaged master, and takes the mark away once it's whole" {
  with_server(() => {
    _ = settled_pair()
    var bytes = piece_bytes("m", 5)
    if each(false, true) { bytes[511] ^= 1 } else { bytes.push(0) }
    scenarios.write_file(master_path("m", 5), bytes)
    fetcher = each("staff", "alpha")
    expect get(fetcher, "m", 5) == "ERR damaged m 5" and reported("alpha", "verified") == "20"

    restart_after_power_loss()
    expect send("staff", "REPORT").ends_with("\nDAMAGED m 5")
    expect send("staff", "RELEASE alpha") == "ERR damaged m 5"

    scenarios.write_file(master_path("m", 5), piece_bytes("m", 5))
    expect get(fetcher, "m", 5) == "piece" and marks_in(send("staff", "REPORT")) == []
    expect send("staff", "RELEASE alpha") == "OK"
  })
}

test "a mark that a fetch sets partway through an upload stands until the piece is mended" {
  with_server(() => {
    expect send("staff", "OPEN half 1024 512 1 30") == "OK 2 0"
    expect put("staff", "half", 0, piece_bytes("half", 0)) == "OK"
    scenarios.remove_file(master_path("half", 0))
    expect get("staff", "half", 0) == "ERR damaged half 0"

    expect put("staff", "half", 1, piece_bytes("half", 1)) == "OK"
    expect send("staff", "ASSIGN half alpha") == "OK"
    expect marks_in(send("staff", "REPORT")) == ["half 0"]
    expect put("staff", "half", 0, piece_bytes("half", 0)) == "OK"
    expect marks_in(send("staff", "REPORT")) == []
  })
}

test "equal pieces share one master, but each has its own mark" {
  with_server(() => {
    piece = archive_of(500)[0]
    add_archive("t", [piece, piece], [])
    scenarios.remove_file(master_path_of("t", piece))
    for number in 0..2 {
      expect send("staff", "GET t {number}") == "ERR damaged t {number}"
    }

    expect put("staff", "t", 0, piece) == "OK" and marks_in(send("staff", "REPORT")) == ["t 1"]
    expect send("staff", "GET t 1") == piece_reply(piece)
    expect marks_in(send("staff", "REPORT")) == []
  })
}

test "a fetch whose read times out neither sets a mark nor takes one away" {
  with_server(() => {
    add_matter("a", 1, 1, [])
    Fs.read.answer_next(:timed_out)
    expect get("staff", "a", 0) == "ERR down" and marks_in(send("staff", "REPORT")) == []

    Fs.read.answer_next(:failed(:other))
    expect get("staff", "a", 0) == "ERR damaged a 0"
    Fs.read.answer_next(:timed_out)
    expect get("staff", "a", 0) == "ERR damaged a 0"
    expect marks_in(send("staff", "REPORT")) == ["a 0"]
  })
}

test "when a PUT races the fetch that finds its master damaged, no mark is left" {
  with_server(() => {
    add_matter("a", 1, 1, ["alpha"])
    scenarios.remove_file(master_path("a", 0))
    replies = simulate(only: [], () => {
      tasks.all(() => get("staff", "a", 0), () => put("alpha", "a", 0, piece_bytes("a", 0)))
    })

    expect replies is ("ERR damaged a 0" | "piece", "OK")
    expect marks_in(send("staff", "REPORT")) == []
  })
}

test "a custodian fetches only the pieces of matters that it still holds" {
  with_server(() => {
    _ = settled_pair()
    add_matter("other", 1, 1, ["cedar"])
    for (matter, number) in [("m", 0), ("m", 20), ("nope", 0)] {
      expect get("cedar", matter, number) == "ERR denied"
    }

    expect get("alpha", "m", 0) == "piece" and get("alpha", "m", 20) == "ERR missing"
    expect send("staff", "RELEASE alpha") == "OK" and get("alpha", "m", 0) == "ERR denied"
  })
}

test "a holder replaces a lost piece, which counts again once it passes a question on all of it" {
  with_server(() => {
    var (_, bravo) = settled_pair()
    expect get("bravo", "m", 7) == "piece" and reported("bravo", "verified") == "19"
    expect send("staff", "RELEASE alpha") == "ERR short m 7"

    expect bravo.visit() == ["whole m/7 right", "spot m/0 right", "spot m/1 right"]
    for _ in 0..9 {
      expect bravo.visit().all(event => event.starts_with("spot "))
    }

    expect send("staff", "REPORT").contains(" bravo verified=20 pieces=20 visits=12 wrong=0 ")
  })
}

test "the report counts the fetches that a custodian was given, for good" {
  with_server(() => {
    _ = settled_pair()
    for _ in 0..2 { expect get("bravo", "m", 7) == "piece" }
    expect get("bravo", "m", 20) == "ERR missing" and get("staff", "m", 7) == "piece"

    if each(false, true) { restart_after_power_loss() }
    expect send("staff", "REPORT").lines()[2..] == [
      "CUSTODIAN alpha verified=20 pieces=20 visits=2 wrong=0 release=no short=m/7",
      "CUSTODIAN bravo verified=19 pieces=20 visits=2 wrong=0 fetched=2 release=yes",
    ]
  })
}

test "a firm that fetches its way through an audit has failed every copy" {
  with_server(() => {
    var (_, bravo) = settled_pair()
    order_audit("m")
    for number in 0..20 { expect get("bravo", "m", number) == "piece" }
    expect findings("m")[1] == "HOLDER bravo cleared=0 waiting=20 failed=20"

    expect bravo.visit() == whole_passes("m", 20)
    report = send("staff", "REPORT")
    expect report.contains(" bravo verified=20 pieces=20 visits=3 wrong=0 fetched=20 ")
    expect report.ends_with(" waiting=20 failed=20")
    holders: List<Text> = [
      "HOLDER alpha cleared=0 waiting=20 failed=0",
      "HOLDER bravo cleared=20 waiting=0 failed=20",
    ]
    expect findings("m") == holders + List.filled_by(20, number => "FAILED bravo {number}")
  })
}

test "a fetch fails no copy that's unsent or cleared, and its count outlasts a release" {
  with_server(() => {
    var (alpha, bravo) = settled_pair()
    expect send("staff", "ASSIGN m cedar") == "OK"
    order_audit("m")
    expect get("cedar", "m", 3) == "piece"
    _ = alpha.visit()
    _ = bravo.visit()
    expect get("bravo", "m", 8) == "piece"

    expect findings("m") == [
      "HOLDER alpha cleared=20 waiting=0 failed=0",
      "HOLDER bravo cleared=20 waiting=0 failed=0",
      "HOLDER cedar cleared=0 waiting=20 failed=0",
    ]
    expect send("staff", "RELEASE bravo") == "OK"
    expect send("staff", "REPORT").lines()[3..5] == [
      "CUSTODIAN bravo verified=0 pieces=0 visits=3 wrong=0 fetched=1 release=done",
      "CUSTODIAN cedar verified=0 pieces=20 visits=0 wrong=0 fetched=1 release=yes",
    ]
  })
}

test "a fetch doesn't fail a waiting copy that's owed a repair, and the repair is still sent" {
  with_server(() => {
    pieces = archive_of(500)
    add_archive("a", pieces, ["bravo"])
    var bravo = settled_firm("bravo")
    expect send("bravo", "VISIT") == "OK 3"
    expect send("bravo", "ANSWER {id_of(send("bravo", "NEXT"))} missing") == "OK wrong"
    order_audit("a")

    expect send("bravo", "GET a 0") == piece_reply(pieces[0])
    expect findings("a") == ["HOLDER bravo cleared=0 waiting=1 failed=0"]
    expect bravo.visit() == ["got a/0"]
    expect bravo.visit()[..] is [answer] and answer.ends_with(" a/0 right")
    expect findings("a") == ["HOLDER bravo cleared=1 waiting=0 failed=0"]
    expect send("staff", "REPORT").contains(" verified=1 pieces=1 visits=4 wrong=1 fetched=1 ")
  })
}

test "a fetch leaves the open task standing, and its question comes in the next visit" {
  with_server(() => {
    var (alpha, _) = settled_pair()
    add_matter("other", 1, 1, ["alpha"])
    expect send("alpha", "VISIT") == "OK 3"
    for number in 0..3 {
      expect alpha.do_task(send("alpha", "NEXT")) == "spot m/{number} right"
    }

    delivery = send("alpha", "NEXT")

    for (matter, number) in [("m", 3), ("m", 0), ("other", 0)] {
      expect get("alpha", matter, number) == "piece"
    }

    expect send("alpha", "NEXT") == delivery and alpha.visit() == ["got other/0"]
    expect reported("alpha", "verified") == "18"
    expect alpha.visit()[..3] == ["whole other/0 right", "whole m/3 right", "whole m/0 right"]
  })
}

test "a holder can't fetch the answer to its open question, even on another connection" {
  with_server(() => {
    var (alpha, _) = settled_pair()
    kind = each("spot", "whole")
    if kind == "whole" { order_audit("m") }
    alpha.shelf.clear()
    expect send("alpha", "VISIT") == "OK 3"
    question = send("alpha", "NEXT")

    sign_in("twin", "alpha")
    for connection in ["alpha", "twin"] { expect get(connection, "m", 0) == "ERR unanswered" }
    for other in ["staff", "bravo"] { expect get(other, "m", 0) == "piece" }
    expect get("alpha", "m", 1) == "ERR unanswered" and reported("alpha", "fetched") == ""

    expect send("alpha", "NEXT") == question and alpha.do_task(question) == "{kind} m/0 wrong"
    expect get("alpha", "m", 0) == "piece" and alpha.visit().has("got m/0")
  })
}

test "fetching a piece before every task neither puts off its questions nor stops a visit" {
  with_server(() => {
    add_matter("a", 1, 1, ["alpha"])
    var alpha = settled_firm("alpha")
    for visit in 3..=8 {
      expect send("alpha", "VISIT") == "OK {visit}" and get("alpha", "a", 0) == "piece"
      if visit > 3 {
        expect alpha.do_task(send("alpha", "NEXT")) == "whole a/0 right"
      }

      expect get("alpha", "a", 0) == "piece" and send("alpha", "NEXT") == "DONE {visit}"
    }
  })
}

test "a piece that's fetched in its tenth visit without a question gets one in that visit" {
  with_server(() => {
    add_matter("a", 10, 1, ["alpha"])
    var alpha = settled_firm("alpha")
    for number in 0..9 { expect alpha.visit() == ["spot a/{number} right"] }
    expect send("alpha", "VISIT") == "OK 12" and get("alpha", "a", 9) == "piece"
    expect reported("alpha", "verified") == "9"
    expect alpha.visit() == ["whole a/9 right", "spot a/0 right"]
  })
}

test "a fetch's ERR damaged isn't a visit's request, and sets no task aside" {
  with_server(() => {
    var (_, bravo) = settled_pair()
    number = each(5, 0)
    damaged = "ERR damaged m {number}"
    scenarios.remove_file(master_path("m", number))
    expect send("bravo", "VISIT") == "OK 3"
    if number == 0 { expect send("bravo", "NEXT").contains(" m 0 ") }

    for _ in 0..2 { expect get("bravo", "m", number) == damaged }
    expect reported("bravo", "verified") == "20" and send("bravo", "NEXT") == damaged
    expect get("bravo", "m", number) == damaged
    expect put("bravo", "m", number, bravo.shelf["m/{number}"]) == "OK"

    // The request stands for the rest of the visit.
    expect get("bravo", "m", number) == "piece"
    expect not bravo.visit().any(event => event.contains(" m/{number} "))
    expect bravo.visit().has("whole m/{number} right")
  })
}

test "when a fetch races a NEXT, a question that was set first keeps the piece back" {
  with_server(() => {
    add_matter("a", 1, 1, ["alpha"])
    _ = settled_firm("alpha")
    sign_in("twin", "alpha")
    expect send("alpha", "VISIT") == "OK 3"
    (fetched, task) = simulate(only: [], () => {
      tasks.all(() => get("twin", "a", 0), () => send("alpha", "NEXT"))
    })

    expect (fetched, task.cut(' ').0) is ("piece", "DONE") | ("ERR unanswered", "ASK")
  })
}

test "when a fetch of another piece races a NEXT, it's counted or else refused" {
  with_server(() => {
    add_matter("a", 2, 1, ["alpha"])
    _ = settled_firm("alpha")
    sign_in("twin", "alpha")
    expect send("alpha", "VISIT") == "OK 3"
    (racing, later) = simulate(only: [], () => {
      tasks.all(
        () => get("twin", "a", 1),
        () => {
          expect send("alpha", "NEXT").starts_with("ASK ")
          get("alpha", "a", 1)
        },
      )
    })

    expect later == "ERR unanswered"
    expect (racing, reported("alpha", "fetched")) is ("piece", "1") | ("ERR unanswered", "")
  })
}

test "damage comes before an open question, and a question that's set aside stops no fetch" {
  with_server(() => {
    _ = settled_pair()
    expect send("alpha", "VISIT") == "OK 3" and send("alpha", "NEXT").contains(" m 0 ")
    for number in [5, 0] {
      scenarios.remove_file(master_path("m", number))
      expect get("alpha", "m", number) == "ERR damaged m {number}"
    }

    expect get("alpha", "m", 1) == "ERR unanswered"
    expect send("alpha", "NEXT") == "ERR damaged m 0"
    expect get("alpha", "m", 1) == "piece" and reported("alpha", "fetched") == "1"
  })
}

test "a fetch that's refused for an open question still clears the mark of a restored master" {
  with_server(() => {
    pieces = archive_of(9_700)
    add_archive("m", pieces, ["alpha", "bravo"])
    for name in ["alpha", "bravo"] { _ = settled_firm(name) }
    expect send("bravo", "VISIT") == "OK 3"
    question = send("bravo", "NEXT")
    expect question.starts_with("ASK {id_of(question)} m 0 ")

    scenarios.remove_file(master_path_of("m", pieces[5]))
    expect send("staff", "GET m 5") == "ERR damaged m 5"
    scenarios.write_file(master_path_of("m", pieces[5]), pieces[5])

    expect send("bravo", "GET m 5") == "ERR unanswered"
    expect send("staff", "REPORT")
      .ends_with("\nCUSTODIAN bravo verified=20 pieces=20 visits=2 wrong=0 release=yes")
    expect send("bravo", "NEXT") == question
  })
}

test "when two connections of one holder fetch at once, both fetches are counted" {
  with_server(() => {
    add_matter("a", 2, 1, ["alpha"])
    sign_in("twin", "alpha")
    number = each(0, 1)
    replies = simulate(only: [], () => {
      tasks.all(() => get("alpha", "a", 0), () => get("twin", "a", number))
    })

    expect replies is ("piece", "piece") and reported("alpha", "fetched") == "2"
  })
}

test "when a fetch races a release, it's the last that the custodian can get" {
  with_server(() => {
    add_matter("a", 1, 1, ["alpha", "bravo"])
    for name in ["alpha", "bravo"] { _ = settled_firm(name) }
    replies = simulate(only: [], () => {
      tasks.all(() => get("alpha", "a", 0), () => send("staff", "RELEASE alpha"))
    })

    expect replies is ("piece" | "ERR denied", "OK") and get("alpha", "a", 0) == "ERR denied"
  })
}

// ## Confidentiality

type SecretStage = absent | opened | uploaded | being_sent | audited | failed | damaged | marked

// Takes a matter called "secret" this far with bravo, and returns the ID of bravo's task, if any.
fn prepare_secret(stage: SecretStage) -> Text? {
  if stage is :absent { return none }
  expect send("staff", "OPEN secret 6144 512 1 30") == "OK 12 0"
  if stage is :opened { return none }
  add_matter("secret", 12, 1, [])
  if stage is :uploaded { return none }

  expect send("staff", "ASSIGN secret bravo") == "OK"
  if stage is not :being_sent { _ = settled_firm("bravo") }
  if stage is :audited { order_audit("secret") }
  expect send("bravo", "VISIT").starts_with("OK ")
  if stage is :failed {
    expect send("bravo", "ANSWER {id_of(send("bravo", "NEXT"))} missing") == "OK wrong"
  }

  if stage is :damaged | :marked { scenarios.remove_file(master_path("secret", 0)) }
  if stage is :marked {
    expect send("bravo", "ANSWER {id_of(send("bravo", "NEXT"))} {hash("a guess")}")
      == "ERR damaged secret 0"
  }

  id_of(send("bravo", "NEXT"))
}

// privacy.stet proves this of the commands. This covers the lines that talk.stet makes of them.
test "a custodian gets the same replies, whatever has become of a matter that isn't its own" {
  with_server(() => {
    id = prepare_secret(each(SecretStage.all)) else "0".repeat(32)
    add_matter("acme", 2, 1, ["alpha"])
    for (name, refusal) in [("alpha", "ERR stale"), ("cedar", "ERR missing")] {
      for number in [0, 1, 12] {
        expect put(name, "secret", number, piece_bytes("secret", 0)) == "ERR denied"
        expect get(name, "secret", number) == "ERR denied"
      }

      expect send(name, "PUT secret 0 4 {hash("abcd")}\nabc") == "ERR denied"
      for line in ["GOT {id}", "ANSWER {id} missing", "ANSWER {id} {hash("a guess")}"] {
        expect send(name, line) == refusal
      }

      for line in [
        "OPEN secret 1 1 1 1",
        "ASSIGN secret {name}",
        "RELEASE bravo",
        "REPORT",
        "AUDIT secret",
        "FINDINGS secret",
      ] {
        expect send(name, line) == "ERR denied"
      }
    }

    expect send("cedar", "VISIT") == "ERR missing"
    var alpha = Firm { name: "alpha" }
    expect alpha.visit() == ["got acme/0", "got acme/1"]
    expect alpha.visit() == ["whole acme/0 right", "whole acme/1 right"]
    expect alpha.visit() == ["spot acme/0 right"]  // A tenth of everyone's pieces would be two.
    expect send("alpha", "VISIT") == "OK 4"
  })
}

// ## Failures
// `simulate` runs each of these many times, with a crash, a power loss or a bad disk at each step.

test "whatever fails, a piece that counts as uploaded can be sent" { check_upload(replay: "") }

test "an upload that was cut off while making its folders is safe once it's retried" {
  check_upload(replay: "task_panic(Disk.sync_yielding, 2)")
}

fn check_upload(replay: Str) {
  with_server(() => {
    expect send("staff", "OPEN acme 512 512 1 30") == "OK 1 0"
    reply = simulate(replay: replay, () => put("staff", "acme", 0, piece_bytes("acme", 0)))

    reconnect_everyone()
    if send("staff", "OPEN acme 512 512 1 30") != "OK 1 1" {
      expect reply != "OK"
      expect put("staff", "acme", 0, piece_bytes("acme", 0)) == "OK"
    }

    expect send("staff", "ASSIGN acme alpha") == "OK"
    restart_after_power_loss()
    var alpha = Firm { name: "alpha" }
    expect alpha.visit() == ["got acme/0"]
  })
}

test "whatever fails, a wrong answer is counted once and leads to a repair" {
  with_server(() => {
    add_matter("acme", 1, 1, ["alpha"])
    var alpha = settled_firm("alpha")
    alpha.shelf.clear()
    expect send("alpha", "VISIT") == "OK 3"
    question = send("alpha", "NEXT")
    reply = simulate(() => send("alpha", "ANSWER {id_of(question)} {hash("a guess")}"))

    reconnect_everyone()
    next = send("alpha", "NEXT")
    if marks_in(send("staff", "REPORT")) == ["acme 0"] {
      // The fault hit the read of the master, so the question was set aside until the next visit.
      expect reply != "OK wrong" and next == "DONE 3"
    } else {
      expect next.starts_with("SEND") or (next == question and reply != "OK wrong")
    }

    expect alpha.visit().last() == "got acme/0"
    expect reported("alpha", "wrong") == "1" and reported("acme", "verified") == "0"
  })
}

test "whatever fails, a custodian hears of damage only once it's marked" {
  with_server(() => {
    add_matter("acme", 1, 1, ["alpha", "bravo"])
    _ = settled_firm("bravo")
    scenarios.remove_file(master_path("acme", 0))
    expect send("bravo", "VISIT") == "OK 3"
    question = send("bravo", "NEXT")
    reply = simulate(() => send("bravo", "ANSWER {id_of(question)} {hash("a guess")}"))

    restart_after_power_loss()
    report = send("staff", "REPORT")
    is_marked = marks_in(report) == ["acme 0"]
    expect is_marked or reply != "ERR damaged acme 0"
    expect field_of(report, "bravo", "verified") == if is_marked { "0" } else { "1" }
    expect field_of(report, "bravo", "wrong") == "0"
  })
}

test "whatever fails, a holder gets a piece only once it's counted, and its old pass isn't" {
  with_server(() => {
    add_matter("acme", 1, 1, ["alpha"])
    _ = settled_firm("alpha")
    reply = simulate(() => get("alpha", "acme", 0))

    restart_after_power_loss()
    has_bytes = reply == "piece" or reply.starts_with("OK")
    expect reported("alpha", "verified") == "0" or not has_bytes
    expect reported("alpha", "fetched") == "1" or not has_bytes
    expect marks_in(send("staff", "REPORT")) == ["acme 0"] or reply != "ERR damaged acme 0"
  })
}

test "whatever fails, a release happens whole or not at all" {
  with_server(() => {
    for matter in ["acme", "zeta"] { add_matter(matter, 1, 1, ["alpha", "bravo"]) }
    _ = settled_firm("bravo")
    reply = simulate(() => send("staff", "RELEASE alpha"))

    reconnect_everyone()
    report = send("staff", "REPORT")  // Just one, since a slow release may still be on its way.
    is_released = field_of(report, "alpha", "release") == "done"
    expect is_released or reply != "OK"
    for matter in ["acme", "zeta"] {
      expect field_of(report, matter, "custodians")
        == if is_released { "bravo" } else { "alpha,bravo" }
    }
  })
}

test "whatever fails, an audit is ordered whole or not at all" {
  with_server(() => {
    add_matter("acme", 2, 1, ["alpha", "bravo"])
    _ = settled_firm("bravo")
    reply = simulate(() => send("staff", "AUDIT acme"))

    restart_after_power_loss()
    is_ordered = send("staff", "FINDINGS acme") != "ERR missing"
    expect is_ordered or reply != "OK"
    expect send("staff", "REPORT").ends_with(" waiting=4 failed=0") == is_ordered
    expect send("staff", "RELEASE alpha") == if is_ordered { "ERR unaudited acme 0" } else { "OK" }
  })
}
