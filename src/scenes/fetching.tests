// GET, from staff and from holders.
import tasks
import server/scenarios
import ../main { with_server }
import ./firm { settled_firm, settled_pair, whole_passes }
import ./helpers {
  add_archive, add_matter, archive_of, findings, get, id_of, marks_in, master_path, master_path_of,
  order_audit, piece_bytes, piece_reply, put, reported, restart_after_power_loss, send, sign_in,
}

with scenarios

test "staff fetch any piece that has been uploaded, and that changes nothing" {
  with_server(() => {
    _ = settled_pair()
    expect send("staff", "OPEN half 1024 512 1 30") == "OK 2 0"
    expect put("staff", "half", 0, piece_bytes("half", 0)) == "OK"
    report = send("staff", "REPORT")

    for (matter, number) in [("m", 0), ("m", 19), ("half", 0)] {
      expect get("staff", matter, number) == "piece"
    }

    for (matter, number) in [("m", 20), ("m", 65_535), ("nope", 0), ("half", 1)] {
      expect get("staff", matter, number) == "ERR missing"
    }

    expect send("staff", "REPORT") == report
  })
}

test "a fetch marks a damaged master, and takes the mark away once it's whole" {
  with_server(() => {
    _ = settled_pair()
    var bytes = piece_bytes("m", 5)
    if each(false, true) { bytes[511] ^= 1 } else { bytes.push(0) }
    scenarios.write_file(master_path("m", 5), bytes)
    fetcher = each("staff", "alpha")
    expect get(fetcher, "m", 5) == "ERR damaged m 5" and reported("alpha", "verified") == "20"

    restart_after_power_loss()
    expect send("staff", "REPORT").ends_with("\nDAMAGED m 5")
    expect send("staff", "RELEASE alpha") == "ERR damaged m 5"

    scenarios.write_file(master_path("m", 5), piece_bytes("m", 5))
    expect get(fetcher, "m", 5) == "piece" and marks_in(send("staff", "REPORT")) == []
    expect send("staff", "RELEASE alpha") == "OK"
  })
}

test "a mark that a fetch sets partway through an upload stands until the piece is mended" {
  with_server(() => {
    expect send("staff", "OPEN half 1024 512 1 30") == "OK 2 0"
    expect put("staff", "half", 0, piece_bytes("half", 0)) == "OK"
    scenarios.remove_file(master_path("half", 0))
    expect get("staff", "half", 0) == "ERR damaged half 0"

    expect put("staff", "half", 1, piece_bytes("half", 1)) == "OK"
    expect send("staff", "ASSIGN half alpha") == "OK"
    expect marks_in(send("staff", "REPORT")) == ["half 0"]
    expect put("staff", "half", 0, piece_bytes("half", 0)) == "OK"
    expect marks_in(send("staff", "REPORT")) == []
  })
}

test "equal pieces share one master, but each has its own mark" {
  with_server(() => {
    piece = archive_of(500)[0]
    add_archive("t", [piece, piece], [])
    scenarios.remove_file(master_path_of("t", piece))
    for number in 0..2 {
      expect send("staff", "GET t {number}") == "ERR damaged t {number}"
    }

    expect put("staff", "t", 0, piece) == "OK" and marks_in(send("staff", "REPORT")) == ["t 1"]
    expect send("staff", "GET t 1") == piece_reply(piece)
    expect marks_in(send("staff", "REPORT")) == []
  })
}

test "a fetch whose read times out neither sets a mark nor takes one away" {
  with_server(() => {
    add_matter("a", 1, 1, [])
    Fs.read.answer_next(:timed_out)
    expect get("staff", "a", 0) == "ERR down" and marks_in(send("staff", "REPORT")) == []

    Fs.read.answer_next(:failed(:other))
    expect get("staff", "a", 0) == "ERR damaged a 0"
    Fs.read.answer_next(:timed_out)
    expect get("staff", "a", 0) == "ERR damaged a 0"
    expect marks_in(send("staff", "REPORT")) == ["a 0"]
  })
}

test "when a PUT races the fetch that finds its master damaged, no mark is left" {
  with_server(() => {
    add_matter("a", 1, 1, ["alpha"])
    scenarios.remove_file(master_path("a", 0))
    replies = simulate(only: [], () => {
      tasks.all(() => get("staff", "a", 0), () => put("alpha", "a", 0, piece_bytes("a", 0)))
    })

    expect replies is ("ERR damaged a 0" | "piece", "OK")
    expect marks_in(send("staff", "REPORT")) == []
  })
}

test "a custodian fetches only the pieces of matters that it still holds" {
  with_server(() => {
    _ = settled_pair()
    add_matter("other", 1, 1, ["cedar"])
    for (matter, number) in [("m", 0), ("m", 20), ("nope", 0)] {
      expect get("cedar", matter, number) == "ERR denied"
    }

    expect get("alpha", "m", 0) == "piece" and get("alpha", "m", 20) == "ERR missing"
    expect send("staff", "RELEASE alpha") == "OK" and get("alpha", "m", 0) == "ERR denied"
  })
}

test "a holder replaces a lost piece, which counts again once it passes a question on all of it" {
  with_server(() => {
    var (_, bravo) = settled_pair()
    expect get("bravo", "m", 7) == "piece" and reported("bravo", "verified") == "19"
    expect send("staff", "RELEASE alpha") == "ERR short m 7"

    expect bravo.visit() == ["whole m/7 right", "spot m/0 right", "spot m/1 right"]
    for _ in 0..9 {
      expect bravo.visit().all(event => event.starts_with("spot "))
    }

    expect send("staff", "REPORT").contains(" bravo verified=20 pieces=20 visits=12 wrong=0 ")
  })
}

test "the report counts the fetches that a custodian was given, for good" {
  with_server(() => {
    _ = settled_pair()
    for _ in 0..2 { expect get("bravo", "m", 7) == "piece" }
    expect get("bravo", "m", 20) == "ERR missing" and get("staff", "m", 7) == "piece"

    if each(false, true) { restart_after_power_loss() }
    expect send("staff", "REPORT").lines()[2..] == [
      "CUSTODIAN alpha verified=20 pieces=20 visits=2 wrong=0 release=no short=m/7",
      "CUSTODIAN bravo verified=19 pieces=20 visits=2 wrong=0 fetched=2 release=yes",
    ]
  })
}

test "a firm that fetches its way through an audit has failed every copy" {
  with_server(() => {
    var (_, bravo) = settled_pair()
    order_audit("m")
    for number in 0..20 { expect get("bravo", "m", number) == "piece" }
    expect findings("m")[1] == "HOLDER bravo cleared=0 waiting=20 failed=20"

    expect bravo.visit() == whole_passes("m", 20)
    report = send("staff", "REPORT")
    expect report.contains(" bravo verified=20 pieces=20 visits=3 wrong=0 fetched=20 ")
    expect report.ends_with(" waiting=20 failed=20")
    holders: List<Text> = [
      "HOLDER alpha cleared=0 waiting=20 failed=0",
      "HOLDER bravo cleared=20 waiting=0 failed=20",
    ]
    expect findings("m") == holders + List.filled_by(20, number => "FAILED bravo {number}")
  })
}

test "a fetch fails no copy that's unsent or cleared, and its count outlasts a release" {
  with_server(() => {
    var (alpha, bravo) = settled_pair()
    expect send("staff", "ASSIGN m cedar") == "OK"
    order_audit("m")
    expect get("cedar", "m", 3) == "piece"
    _ = alpha.visit()
    _ = bravo.visit()
    expect get("bravo", "m", 8) == "piece"

    expect findings("m") == [
      "HOLDER alpha cleared=20 waiting=0 failed=0",
      "HOLDER bravo cleared=20 waiting=0 failed=0",
      "HOLDER cedar cleared=0 waiting=20 failed=0",
    ]
    expect send("staff", "RELEASE bravo") == "OK"
    expect send("staff", "REPORT").lines()[3..5] == [
      "CUSTODIAN bravo verified=0 pieces=0 visits=3 wrong=0 fetched=1 release=done",
      "CUSTODIAN cedar verified=0 pieces=20 visits=0 wrong=0 fetched=1 release=yes",
    ]
  })
}

test "a fetch doesn't fail a waiting copy that's owed a repair, and the repair is still sent" {
  with_server(() => {
    pieces = archive_of(500)
    add_archive("a", pieces, ["bravo"])
    var bravo = settled_firm("bravo")
    expect send("bravo", "VISIT") == "OK 3"
    expect send("bravo", "ANSWER {id_of(send("bravo", "NEXT"))} missing") == "OK wrong"
    order_audit("a")

    expect send("bravo", "GET a 0") == piece_reply(pieces[0])
    expect findings("a") == ["HOLDER bravo cleared=0 waiting=1 failed=0"]
    expect bravo.visit() == ["got a/0"]
    expect bravo.visit()[..] is [answer] and answer.ends_with(" a/0 right")
    expect findings("a") == ["HOLDER bravo cleared=1 waiting=0 failed=0"]
    expect send("staff", "REPORT").contains(" verified=1 pieces=1 visits=4 wrong=1 fetched=1 ")
  })
}

test "a fetch leaves the open task standing, and its question comes in the next visit" {
  with_server(() => {
    var (alpha, _) = settled_pair()
    add_matter("other", 1, 1, ["alpha"])
    expect send("alpha", "VISIT") == "OK 3"
    for number in 0..3 {
      expect alpha.do_task(send("alpha", "NEXT")) == "spot m/{number} right"
    }

    delivery = send("alpha", "NEXT")

    for (matter, number) in [("m", 3), ("m", 0), ("other", 0)] {
      expect get("alpha", matter, number) == "piece"
    }

    expect send("alpha", "NEXT") == delivery and alpha.visit() == ["got other/0"]
    expect reported("alpha", "verified") == "18"
    expect alpha.visit()[..3] == ["whole other/0 right", "whole m/3 right", "whole m/0 right"]
  })
}

test "a holder can't fetch the answer to its open question, even on another connection" {
  with_server(() => {
    var (alpha, _) = settled_pair()
    kind = each("spot", "whole")
    if kind == "whole" { order_audit("m") }
    alpha.shelf.clear()
    expect send("alpha", "VISIT") == "OK 3"
    question = send("alpha", "NEXT")

    sign_in("twin", "alpha")
    for connection in ["alpha", "twin"] { expect get(connection, "m", 0) == "ERR unanswered" }
    for other in ["staff", "bravo"] { expect get(other, "m", 0) == "piece" }
    expect get("alpha", "m", 1) == "ERR unanswered" and reported("alpha", "fetched") == ""

    expect send("alpha", "NEXT") == question and alpha.do_task(question) == "{kind} m/0 wrong"
    expect get("alpha", "m", 0) == "piece" and alpha.visit().has("got m/0")
  })
}

test "fetching a piece before every task neither puts off its questions nor stops a visit" {
  with_server(() => {
    add_matter("a", 1, 1, ["alpha"])
    var alpha = settled_firm("alpha")
    for visit in 3..=8 {
      expect send("alpha", "VISIT") == "OK {visit}" and get("alpha", "a", 0) == "piece"
      if visit > 3 {
        expect alpha.do_task(send("alpha", "NEXT")) == "whole a/0 right"
      }

      expect get("alpha", "a", 0) == "piece" and send("alpha", "NEXT") == "DONE {visit}"
    }
  })
}

test "a piece that's fetched in its tenth visit without a question gets one in that visit" {
  with_server(() => {
    add_matter("a", 10, 1, ["alpha"])
    var alpha = settled_firm("alpha")
    for number in 0..9 { expect alpha.visit() == ["spot a/{number} right"] }
    expect send("alpha", "VISIT") == "OK 12" and get("alpha", "a", 9) == "piece"
    expect reported("alpha", "verified") == "9"
    expect alpha.visit() == ["whole a/9 right", "spot a/0 right"]
  })
}

test "a fetch's ERR damaged isn't a visit's request, and sets no task aside" {
  with_server(() => {
    var (_, bravo) = settled_pair()
    number = each(5, 0)
    damaged = "ERR damaged m {number}"
    scenarios.remove_file(master_path("m", number))
    expect send("bravo", "VISIT") == "OK 3"
    if number == 0 { expect send("bravo", "NEXT").contains(" m 0 ") }

    for _ in 0..2 { expect get("bravo", "m", number) == damaged }
    expect reported("bravo", "verified") == "20" and send("bravo", "NEXT") == damaged
    expect get("bravo", "m", number) == damaged
    expect put("bravo", "m", number, bravo.shelf["m/{number}"]) == "OK"

    // The request stands for the rest of the visit.
    expect get("bravo", "m", number) == "piece"
    expect not bravo.visit().any(event => event.contains(" m/{number} "))
    expect bravo.visit().has("whole m/{number} right")
  })
}

test "when a fetch races a NEXT, a question that was set first keeps the piece back" {
  with_server(() => {
    add_matter("a", 1, 1, ["alpha"])
    _ = settled_firm("alpha")
    sign_in("twin", "alpha")
    expect send("alpha", "VISIT") == "OK 3"
    (fetched, task) = simulate(only: [], () => {
      tasks.all(() => get("twin", "a", 0), () => send("alpha", "NEXT"))
    })

    expect (fetched, task.cut(' ').0) is ("piece", "DONE") | ("ERR unanswered", "ASK")
  })
}

test "when a fetch of another piece races a NEXT, it's counted or else refused" {
  with_server(() => {
    add_matter("a", 2, 1, ["alpha"])
    _ = settled_firm("alpha")
    sign_in("twin", "alpha")
    expect send("alpha", "VISIT") == "OK 3"
    (racing, later) = simulate(only: [], () => {
      tasks.all(
        () => get("twin", "a", 1),
        () => {
          expect send("alpha", "NEXT").starts_with("ASK ")
          get("alpha", "a", 1)
        },
      )
    })

    expect later == "ERR unanswered"
    expect (racing, reported("alpha", "fetched")) is ("piece", "1") | ("ERR unanswered", "")
  })
}

test "damage comes before an open question, and a question that's set aside stops no fetch" {
  with_server(() => {
    _ = settled_pair()
    expect send("alpha", "VISIT") == "OK 3" and send("alpha", "NEXT").contains(" m 0 ")
    for number in [5, 0] {
      scenarios.remove_file(master_path("m", number))
      expect get("alpha", "m", number) == "ERR damaged m {number}"
    }

    expect get("alpha", "m", 1) == "ERR unanswered"
    expect send("alpha", "NEXT") == "ERR damaged m 0"
    expect get("alpha", "m", 1) == "piece" and reported("alpha", "fetched") == "1"
  })
}

test "a fetch that's refused for an open question still clears the mark of a restored master" {
  with_server(() => {
    pieces = archive_of(9_700)
    add_archive("m", pieces, ["alpha", "bravo"])
    for name in ["alpha", "bravo"] { _ = settled_firm(name) }
    expect send("bravo", "VISIT") == "OK 3"
    question = send("bravo", "NEXT")
    expect question.starts_with("ASK {id_of(question)} m 0 ")

    scenarios.remove_file(master_path_of("m", pieces[5]))
    expect send("staff", "GET m 5") == "ERR damaged m 5"
    scenarios.write_file(master_path_of("m", pieces[5]), pieces[5])

    expect send("bravo", "GET m 5") == "ERR unanswered"
    expect send("staff", "REPORT")
      .ends_with("\nCUSTODIAN bravo verified=20 pieces=20 visits=2 wrong=0 release=yes")
    expect send("bravo", "NEXT") == question
  })
}

test "when two connections of one holder fetch at once, both fetches are counted" {
  with_server(() => {
    add_matter("a", 2, 1, ["alpha"])
    sign_in("twin", "alpha")
    number = each(0, 1)
    replies = simulate(only: [], () => {
      tasks.all(() => get("alpha", "a", 0), () => get("twin", "a", number))
    })

    expect replies is ("piece", "piece") and reported("alpha", "fetched") == "2"
  })
}

test "when a fetch races a release, it's the last that the custodian can get" {
  with_server(() => {
    add_matter("a", 1, 1, ["alpha", "bravo"])
    for name in ["alpha", "bravo"] { _ = settled_firm(name) }
    replies = simulate(only: [], () => {
      tasks.all(() => get("alpha", "a", 0), () => send("staff", "RELEASE alpha"))
    })

    expect replies is ("piece" | "ERR denied", "OK") and get("alpha", "a", 0) == "ERR denied"
  })
}
