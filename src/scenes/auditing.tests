// Ordering an audit, its questions and findings, and the releases that wait for it.
import tasks
import time
import server/scenarios { day, move_clock }
import ../main { with_server }
import ./firm { Firm, leave_one_good_copy, settled_firm, settled_pair, whole_passes }
import ./helpers {
  add_matter, findings, firms, master_path, order_audit, piece_bytes, put, reported,
  restart_after_kill, restart_after_power_loss, send,
}

with scenarios

test "only staff order an audit or see its findings, and only a matter with a holder has one" {
  with_server(() => {
    add_matter("m", 1, 1, ["alpha"])
    add_matter("whole", 1, 1, [])
    expect send("staff", "OPEN part 10 4 1 30") == "OK 3 0"

    expect send("staff", "AUDIT nope") == "ERR missing"
    for matter in ["whole", "part"] { expect send("staff", "AUDIT {matter}") == "ERR unheld" }
    for matter in ["m", "nope"] {
      expect send("alpha", "AUDIT {matter}") == "ERR denied"
      expect send("alpha", "FINDINGS {matter}") == "ERR denied"
      expect send("staff", "FINDINGS {matter}") == "ERR missing"
    }

    expect not send("staff", "REPORT").contains("AUDIT")
  })
}

test "the report lists audits by name, with the day of each order, before the marks" {
  with_server(() => {
    _ = leave_one_good_copy()
    add_matter("z", 3, 1, ["cedar"])
    first_day = time.date(Clock.now())
    order_audit("z")
    move_clock(day * 40)
    order_audit("a")

    restart_after_power_loss()
    expect send("staff", "REPORT").lines()[6..] == [
      "AUDIT a ordered={first_day.plus_days(40) else panic("too late")} waiting=2 failed=0",
      "AUDIT z ordered={first_day} waiting=3 failed=0",
      "DAMAGED a 0",
    ]
  })
}

test "a copy that's owed waits until it passes, and is counted once however often it fails" {
  with_server(() => {
    add_matter("a", 1, 1, ["bravo", "alpha"])
    order_audit("a")
    var bravo = Firm { name: "bravo" }
    expect bravo.visit() == ["got a/0"]
    for _ in 0..2 {
      bravo.shelf.clear()
      expect bravo.visit() == ["whole a/0 wrong", "got a/0"]
      expect findings("a")[1] == "HOLDER bravo cleared=0 waiting=1 failed=1"
    }

    expect bravo.visit() == ["whole a/0 right"]
    expect findings("a") == [
      "HOLDER alpha cleared=0 waiting=1 failed=0",
      "HOLDER bravo cleared=1 waiting=0 failed=1",
      "FAILED bravo 0",
    ]
  })
}

test "what happens to a cleared copy doesn't change the findings" {
  with_server(() => {
    add_matter("a", 1, 1, ["alpha"])
    order_audit("a")
    var alpha = settled_firm("alpha")
    alpha.shelf.clear()
    expect alpha.visit() == ["spot a/0 wrong", "got a/0"]
    expect findings("a") == ["HOLDER alpha cleared=1 waiting=0 failed=0"]
  })
}

test "a question that was open at the order clears nothing, but a wrong answer to it is a failure" {
  with_server(() => {
    add_matter("a", 1, 1, ["alpha"])
    var alpha = Firm { name: "alpha" }
    _ = alpha.visit()
    if each(false, true) { order_audit("a") }
    expect send("alpha", "VISIT") == "OK 2"
    question = send("alpha", "NEXT")

    order_audit("a")
    (verdict, failed) = each(("right", 0), ("wrong", 1))
    if verdict == "wrong" { alpha.flip_bit("a/0", 0) }
    expect send("alpha", "NEXT") == question and alpha.do_task(question) == "whole a/0 {verdict}"
    expect findings("a")[0] == "HOLDER alpha cleared=0 waiting=1 failed={failed}"
  })
}

test "a spot check clears a copy only if it covers the whole piece" {
  with_server(() => {
    (size, counts) = each((32, "cleared=1 waiting=0"), (33, "cleared=0 waiting=1"))
    expect send("staff", "OPEN a {size} 512 1 30") == "OK 1 0"
    expect put("staff", "a", 0, "x".repeat(size)) == "OK"
    expect send("staff", "ASSIGN a alpha") == "OK"
    var alpha = settled_firm("alpha")
    expect send("alpha", "VISIT") == "OK 3"

    order_audit("a")
    expect alpha.visit() == ["spot a/0 right"]
    expect findings("a") == ["HOLDER alpha {counts} failed=0"]
  })
}

test "an audit's questions wait for a new visit, and leave it its share of spot checks" {
  with_server(() => {
    add_matter("other", 10, 1, ["alpha"])
    var (alpha, _) = settled_pair()
    expect send("alpha", "VISIT") == "OK 3"
    order_audit("m")
    if each(false, true) { restart_after_power_loss() }

    expect alpha.visit() == List.filled_by(3, number => "spot m/{number} right")
    expect findings("m")[0] == "HOLDER alpha cleared=0 waiting=20 failed=0"
    expect alpha.visit()
      == whole_passes("m", 20) + List.filled_by(3, number => "spot other/{number} right")
  })
}

test "another order stops a visit's audit questions on that matter, and on no other" {
  with_server(() => {
    for matter in ["a", "z"] { add_matter(matter, 3, 1, ["alpha"]) }
    var alpha = settled_firm("alpha")
    for matter in ["a", "z"] { order_audit(matter) }
    expect send("alpha", "VISIT") == "OK 3"
    question = send("alpha", "NEXT")

    order_audit("a")
    expect alpha.do_task(question) == "whole a/0 right"
    expect alpha.visit() == whole_passes("z", 3) + ["spot a/1 right"]
    expect findings("a") == ["HOLDER alpha cleared=0 waiting=3 failed=0"]
    expect alpha.visit() == whole_passes("a", 3) + ["spot z/0 right"]
  })
}

test "an audit's questions come after those on new pieces, and before any sending" {
  with_server(() => {
    add_matter("m", 2, 1, ["alpha"])
    var alpha = settled_firm("alpha")
    add_matter("z", 1, 1, ["alpha"])
    _ = alpha.visit()
    add_matter("a", 1, 1, ["alpha"])
    alpha.flip_bit("m/1", each(0, 511))

    order_audit("m")
    expect alpha.visit() == [
      "whole z/0 right",
      "whole m/0 right",
      "whole m/1 wrong",
      "whole m/0 right",
      "got m/1",
      "got a/0",
    ]
  })
}

test "when an order races an answer, that answer clears nothing" {
  with_server(() => {
    add_matter("a", 1, 1, ["alpha"])
    var alpha = settled_firm("alpha")
    order_audit("a")
    expect send("alpha", "VISIT") == "OK 3"
    question = send("alpha", "NEXT")

    replies = simulate(only: [], () => {
      tasks.all(() => alpha.do_task(question), () => send("staff", "AUDIT a"))
    })

    expect replies == ("whole a/0 right", "OK")
    expect findings("a") == ["HOLDER alpha cleared=0 waiting=1 failed=0"]
  })
}

test "an audit finds a flipped bit, and holds up releases until its repair has passed" {
  with_server(() => {
    var (_, bravo) = settled_pair()
    bravo.flip_bit("m/7", 300)
    order_audit("m")
    today = time.date(Clock.now())
    for _ in 0..2 {
      expect send("staff", "RELEASE alpha") == "ERR unaudited m 0"
      expect send("staff", "REPORT").lines() == [
        "OK 4",
        "MATTER m verified=2 required=1 short=0 pieces=20 uploaded=20 custodians=alpha,bravo",
        "CUSTODIAN alpha verified=20 pieces=20 visits=2 wrong=0 release=no unaudited=m/0",
        "CUSTODIAN bravo verified=20 pieces=20 visits=2 wrong=0 release=no unaudited=m/0",
        "AUDIT m ordered={today} waiting=40 failed=0",
      ]
      restart_after_kill()
    }

    events = bravo.visit()
    expect events.filter(event => not whole_passes("m", 20).has(event))
      == ["whole m/7 wrong", "got m/7"]
    expect send("staff", "RELEASE alpha") == "ERR short m 7"
    expect send("staff", "RELEASE bravo") == "ERR unaudited m 0"
    expect findings("m") == [
      "HOLDER alpha cleared=0 waiting=20 failed=0",
      "HOLDER bravo cleared=19 waiting=1 failed=1",
      "FAILED bravo 7",
    ]

    _ = bravo.visit()
    expect send("staff", "RELEASE alpha") == "OK"
    expect findings("m") == [
      "HOLDER alpha cleared=0 waiting=0 failed=0",
      "HOLDER bravo cleared=20 waiting=0 failed=1",
      "FAILED bravo 7",
    ]
    expect send("staff", "REPORT").ends_with(" waiting=0 failed=1")
    expect bravo.visit() == ["spot m/2 right", "spot m/3 right"]
  })
}

test "a release can't rest on a pass whose question was set before the order" {
  with_server(() => {
    add_matter("a", 1, 1, ["alpha", "bravo"])
    _ = settled_firm("alpha")
    var bravo = Firm { name: "bravo" }
    _ = bravo.visit()
    expect send("bravo", "VISIT") == "OK 2"
    question = send("bravo", "NEXT")

    order_audit("a")
    expect send("bravo", "NEXT") == question and bravo.do_task(question) == "whole a/0 right"
    expect send("bravo", "NEXT") == "DONE 2" and reported("bravo", "verified") == "1"
    expect send("staff", "RELEASE alpha") == "ERR unaudited a 0"
    expect bravo.visit() == ["whole a/0 right"] and send("staff", "RELEASE alpha") == "OK"
  })
}

test "a copy whose master is damaged goes on waiting" {
  with_server(() => {
    var (_, bravo) = settled_pair()
    scenarios.remove_file(master_path("m", 5))
    order_audit("m")
    var expected = whole_passes("m", 20)
    expected[5] = "unjudged m/5"
    expect bravo.visit() == expected
    expect findings("m")[1] == "HOLDER bravo cleared=19 waiting=1 failed=0"
    expect send("staff", "REPORT").ends_with(" waiting=21 failed=0\nDAMAGED m 5")

    expect send("staff", "RELEASE alpha") == "ERR damaged m 5"
    expect put("staff", "m", 5, piece_bytes("m", 5)) == "OK"
    expect send("staff", "RELEASE alpha") == "ERR short m 5"
    expect bravo.visit().has("whole m/5 right") and send("staff", "RELEASE alpha") == "OK"
  })
}

test "a later holder isn't covered until another order starts everything again" {
  with_server(() => {
    var (_, bravo) = settled_pair()
    order_audit("m")
    expect send("staff", "ASSIGN m cedar") == "OK"
    _ = settled_firm("cedar")
    untouched = firms.map(name => "HOLDER {name} cleared=0 waiting=20 failed=0")
    expect findings("m") == untouched[..2] and reported("alpha", "release") == "yes"

    for piece in ["m/9", "m/10"] { bravo.shelf.swap_remove(piece) }
    _ = bravo.visit()
    expect findings("m")[2..] == ["FAILED bravo 9", "FAILED bravo 10"]
    expect send("staff", "REPORT").ends_with(" waiting=22 failed=2")

    order_audit("m")
    expect send("staff", "REPORT").ends_with(" waiting=60 failed=0") and findings("m") == untouched
    expect send("staff", "RELEASE alpha") == "ERR unaudited m 0"
  })
}

test "a release needs as many cleared copies as the matter requires, and a short piece comes first" {
  with_server(() => {
    add_matter("two", 1, 2, firms)
    _ = settled_firm("alpha")
    var bravo = settled_firm("bravo"), cedar = settled_firm("cedar")
    order_audit("two")
    _ = bravo.visit()
    expect send("staff", "RELEASE alpha") == "ERR unaudited two 0"

    add_matter("z", 1, 1, ["bravo"])
    expect send("staff", "RELEASE bravo") == "ERR short z 0"
    _ = cedar.visit()
    expect send("staff", "RELEASE alpha") == "OK"
  })
}

test "a released firm keeps its findings until the next order, but has nothing waiting" {
  with_server(() => {
    var (alpha, bravo) = settled_pair()
    order_audit("m")
    alpha.flip_bit("m/19", 0)
    _ = alpha.visit() + bravo.visit()
    expect send("staff", "RELEASE alpha") == "OK"
    expect findings("m") == [
      "HOLDER alpha cleared=19 waiting=0 failed=1",
      "HOLDER bravo cleared=20 waiting=0 failed=0",
      "FAILED alpha 19",
    ]
    expect send("staff", "REPORT").ends_with(" waiting=0 failed=1")

    order_audit("m")
    expect findings("m") == ["HOLDER bravo cleared=0 waiting=20 failed=0"]
  })
}
