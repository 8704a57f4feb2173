// `simulate` runs each of these many times, with a crash, a power loss or a bad disk at each step.
import server/scenarios
import ../main { with_server }
import ./firm { Firm, settled_firm }
import ./helpers {
  add_matter, field_of, get, hash, id_of, marks_in, master_path, piece_bytes, put,
  reconnect_everyone, reported, restart_after_power_loss, send,
}

with scenarios

test "whatever fails, a piece that counts as uploaded can be sent" { check_upload(replay: "") }

test "an upload that was cut off while making its folders is safe once it's retried" {
  check_upload(replay: "task_panic(Disk.sync_yielding, 2)")
}

fn check_upload(replay: Str) {
  with_server(() => {
    expect send("staff", "OPEN acme 512 512 1 30") == "OK 1 0"
    reply = simulate(replay: replay, () => put("staff", "acme", 0, piece_bytes("acme", 0)))

    reconnect_everyone()
    if send("staff", "OPEN acme 512 512 1 30") != "OK 1 1" {
      expect reply != "OK"
      expect put("staff", "acme", 0, piece_bytes("acme", 0)) == "OK"
    }

    expect send("staff", "ASSIGN acme alpha") == "OK"
    restart_after_power_loss()
    var alpha = Firm { name: "alpha" }
    expect alpha.visit() == ["got acme/0"]
  })
}

test "whatever fails, a wrong answer is counted once and leads to a repair" {
  with_server(() => {
    add_matter("acme", 1, 1, ["alpha"])
    var alpha = settled_firm("alpha")
    alpha.shelf.clear()
    expect send("alpha", "VISIT") == "OK 3"
    question = send("alpha", "NEXT")
    reply = simulate(() => send("alpha", "ANSWER {id_of(question)} {hash("a guess")}"))

    reconnect_everyone()
    next = send("alpha", "NEXT")
    if marks_in(send("staff", "REPORT")) == ["acme 0"] {
      // The fault hit the read of the master, so the question was set aside until the next visit.
      expect reply != "OK wrong" and next == "DONE 3"
    } else {
      expect next.starts_with("SEND") or (next == question and reply != "OK wrong")
    }

    expect alpha.visit().last() == "got acme/0"
    expect reported("alpha", "wrong") == "1" and reported("acme", "verified") == "0"
  })
}

test "whatever fails, a custodian hears of damage only once it's marked" {
  with_server(() => {
    add_matter("acme", 1, 1, ["alpha", "bravo"])
    _ = settled_firm("bravo")
    scenarios.remove_file(master_path("acme", 0))
    expect send("bravo", "VISIT") == "OK 3"
    question = send("bravo", "NEXT")
    reply = simulate(() => send("bravo", "ANSWER {id_of(question)} {hash("a guess")}"))

    restart_after_power_loss()
    report = send("staff", "REPORT")
    is_marked = marks_in(report) == ["acme 0"]
    expect is_marked or reply != "ERR damaged acme 0"
    expect field_of(report, "bravo", "verified") == if is_marked { "0" } else { "1" }
    expect field_of(report, "bravo", "wrong") == "0"
  })
}

test "whatever fails, a holder gets a piece only once it's counted, and its old pass isn't" {
  with_server(() => {
    add_matter("acme", 1, 1, ["alpha"])
    _ = settled_firm("alpha")
    reply = simulate(() => get("alpha", "acme", 0))

    restart_after_power_loss()
    has_bytes = reply == "piece" or reply.starts_with("OK")
    expect reported("alpha", "verified") == "0" or not has_bytes
    expect reported("alpha", "fetched") == "1" or not has_bytes
    expect marks_in(send("staff", "REPORT")) == ["acme 0"] or reply != "ERR damaged acme 0"
  })
}

test "whatever fails, a release happens whole or not at all" {
  with_server(() => {
    for matter in ["acme", "zeta"] { add_matter(matter, 1, 1, ["alpha", "bravo"]) }
    _ = settled_firm("bravo")
    reply = simulate(() => send("staff", "RELEASE alpha"))

    reconnect_everyone()
    report = send("staff", "REPORT")  // Just one, since a slow release may still be on its way.
    is_released = field_of(report, "alpha", "release") == "done"
    expect is_released or reply != "OK"
    for matter in ["acme", "zeta"] {
      expect field_of(report, matter, "custodians")
        == if is_released { "bravo" } else { "alpha,bravo" }
    }
  })
}

test "whatever fails, an audit is ordered whole or not at all" {
  with_server(() => {
    add_matter("acme", 2, 1, ["alpha", "bravo"])
    _ = settled_firm("bravo")
    reply = simulate(() => send("staff", "AUDIT acme"))

    restart_after_power_loss()
    is_ordered = send("staff", "FINDINGS acme") != "ERR missing"
    expect is_ordered or reply != "OK"
    expect send("staff", "REPORT").ends_with(" waiting=4 failed=0") == is_ordered
    expect send("staff", "RELEASE alpha") == if is_ordered { "ERR unaudited acme 0" } else { "OK" }
  })
}
