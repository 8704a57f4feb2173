// These tests run the real main on a simulated network, disk and clock.
import server/scenarios { checkpoint, send_sigterm, start, write_bytes }
import ./scenes/firm { Firm, settled_firm }
import ./scenes/helpers {
  add_matter, field_of, firms, get, hash, id_of, marks_in, master_path, order_audit, piece_bytes,
  put, reconnect_everyone, reported, restart_after_power_loss, send, sign_in, sign_in_everyone,
  token_of,
}

with scenarios

// Runs the scenario once the server has started, and staff and each firm have signed in.
pub fn with_server(scenario: fn()) {
  custodians = (firms + ["delta"]).map(name => "{name}:{token_of(name)}").join(",")
  scenarios.run(
    main,
    settings: [
      "--listen",
      "127.0.0.1:8090",
      "STAFF_TOKENS=staff:{token_of("staff")}",
      "CUSTODIAN_TOKENS={custodians}",
    ],
    () => {
      sign_in_everyone()
      scenario()
    },
  )
}

// ## Connections

test "a connection that doesn't begin with a right token is closed, and runs nothing" {
  with_server(() => {
    for index, (first_line, expected) in [
      ("REPORT", "ERR syntax\n"),
      ("STAFF wrong", "ERR token\n"),
      ("STAFF alpha-0123456789abcdef", "ERR token\n"),
      ("CUSTODIAN staff-0123456789abcdef", "ERR token\n"),
    ] {
      reply = write_bytes("stranger-{index}", "{first_line}\nOPEN acme 1 1 1 1\n", 1s)
      expect reply.bytes() == expected and reply.is_closed()
    }

    expect send("staff", "OPEN acme 10 4 2 30") == "OK 3 0"
  })
}

test "a malformed line closes the connection" {
  with_server(() => {
    line = each(
      "",
      "HELLO",
      "OPEN acme 10 4 2",
      "OPEN ../acme 10 4 2 30",
      "OPEN acme 0 4 2 30",
      "OPEN acme 10 16777217 2 30",
      "OPEN acme 65537 1 2 30",
      "OPEN acme 10 4 0 30",
      "OPEN acme 10 4 2 99999999999999999999",
      "PUT acme 0 4 abcd",
      "PUT acme 0 16777217 {hash("")}",
      "GET m",
      "GET m -1",
      "GET m 65536",
      "GET ../m 0",
    )
    reply = write_bytes("staff", "{line}\nOPEN acme 1 1 1 1\n", 1s)
    expect reply.bytes() == "ERR syntax\n" and reply.is_closed()
  })
}

test "an OPEN may reach each limit, and one that goes past a limit opens nothing" {
  with_server(() => {
    expect send("staff", "OPEN {"n".repeat(64)} 1 1 100 36500") == "OK 1 0"
    report = send("staff", "REPORT")

    line = each(
      "OPEN {"n".repeat(65)} 1 1 1 1",
      "OPEN b 1 1 101 1",
      "OPEN b 1 1 1 36501",
      "OPEN b 1 1 1 0",
      "OPEN b 1 1 1 {"0".repeat(2_000)}1",
    )
    sign_in("clerk", "staff")
    reply = write_bytes("clerk", "{line}\n", 1s)
    expect reply.bytes() == "ERR syntax\n" and reply.is_closed()
    expect send("staff", "REPORT") == report
  })
}

test "a connection is closed after five idle minutes, and each command starts them again" {
  with_server(() => {
    for connection in ["silent", "active"] { sign_in(connection, "staff") }
    scenarios.wait(4m)
    expect send("active", "REPORT") == "OK 0"

    early = write_bytes("silent", "", 58s)
    expect early.bytes() == "" and not early.is_closed()
    late = write_bytes("silent", "", 4s)
    expect late.bytes() == "" and late.is_closed()

    scenarios.wait(1m)
    expect send("active", "REPORT") == "OK 0"
  })
}

test "the server won't start with settings that would let the wrong people in" {
  with_server(() => {
    send_sigterm()
    since = checkpoint()
    start([
      each(
        "CUSTODIAN_TOKENS=alpha:{token_of("staff")}",
        "CUSTODIAN_TOKENS=Alpha Ltd:{token_of("alpha")}",
      ),
    ])
    expect since.exit_codes() == [2]
  })
}

test "a shutdown doesn't wait for an idle client" {
  with_server(() => {
    since = checkpoint()
    send_sigterm()
    expect since.exit_codes() == [0]
    expect checkpoint().at - since.at < 1000
  })
}

// ## Confidentiality

type SecretStage = absent | opened | uploaded | being_sent | audited | failed | damaged | marked

// Takes a matter called "secret" this far with bravo, and returns the ID of bravo's task, if any.
fn prepare_secret(stage: SecretStage) -> Text? {
  if stage is :absent { return none }
  expect send("staff", "OPEN secret 6144 512 1 30") == "OK 12 0"
  if stage is :opened { return none }
  add_matter("secret", 12, 1, [])
  if stage is :uploaded { return none }

  expect send("staff", "ASSIGN secret bravo") == "OK"
  if stage is not :being_sent { _ = settled_firm("bravo") }
  if stage is :audited { order_audit("secret") }
  expect send("bravo", "VISIT").starts_with("OK ")
  if stage is :failed {
    expect send("bravo", "ANSWER {id_of(send("bravo", "NEXT"))} missing") == "OK wrong"
  }

  if stage is :damaged | :marked { scenarios.remove_file(master_path("secret", 0)) }
  if stage is :marked {
    expect send("bravo", "ANSWER {id_of(send("bravo", "NEXT"))} {hash("a guess")}")
      == "ERR damaged secret 0"
  }

  id_of(send("bravo", "NEXT"))
}

// privacy.stet proves this of the commands. This covers the lines that talk.stet makes of them.
test "a custodian gets the same replies, whatever has become of a matter that isn't its own" {
  with_server(() => {
    id = prepare_secret(each(SecretStage.all)) else "0".repeat(32)
    add_matter("acme", 2, 1, ["alpha"])
    for (name, refusal) in [("alpha", "ERR stale"), ("cedar", "ERR missing")] {
      for number in [0, 1, 12] {
        expect put(name, "secret", number, piece_bytes("secret", 0)) == "ERR denied"
        expect get(name, "secret", number) == "ERR denied"
      }

      expect send(name, "PUT secret 0 4 {hash("abcd")}\nabc") == "ERR denied"
      for line in ["GOT {id}", "ANSWER {id} missing", "ANSWER {id} {hash("a guess")}"] {
        expect send(name, line) == refusal
      }

      for line in [
        "OPEN secret 1 1 1 1",
        "ASSIGN secret {name}",
        "RELEASE bravo",
        "REPORT",
        "AUDIT secret",
        "FINDINGS secret",
      ] {
        expect send(name, line) == "ERR denied"
      }
    }

    expect send("cedar", "VISIT") == "ERR missing"
    var alpha = Firm { name: "alpha" }
    expect alpha.visit() == ["got acme/0", "got acme/1"]
    expect alpha.visit() == ["whole acme/0 right", "whole acme/1 right"]
    expect alpha.visit() == ["spot acme/0 right"]  // A tenth of everyone's pieces would be two.
    expect send("alpha", "VISIT") == "OK 4"
  })
}

// ## Failures
// `simulate` runs each of these many times, with a crash, a power loss or a bad disk at each step.

test "whatever fails, a piece that counts as uploaded can be sent" { check_upload(replay: "") }

test "an upload that was cut off while making its folders is safe once it's retried" {
  check_upload(replay: "task_panic(Disk.sync_yielding, 2)")
}

fn check_upload(replay: Str) {
  with_server(() => {
    expect send("staff", "OPEN acme 512 512 1 30") == "OK 1 0"
    reply = simulate(replay: replay, () => put("staff", "acme", 0, piece_bytes("acme", 0)))

    reconnect_everyone()
    if send("staff", "OPEN acme 512 512 1 30") != "OK 1 1" {
      expect reply != "OK"
      expect put("staff", "acme", 0, piece_bytes("acme", 0)) == "OK"
    }

    expect send("staff", "ASSIGN acme alpha") == "OK"
    restart_after_power_loss()
    var alpha = Firm { name: "alpha" }
    expect alpha.visit() == ["got acme/0"]
  })
}

test "whatever fails, a wrong answer is counted once and leads to a repair" {
  with_server(() => {
    add_matter("acme", 1, 1, ["alpha"])
    var alpha = settled_firm("alpha")
    alpha.shelf.clear()
    expect send("alpha", "VISIT") == "OK 3"
    question = send("alpha", "NEXT")
    reply = simulate(() => send("alpha", "ANSWER {id_of(question)} {hash("a guess")}"))

    reconnect_everyone()
    next = send("alpha", "NEXT")
    if marks_in(send("staff", "REPORT")) == ["acme 0"] {
      // The fault hit the read of the master, so the question was set aside until the next visit.
      expect reply != "OK wrong" and next == "DONE 3"
    } else {
      expect next.starts_with("SEND") or (next == question and reply != "OK wrong")
    }

    expect alpha.visit().last() == "got acme/0"
    expect reported("alpha", "wrong") == "1" and reported("acme", "verified") == "0"
  })
}

test "whatever fails, a custodian hears of damage only once it's marked" {
  with_server(() => {
    add_matter("acme", 1, 1, ["alpha", "bravo"])
    _ = settled_firm("bravo")
    scenarios.remove_file(master_path("acme", 0))
    expect send("bravo", "VISIT") == "OK 3"
    question = send("bravo", "NEXT")
    reply = simulate(() => send("bravo", "ANSWER {id_of(question)} {hash("a guess")}"))

    restart_after_power_loss()
    report = send("staff", "REPORT")
    is_marked = marks_in(report) == ["acme 0"]
    expect is_marked or reply != "ERR damaged acme 0"
    expect field_of(report, "bravo", "verified") == if is_marked { "0" } else { "1" }
    expect field_of(report, "bravo", "wrong") == "0"
  })
}

test "whatever fails, a holder gets a piece only once it's counted, and its old pass isn't" {
  with_server(() => {
    add_matter("acme", 1, 1, ["alpha"])
    _ = settled_firm("alpha")
    reply = simulate(() => get("alpha", "acme", 0))

    restart_after_power_loss()
    has_bytes = reply == "piece" or reply.starts_with("OK")
    expect reported("alpha", "verified") == "0" or not has_bytes
    expect reported("alpha", "fetched") == "1" or not has_bytes
    expect marks_in(send("staff", "REPORT")) == ["acme 0"] or reply != "ERR damaged acme 0"
  })
}

test "whatever fails, a release happens whole or not at all" {
  with_server(() => {
    for matter in ["acme", "zeta"] { add_matter(matter, 1, 1, ["alpha", "bravo"]) }
    _ = settled_firm("bravo")
    reply = simulate(() => send("staff", "RELEASE alpha"))

    reconnect_everyone()
    report = send("staff", "REPORT")  // Just one, since a slow release may still be on its way.
    is_released = field_of(report, "alpha", "release") == "done"
    expect is_released or reply != "OK"
    for matter in ["acme", "zeta"] {
      expect field_of(report, matter, "custodians")
        == if is_released { "bravo" } else { "alpha,bravo" }
    }
  })
}

test "whatever fails, an audit is ordered whole or not at all" {
  with_server(() => {
    add_matter("acme", 2, 1, ["alpha", "bravo"])
    _ = settled_firm("bravo")
    reply = simulate(() => send("staff", "AUDIT acme"))

    restart_after_power_loss()
    is_ordered = send("staff", "FINDINGS acme") != "ERR missing"
    expect is_ordered or reply != "OK"
    expect send("staff", "REPORT").ends_with(" waiting=4 failed=0") == is_ordered
    expect send("staff", "RELEASE alpha") == if is_ordered { "ERR unaudited acme 0" } else { "OK" }
  })
}
