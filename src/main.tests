// A scene runs the real main on a simulated network, disk and clock. Those here are about starting,
// stopping and connections, and the rest are in scenes/.
import server/scenarios { checkpoint, send_sigterm, start, write_bytes }
import ./scenes/helpers { firms, hash, send, sign_in, sign_in_everyone, token_of }

with scenarios

// Runs the scenario once the server has started, and staff and each firm have signed in.
pub fn with_server(scenario: fn()) {
  custodians = (firms + ["delta"]).map(name => "{name}:{token_of(name)}").join(",")
  scenarios.run(
    main,
    settings: [
      "--listen",
      "127.0.0.1:8090",
      "STAFF_TOKENS=staff:{token_of("staff")}",
      "CUSTODIAN_TOKENS={custodians}",
    ],
    () => {
      sign_in_everyone()
      scenario()
    },
  )
}

test "a connection that doesn't begin with a right token is closed, and runs nothing" {
  with_server(() => {
    for index, (first_line, expected) in [
      ("REPORT", "ERR syntax\n"),
      ("STAFF wrong", "ERR token\n"),
      ("STAFF alpha-0123456789abcdef", "ERR token\n"),
      ("CUSTODIAN staff-0123456789abcdef", "ERR token\n"),
    ] {
      reply = write_bytes("stranger-{index}", "{first_line}\nOPEN acme 1 1 1 1\n", 1s)
      expect reply.bytes() == expected and reply.is_closed()
    }

    expect send("staff", "OPEN acme 10 4 2 30") == "OK 3 0"
  })
}

test "a malformed line closes the connection" {
  with_server(() => {
    line = each(
      "",
      "HELLO",
      "OPEN acme 10 4 2",
      "OPEN ../acme 10 4 2 30",
      "OPEN acme 0 4 2 30",
      "OPEN acme 10 16777217 2 30",
      "OPEN acme 65537 1 2 30",
      "OPEN acme 10 4 0 30",
      "OPEN acme 10 4 2 99999999999999999999",
      "PUT acme 0 4 abcd",
      "PUT acme 0 16777217 {hash("")}",
      "GET m",
      "GET m -1",
      "GET m 65536",
      "GET ../m 0",
    )
    reply = write_bytes("staff", "{line}\nOPEN acme 1 1 1 1\n", 1s)
    expect reply.bytes() == "ERR syntax\n" and reply.is_closed()
  })
}

test "an OPEN may reach each limit, and one that goes past a limit opens nothing" {
  with_server(() => {
    expect send("staff", "OPEN {"n".repeat(64)} 1 1 100 36500") == "OK 1 0"
    report = send("staff", "REPORT")

    line = each(
      "OPEN {"n".repeat(65)} 1 1 1 1",
      "OPEN b 1 1 101 1",
      "OPEN b 1 1 1 36501",
      "OPEN b 1 1 1 0",
      "OPEN b 1 1 1 {"0".repeat(2_000)}1",
    )
    sign_in("clerk", "staff")
    reply = write_bytes("clerk", "{line}\n", 1s)
    expect reply.bytes() == "ERR syntax\n" and reply.is_closed()
    expect send("staff", "REPORT") == report
  })
}

test "a connection is closed after five idle minutes, and each command starts them again" {
  with_server(() => {
    for connection in ["silent", "active"] { sign_in(connection, "staff") }
    scenarios.wait(4m)
    expect send("active", "REPORT") == "OK 0"

    early = write_bytes("silent", "", 58s)
    expect early.bytes() == "" and not early.is_closed()
    late = write_bytes("silent", "", 4s)
    expect late.bytes() == "" and late.is_closed()

    scenarios.wait(1m)
    expect send("active", "REPORT") == "OK 0"
  })
}

test "the server won't start with settings that would let the wrong people in" {
  with_server(() => {
    send_sigterm()
    since = checkpoint()
    start([
      each(
        "CUSTODIAN_TOKENS=alpha:{token_of("staff")}",
        "CUSTODIAN_TOKENS=Alpha Ltd:{token_of("alpha")}",
      ),
    ])
    expect since.exit_codes() == [2]
  })
}

test "a shutdown doesn't wait for an idle client" {
  with_server(() => {
    since = checkpoint()
    send_sigterm()
    expect since.exit_codes() == [0]
    expect checkpoint().at - since.at < 1000
  })
}
