// These tests run the real main on a simulated network, disk and clock.
import codec
import sha256
import tasks
import server/scenarios { checkpoint, power_loss, send_sigterm, start, write_bytes }

with scenarios

const firms: List<Text> = ["alpha", "bravo", "cedar"]

fn token_of(name: Str) -> Text { "{name}-0123456789abcdef" }

fn with_server(scenario: fn()) {
  custodians = firms.map(name => "{name}:{token_of(name)}").join(",")
  scenarios.run(
    main,
    settings: [
      "--listen",
      "127.0.0.1:8090",
      "STAFF_TOKENS=staff:{token_of("staff")}",
      "CUSTODIAN_TOKENS={custodians}",
    ],
    () => {
      sign_in_everyone()
      scenario()
    },
  )
}

// Sends a line on the named connection, which stays open. The reply is empty if there wasn't one.
fn send(connection: Str, line: Str) -> Text {
  write_bytes(connection, "{line}\n", 10s).bytes().utf8_lossy().trim_end()
}

fn sign_in(connection: Str, name: Str) {
  role = if name == "staff" { "STAFF" } else { "CUSTODIAN" }
  expect send(connection, "{role} {token_of(name)}") == "OK"
}

// Gives staff and each firm a connection under its own name.
fn sign_in_everyone() {
  sign_in("staff", "staff")
  for name in firms { sign_in(name, name) }
}

fn reconnect_everyone() {
  scenarios.close("staff")
  for name in firms { scenarios.close(name) }
  sign_in_everyone()
}

fn restart_after_power_loss() {
  power_loss()
  start([])
  reconnect_everyone()
}

fn hash(bytes: [u8]) -> Text { codec.hex(sha256.sha256(bytes)) }

fn put(connection: Str, matter: Str, number: Int, bytes: [u8]) -> Text {
  request = concat(["PUT {matter} {number} {bytes.size} {hash(bytes)}\n", bytes])
  write_bytes(connection, request, 10s).bytes().utf8_lossy().trim_end()
}

// ## Connections

test "a connection that doesn't begin with a right token is closed, and runs nothing" {
  with_server(() => {
    for index, (first_line, expected) in [
      ("REPORT", "ERR syntax\n"),
      ("STAFF wrong", "ERR token\n"),
      ("STAFF alpha-0123456789abcdef", "ERR token\n"),
      ("CUSTODIAN staff-0123456789abcdef", "ERR token\n"),
    ] {
      reply = write_bytes("stranger-{index}", "{first_line}\nOPEN acme 1 1 1 1\n", 1s)
      expect reply.bytes() == expected and reply.is_closed()
    }

    expect send("staff", "OPEN acme 10 4 2 30") == "OK 3 0"
  })
}

test "a malformed line closes the connection" {
  with_server(() => {
    line = each(
      "",
      "HELLO",
      "OPEN acme 10 4 2",
      "OPEN ../acme 10 4 2 30",
      "OPEN acme 0 4 2 30",
      "OPEN acme 10 16777217 2 30",
      "OPEN acme 65537 1 2 30",
      "OPEN acme 10 4 0 30",
      "OPEN acme 10 4 2 99999999999999999999",
      "PUT acme 0 4 abcd",
      "PUT acme 0 16777217 {hash("")}",
    )
    reply = write_bytes("staff", "{line}\nOPEN acme 1 1 1 1\n", 1s)
    expect reply.bytes() == "ERR syntax\n" and reply.is_closed()
  })
}

test "a shutdown doesn't wait for an idle client" {
  with_server(() => {
    since = checkpoint()
    send_sigterm()
    expect since.exit_codes() == [0]
    expect checkpoint().at - since.at < 1000
  })
}

// ## Matters

test "only staff open a matter, and its terms outlast a power failure" {
  with_server(() => {
    expect send("alpha", "OPEN acme 8 4 1 30") == "ERR denied"
    expect send("staff", "OPEN acme 10 4 2 30") == "OK 3 0"

    restart_after_power_loss()
    expect send("staff", "OPEN acme 10 4 1 30") == "ERR exists"
    expect send("staff", "OPEN acme 10 4 2 30") == "OK 3 0"
  })
}

test "pieces go up in order, never change, and can be resumed after a power failure" {
  with_server(() => {
    expect put("staff", "acme", 0, "abcd") == "ERR missing"
    expect send("staff", "OPEN acme 10 4 2 30") == "OK 3 0"
    expect put("alpha", "acme", 0, "abcd") == "ERR denied"
    expect put("staff", "acme", 1, "efgh") == "ERR order"
    expect put("staff", "acme", 0, "abc") == "ERR size"
    expect send("staff", "PUT acme 0 4 {hash("abcd")}\nabc") == "ERR digest"
    expect put("staff", "acme", 0, "abcd") == "OK"
    expect put("staff", "acme", 1, "e\nf\n") == "OK"

    restart_after_power_loss()
    expect put("staff", "acme", 0, "abcd") == "OK"
    expect put("staff", "acme", 0, "ABCD") == "ERR exists"
    expect send("staff", "OPEN acme 10 4 2 30") == "OK 3 2"
    expect put("staff", "acme", 2, "ijkl") == "ERR size"
    expect put("staff", "acme", 2, "ij") == "OK"
    expect put("staff", "acme", 3, "kl") == "ERR missing"
    expect send("staff", "OPEN acme 10 4 2 30") == "OK 3 3"
  })
}

test "when two uploads of one piece race, just one is kept" {
  with_server(() => {
    expect send("staff", "OPEN acme 4 4 1 30") == "OK 1 0"
    versions = ["left", "late"]
    for version in versions { sign_in(version, "staff") }

    replies = simulate(only: [], () => tasks.map(versions, text => put(text, "acme", 0, text)))
    expect replies.sorted() == ["ERR exists", "OK"]
    for index, text in versions { expect put("staff", "acme", 0, text) == replies[index] }
  })
}
