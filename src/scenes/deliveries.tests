// Uploading a matter, and delivering it to its holders.
import tasks
import server/scenarios
import ../main { with_server }
import ./firm { Firm }
import ./helpers {
  add_matter, hash, id_of, master_path, piece_bytes, put, restart_after_power_loss, send, sign_in,
}

with scenarios

// ## Matters

test "only staff open a matter, and its terms outlast a power failure" {
  with_server(() => {
    expect send("alpha", "OPEN acme 8 4 1 30") == "ERR denied"
    expect send("staff", "OPEN acme 10 4 2 30") == "OK 3 0"

    restart_after_power_loss()
    expect send("staff", "OPEN acme 10 4 1 30") == "ERR exists"
    expect send("staff", "OPEN acme 10 4 2 30") == "OK 3 0"
  })
}

test "pieces go up in order, never change, and can be resumed after a power failure" {
  with_server(() => {
    expect put("staff", "acme", 0, "abcd") == "ERR missing"
    expect send("staff", "OPEN acme 10 4 2 30") == "OK 3 0"
    expect put("alpha", "acme", 0, "abcd") == "ERR denied"
    expect put("staff", "acme", 1, "efgh") == "ERR order"
    expect put("staff", "acme", 0, "abc") == "ERR size"
    expect send("staff", "PUT acme 0 4 {hash("abcd")}\nabc") == "ERR digest"
    expect put("staff", "acme", 0, "abcd") == "OK"
    expect put("staff", "acme", 1, "e\nf\n") == "OK"

    restart_after_power_loss()
    expect put("staff", "acme", 0, "abcd") == "OK"
    expect put("staff", "acme", 0, "ABCD") == "ERR exists"
    expect send("staff", "OPEN acme 10 4 2 30") == "OK 3 2"
    expect put("staff", "acme", 2, "ijkl") == "ERR size"
    expect put("staff", "acme", 2, "ij") == "OK"
    expect put("staff", "acme", 3, "kl") == "ERR missing"
    expect send("staff", "OPEN acme 10 4 2 30") == "OK 3 3"
  })
}

test "when two uploads of one piece race, just one is kept" {
  with_server(() => {
    expect send("staff", "OPEN acme 4 4 1 30") == "OK 1 0"
    versions = ["left", "late"]
    for version in versions { sign_in(version, "staff") }

    replies = simulate(only: [], () => tasks.map(versions, text => put(text, "acme", 0, text)))
    expect replies.sorted() == ["ERR exists", "OK"]
    for index, text in versions { expect put("staff", "acme", 0, text) == replies[index] }
  })
}

// ## Deliveries

test "a custodian downloads just the matters that were assigned to it, once" {
  with_server(() => {
    add_matter("acme", 2, 1, ["alpha", "alpha"])
    add_matter("zeta", 1, 1, ["bravo"])
    expect send("cedar", "VISIT") == "ERR missing"
    expect send("cedar", "ASSIGN acme cedar") == "ERR denied"
    expect send("staff", "VISIT") == "ERR denied"
    expect send("alpha", "NEXT") == "ERR away"

    var alpha = Firm { name: "alpha" }
    expect alpha.visit() == ["got acme/0", "got acme/1"]
    expect alpha.shelf.get("acme/1") == piece_bytes("acme", 1)
    expect send("staff", "ASSIGN acme alpha") == "OK"
    expect not alpha.visit().any(event => event.starts_with("got"))
  })
}

test "only a whole matter can be assigned, and only to a custodian that has a token" {
  with_server(() => {
    add_matter("acme", 1, 1, [])
    expect send("staff", "ASSIGN acme alhpa") == "ERR missing"
    expect send("staff", "ASSIGN zeta alpha") == "ERR missing"
    expect send("staff", "OPEN zeta 8 4 1 30") == "OK 2 0"
    expect put("staff", "zeta", 0, "abcd") == "OK"
    expect send("staff", "ASSIGN zeta alpha") == "ERR incomplete"
  })
}

test "a piece is offered until its own custodian confirms it, even across a power failure" {
  with_server(() => {
    add_matter("acme", 2, 1, ["alpha", "bravo"])
    expect send("alpha", "VISIT") == "OK 1"
    task = send("alpha", "NEXT")
    expect send("bravo", "GOT {id_of(task)}") == "ERR stale"

    restart_after_power_loss()
    expect send("alpha", "VISIT") == "OK 1"
    expect send("alpha", "NEXT") == task
    expect send("alpha", "GOT {id_of(task)}") == "OK"
    expect send("alpha", "NEXT").contains(" acme 1 ")
    expect send("alpha", "GOT {id_of(task)}") == "ERR stale"
  })
}

test "a damaged master isn't sent, and uploading the piece again mends it" {
  with_server(() => {
    add_matter("acme", 1, 1, ["alpha"])
    path = master_path("acme", 0)
    match each("changed", "longer", "gone") {
      "changed" => scenarios.write_file(path, piece_bytes("zeta", 0))
      "longer" => scenarios.write_file(path, piece_bytes("acme", 0) + [0])
      else => scenarios.remove_file(path)
    }

    expect send("alpha", "VISIT") == "OK 1"
    expect send("alpha", "NEXT") == "ERR damaged acme 0"
    expect put("staff", "acme", 0, piece_bytes("acme", 0)) == "OK"
    expect send("alpha", "NEXT") == "DONE 1"
    var alpha = Firm { name: "alpha" }
    expect alpha.visit() == ["got acme/0"]
  })
}

test "a master with a bad sector is reported as damaged, so that it can be mended" {
  with_server(() => {
    add_matter("acme", 1, 1, ["alpha"])
    expect send("alpha", "VISIT") == "OK 1"
    Fs.read.answer_next(:failed(:other))
    expect send("alpha", "NEXT") == "ERR damaged acme 0"
  })
}

test "a master isn't called damaged just because the server is too busy to read it" {
  with_server(() => {
    add_matter("acme", 1, 1, ["alpha"])
    expect send("alpha", "VISIT") == "OK 1"
    Fs.read.answer_next(each(:timed_out, :failed(:too_many)))
    expect send("alpha", "NEXT") == "ERR down"
    expect send("alpha", "NEXT").starts_with("SEND ")
  })
}
