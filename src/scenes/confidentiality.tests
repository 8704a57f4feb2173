// What a custodian can learn of a matter that isn't its own.
import server/scenarios
import ../main { with_server }
import ./firm { Firm, settled_firm }
import ./helpers { add_matter, get, hash, id_of, master_path, order_audit, piece_bytes, put, send }

with scenarios

type SecretStage = absent | opened | uploaded | being_sent | audited | failed | damaged | marked

// Takes a matter called "secret" this far with bravo, and returns the ID of bravo's task, if any.
fn prepare_secret(stage: SecretStage) -> Text? {
  if stage is :absent { return none }
  expect send("staff", "OPEN secret 6144 512 1 30") == "OK 12 0"
  if stage is :opened { return none }
  add_matter("secret", 12, 1, [])
  if stage is :uploaded { return none }

  expect send("staff", "ASSIGN secret bravo") == "OK"
  if stage is not :being_sent { _ = settled_firm("bravo") }
  if stage is :audited { order_audit("secret") }
  expect send("bravo", "VISIT").starts_with("OK ")
  if stage is :failed {
    expect send("bravo", "ANSWER {id_of(send("bravo", "NEXT"))} missing") == "OK wrong"
  }

  if stage is :damaged | :marked { scenarios.remove_file(master_path("secret", 0)) }
  if stage is :marked {
    expect send("bravo", "ANSWER {id_of(send("bravo", "NEXT"))} {hash("a guess")}")
      == "ERR damaged secret 0"
  }

  id_of(send("bravo", "NEXT"))
}

// privacy.stet proves this of the commands. This covers the lines that talk.stet makes of them.
test "a custodian gets the same replies, whatever has become of a matter that isn't its own" {
  with_server(() => {
    id = prepare_secret(each(SecretStage.all)) else "0".repeat(32)
    add_matter("acme", 2, 1, ["alpha"])
    for (name, refusal) in [("alpha", "ERR stale"), ("cedar", "ERR missing")] {
      for number in [0, 1, 12] {
        expect put(name, "secret", number, piece_bytes("secret", 0)) == "ERR denied"
        expect get(name, "secret", number) == "ERR denied"
      }

      expect send(name, "PUT secret 0 4 {hash("abcd")}\nabc") == "ERR denied"
      for line in ["GOT {id}", "ANSWER {id} missing", "ANSWER {id} {hash("a guess")}"] {
        expect send(name, line) == refusal
      }

      for line in [
        "OPEN secret 1 1 1 1",
        "ASSIGN secret {name}",
        "RELEASE bravo",
        "REPORT",
        "AUDIT secret",
        "FINDINGS secret",
      ] {
        expect send(name, line) == "ERR denied"
      }
    }

    expect send("cedar", "VISIT") == "ERR missing"
    var alpha = Firm { name: "alpha" }
    expect alpha.visit() == ["got acme/0", "got acme/1"]
    expect alpha.visit() == ["whole acme/0 right", "whole acme/1 right"]
    expect alpha.visit() == ["spot acme/0 right"]  // A tenth of everyone's pieces would be two.
    expect send("alpha", "VISIT") == "OK 4"
  })
}
