// The stored data, and the rules that every change to it has to follow.
import server/saved_state
import server/store
import ./matters { Matter, Terms }
import ./names { Name }
import ./rejection { Rejection }

pub type State { pub matters: store.Table<Name, Matter> = store.Table() }

pub State is store.Tables

pub const database = saved_state.Database<State>.new()

pub State is saved_state.Stored {
  // This runs after every change, and nothing is saved if a rule is broken.
  fn rules(before: State, after: State, edit tx: saved_state.Tx) {
    terms_are_fixed = after.matters.all_changes(before.matters, (_, was, now) => {
      was is none or was?.terms == now?.terms
    })

    tx.guard_rule("a matter is never removed, and its terms never change", terms_are_fixed)
  }
}

// Opening a matter again on the same terms changes nothing, so a client can safely retry.
pub fn State.open_matter(edit self, name: Name, terms: Terms) -> Matter {
  if @matters.get(name) is some(matter) {
    if matter.terms != terms { fail Rejection.exists }
    return matter
  }

  matter = Matter { terms }
  @matters.insert(name, matter)
  matter
}
