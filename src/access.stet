// Who may connect, and who may send or fetch a matter's pieces. The tokens are read at startup, so
// an open connection never outlives its token.
import net
import server/auth_throttle
import server/config
import ./names { Name }
import ./rejection { Rejection }
import ./state { State }

pub type Role = staff | custodian
pub type Caller = staff | custodian(Name)

pub type Accounts { staff: config.Tokens, custodians: config.Tokens }

pub fn accounts_from_env() -> Accounts {
  staff = config.tokens_from_env("STAFF_TOKENS")
  custodians = config.tokens_from_env("CUSTODIAN_TOKENS")
  if staff.overlaps(custodians) {
    fail config.exit_error(2, "STAFF_TOKENS and CUSTODIAN_TOKENS have a token in common")
  }

  if custodians.names().any(name => Name.of(name) is none) {
    fail config.exit_error(2, "a custodian's name must be 1 to 64 of a-z, 0-9, - and _")
  }

  Accounts { staff, custodians }
}

pub fn Accounts.sign_in(self, socket: net.Conn, role: Role, token: Str) -> Caller {
  tokens = match role {
    :staff => @staff
    :custodian => @custodians
  }

  match auth_throttle.verify_token_text(socket, token, tokens) {
    :valid(_) if role is :staff => :staff
    :valid(name) => :custodian(Name.of(name) else panic("the names were checked at startup"))
    :invalid => fail Rejection.token
    :try_later => fail Rejection.busy
  }
}

pub fn Accounts.has_custodian(self, name: Name) -> Bool { @custodians.has(name) }

// Whether the caller may PUT and GET the matter's pieces. A matter has all of them before it has a
// holder, so a holder's PUT can only mend a damaged master with the very bytes that were uploaded.
pub fn may_transfer(state: State, caller: Caller, matter_name: Name) -> Bool {
  claim if caller is :custodian(name) {
    result == state.is_holder(name, matter_name)
  } else {
    result
  }

  match caller {
    :staff => true
    :custodian(name) => state.matters.get(matter_name) is some(matter) and matter.holders.has(name)
  }
}
