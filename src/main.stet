// spot-checks --listen HOST:PORT [--data DIR] [--tls-chain FILE --tls-key FILE]
//
// Hands archives to custodians in pieces, questions them later, and resends what has decayed.
// README.md has the protocol. The tokens come from STAFF_TOKENS and CUSTODIAN_TOKENS.
import cli
import net
import system
import tasks
import tls
import server/config
import server/listener
import server/saved_state
import ./acceptance
import ./access
import ./audits
import ./copies
import ./damage
import ./fetches
import ./masters { Masters }
import ./privacy
import ./replies
import ./state { database }
import ./talk

// Nothing but a verdict settles a question.
claim never uses copies.PieceCopy.record_answer except [replies.record_answer]

// The holders' copies have to show each mark, so this leaves no other way to set or clear one.
claim never uses copies.PieceCopy.with_mark except [damage.set_mark]

// Nothing but a new order wipes a copy's findings.
claim never uses copies.PieceCopy.with_new_audit except [audits.order]

// Besides a wrong answer, nothing but its holder's fetch fails a copy.
claim never uses copies.PieceCopy.record_fetch except [fetches.record]

// An audit is ordered in one change, which writes every holder's copy of every piece.
const store_options = saved_state.Options { max_change_bytes: system.no_limit }

data Options is cli.Cli {
  listen: net.Address,   // where staff and custodians connect
  data: cli.File?,       // the folder that holds the archives and the records (data by default)
  tls_chain: cli.File?,  // the server's certificate chain, in PEM
  tls_key: cli.File?,    // its private key, in PEM
}

fn load_identity(options: Options) -> tls.Identity? {
  match (options.tls_chain, options.tls_key) {
    (some(chain), some(key)) => config.load_identity(chain.path(), key.path())
    (none, none) => none
    else => fail config.exit_error(2, "--tls-chain and --tls-key have to be given together")
  }
}

fn check_links(masters: Masters) {
  link = masters.find_refused_link(database.state()) else return
  fail config.exit_error(
    2,
    "{link} is a symbolic link that leads out of its folder: link the whole data folder instead",
  )
}

fn run_listener(address: net.Address, service: talk.Service) {
  has_listened = listener.serve(
    address.host,
    address.port,
    talk.options,
    port => Console.line("listening on {address.line_with_port(port)}"),
    connection => talk.handle_connection(edit connection, service),
    talk.send_goodbye,
  )
  if not has_listened { tasks.quit(1) }
}

fn main() {
  system.private_file_modes()  // so that this machine's other users can't read the archives
  options = cli.read<Options>("spot-checks")
  accounts = access.accounts_from_env()
  identity = load_identity(options)
  data: Path = options.data?.path() else "data"
  with saved_state.Store = database.open_in(data, store_options) {
    service = talk.Service { accounts, identity, masters: Masters(data) }
    check_links(service.masters)
    database.upkeep().run(() => run_listener(options.listen, service))
  }
}
