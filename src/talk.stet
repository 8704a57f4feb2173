// Handles one connection. A command gets its reply only once its change is safely on disk.
import cores
import error
import io
import net
import tls
import server/listener
import server/rules
import server/saved_state
import ./access { Accounts, Caller }
import ./audits
import ./custodians { Task }
import ./custody { TooFewCopies }
import ./damage
import ./fetches
import ./master_io
import ./masters { Damaged, Masters }
import ./matters { Piece, PieceId }
import ./names { Digest, Name, TaskId }
import ./protocol { CustodianCommand, StaffCommand }
import ./questions { Draw }
import ./rejection { Rejection }
import ./replies
import ./report
import ./requests
import ./state { database }
import ./uploads
import ./verdicts
import ./visits

const max_line_size = 1_024

pub const options: listener.Options = listener.Options {
  idle_timeout: 5m,
  read_timeout: 60s,
  request_read_timeout: 10m,
  shutdown_timeout: 4s,
}

// What every connection needs besides the store.
pub data Service { accounts: Accounts, identity: tls.Identity?, masters: Masters }

pub fn handle_connection(edit connection: listener.Connection, service: Service) {
  // There's no way round the claims below on who may do what.
  claim never uses custody.assign except [respond_to_staff]
  claim never uses custody.release except [respond_to_staff]
  claim never uses audits.order except [respond_to_staff]
  claim never uses audits.findings except [respond_to_staff]
  claim never uses report.lines except [respond_to_staff]
  claim never uses respond_to_staff except [respond]
  claim never uses send_task except [respond]
  claim never uses get_piece except [respond]
  claim never uses Masters.read except [master_io.read_for_fetch, master_io.read_for_visit]
  claim never uses master_io.read_for_fetch except [get_piece]
  claim never uses master_io.read_for_visit except [send_next_step, take_answer]
  claim never uses requests.request_piece except [master_io.read_for_visit]
  claim never uses damage.set_mark except [
    master_io.read_for_fetch,
    master_io.read_for_visit,
    put_piece,
  ]
  claim before respond(_, _, caller, _) {
    any Accounts.sign_in returned signed_in { signed_in == caller }
  }

  if service.identity is some(identity) {
    connection.start_tls(socket => Tls.accept(socket, identity, [], none) is :secured)
  }

  connection.mark_idle()
  greeting = protocol.parse_sign_in(connection.read_line(max_line_size))
    else return reject(edit connection, :syntax)
  caller = service.accounts.sign_in(connection.socket, greeting.role, greeting.token) catch reason {
    return reject(edit connection, reason)
  }

  connection.send("OK\n")
  loop {
    connection.mark_idle()  // A shutdown doesn't wait for a connection that is between commands.

    // After a bad line there's no telling where the next command starts, so the connection ends.
    command = protocol.parse(connection.read_line(max_line_size))
      else return reject(edit connection, :syntax)
    respond(edit connection, service, caller, command) catch e {
      match e {
        listener.EndReason(reason) => fail reason
        Rejection(reason) => reject(edit connection, reason)
        TooFewCopies(TooFewCopies { reason, piece }) =>
          connection.send("ERR {reason.name} {piece.matter} {piece.number}\n")
        Damaged(Damaged { piece }) => connection.send("ERR damaged {piece.matter} {piece.number}\n")
        error.Error(failure) => report_fault(edit connection, "{failure}")
        io.Error(failure) => report_fault(edit connection, "{failure}")
      }
    }
  }
}

fn reject(edit connection: listener.Connection, reason: Rejection) {
  connection.send("ERR {reason.name}\n")
}

// The change may or may not have been saved. Every command can safely be sent again.
fn report_fault(edit connection: listener.Connection, fault: LogLine) {
  Log.line("a request failed: {fault}")
  connection.send("ERR down\n")
}

fn respond(
  edit connection: listener.Connection,
  service: Service,
  caller: Caller,
  command: protocol.Command,
) {
  // Only staff see the report, deal with audits or change who holds what.
  claim if caller is not :staff { respond_to_staff never called }

  // A custodian is sent only the task that was set for it.
  claim before send_task(_, _, _, task) {
    any visits.next_step(name: name) returned step {
      caller == :custodian(name) and step == :task(task)
    }
  }

  // A fetch is for the caller that sent it, and of the piece that it names.
  claim before get_piece(_, _, fetcher, id) { fetcher == caller and command == :get(id) }

  // A custodian acts only in its own name.
  claim before requests.request_piece(_, visitor, _) { caller == :custodian(visitor) }
  claim before visits.begin(_, visitor) { caller == :custodian(visitor) }
  claim before visits.next_step(_, visitor, _, _) { caller == :custodian(visitor) }
  claim before replies.open_question(_, visitor, _) { caller == :custodian(visitor) }
  claim before replies.confirm_receipt(_, receiver, id) {
    caller == :custodian(receiver) and command == :custodian(:got(id))
  }

  // What's recorded is the verdict on the very answer that this custodian sent.
  claim before replies.record_answer(_, answerer, verdict) {
    caller == :custodian(answerer)
      and command == :custodian(:answer(verdict.task.id, verdict.checksum))
  }

  match (caller, command) {
    (:staff, :staff(asked)) => connection.send("{respond_to_staff(service.accounts, asked)}\n")
    (:custodian(name), :custodian(asked)) =>
      respond_to_custodian(edit connection, service.masters, name, asked)
    (:custodian(_), :staff(_)) | (:staff, :custodian(_)) => fail Rejection.denied
    (_, :put(id, piece)) => {
      // The bytes are read even if they're refused, so that they can't be taken for commands.
      bytes = connection.read_exact(piece.size)
      put_piece(service.masters, caller, id, piece, bytes)
      connection.send("OK\n")
    }
    (_, :get(id)) => get_piece(edit connection, service.masters, caller, id)
  }
}

fn get_piece(edit connection: listener.Connection, masters: Masters, caller: Caller, id: PieceId) {
  // All that it sends is the size and the hash on record for this piece, and bytes with that hash.
  // They go only to staff or to a holder.
  claim before listener.Connection.send(_, reply) {
    any fetches.find_piece(state: seen) returned piece {
      fetches.is_entitled(seen, caller, id.matter)
        and seen.pieces.row(id) == piece
        and any Masters.read returned bytes {
          piece.describes(bytes) and reply == "OK {piece.size} {piece.digest}\n".bytes + bytes
        }
    }
  }

  // Nobody else gets a master read, and so learns of its damage or changes its mark.
  claim before Masters.read(_, _, _) { fetches.find_piece(caller: caller, id: id) returned _ }

  // A holder gets the bytes only once its fetch is saved.
  claim before listener.Connection.send(_, _) {
    if caller is :custodian(name) { save_fetch(name, id) returned _ }
  }

  // Damage is reported only once it's marked, and isn't a visit's request.
  claim requests.request_piece never called
  claim if fails Damaged(_) { master_io.save_mark(id) returned _ }

  piece = fetches.find_piece(database.state(), caller, id)
  bytes = master_io.read_for_fetch(edit connection, masters, id, piece)
  if caller is :custodian(name) { save_fetch(name, id) }
  connection.send(concat(["OK {piece.size} {piece.digest}\n", bytes]))
}

fn save_fetch(name: Name, id: PieceId) {
  claim if succeeds {
    saved_state.Database.change returned _ and fetches.record(name: name, id: id) returned _
  }

  database.change(rules.no_caller(), (state, _) => fetches.record(edit state, name, id))
}

fn put_piece(masters: Masters, caller: Caller, id: PieceId, piece: Piece, bytes: [u8]) {
  // The hash on record is that of the bytes that were uploaded.
  claim before uploads.add_piece(_, added, record) { added == id and record.describes(bytes) }

  // A mark goes only once the master has been saved.
  claim before uploads.add_piece(_, _, _) { Masters.save returned _ }

  // A piece that's refused can't spoil a good master, or take up room on our disk.
  claim before Masters.save(_, matter, digest, saved) {
    matter == id.matter
      and digest == piece.digest
      and piece.describes(saved)
      and uploads.check_piece(id: id, piece: piece) returned _
  }

  // Any refusal but `denied` would show whether the matter exists, or confirm a guess at its bytes.
  claim access.may_transfer(caller: caller, matter_name: id.matter) returned true
    or fails Rejection.denied

  if not access.may_transfer(database.state(), caller, id.matter) { fail Rejection.denied }
  if names.digest_of(bytes) != piece.digest { fail Rejection.digest }
  uploads.check_piece(database.state(), id, piece)
  master_io.save(masters, id, piece, bytes)
}

fn respond_to_staff(accounts: Accounts, command: StaffCommand) -> Text {
  claim before uploads.open_matter(_, name, terms) { command == :open(name, terms) }
  claim before custody.assign(_, matter, name) { command == :assign(matter, name) }
  claim before custody.release(_, name, _) { command == :release(name) }
  claim before audits.order(_, matter, _) { command == :audit(matter) }
  claim if succeeds and command is :audit(_) {
    saved_state.Database.change returned _ and audits.order returned _
  }

  // Staff may tell a firm to delete its copies on the strength of this reply.
  claim if succeeds and command is :release(_) {
    saved_state.Database.change returned _ and custody.release returned _
  }

  match command {
    :open(name, terms) => {
      matter = database.change(
        rules.no_caller(),
        (state, _) => uploads.open_matter(edit state, name, terms),
      )
      "OK {matter.terms.piece_count()} {matter.uploaded}"
    }
    :assign(matter, name) => {
      if not accounts.has_custodian(name) { fail Rejection.missing }
      database.change(rules.no_caller(), (state, _) => custody.assign(edit state, matter, name))
      "OK"
    }
    :release(name) => {
      database.change(rules.no_caller(), (state, tx) => custody.release(edit state, name, tx.now))
      "OK"
    }
    :audit(matter) => {
      database.change(rules.no_caller(), (state, tx) => audits.order(edit state, matter, tx.now))
      "OK"
    }
    :report => {
      // It reads every copy, so it works on a snapshot and lets other clients run meanwhile.
      (snapshot, now) = (database.state(), Clock.now())
      listing(cores.compute(() => report.lines(snapshot, now)) else fail Rejection.busy)
    }
    :findings(matter) => {
      snapshot = database.state()
      listing(cores.compute(() => report.findings_lines(snapshot, matter)) else fail Rejection.busy)
    }
  }
}

fn listing(take lines: List<Text>) -> Text { (["OK {lines.size}"] + lines).join("\n") }

fn respond_to_custodian(
  edit connection: listener.Connection,
  masters: Masters,
  name: Name,
  command: CustodianCommand,
) {
  // A new task's ID is drawn for this command, so no earlier answer fits it.
  claim before visits.next_step(_, visitor, draw, _) {
    visitor == name and any Draw.random returned drawn { drawn == draw }
  }

  // The custodian hears of damage only once the mark and the request are saved.
  claim if fails Damaged(_) {
    saved_state.Database.change returned _ and requests.request_piece returned true
  }

  match command {
    :visit => {
      number = database.change(rules.no_caller(), (state, _) => visits.begin(edit state, name))
      connection.send("OK {number}\n")
    }
    :next => send_next_step(edit connection, masters, name)
    :got(id) => {
      database.change(
        rules.no_caller(),
        (state, _) => replies.confirm_receipt(edit state, name, id),
      )
      connection.send("OK\n")
    }
    :answer(id, checksum) => take_answer(edit connection, masters, name, id, checksum)
  }
}

// Takes steps until one has a reply.
fn send_next_step(edit connection: listener.Connection, masters: Masters, name: Name) {
  loop {
    draw = Draw.random()
    step = database.change(
      rules.no_caller(),
      (state, tx) => visits.next_step(edit state, name, draw, tx.now),
    )

    {
      match step {
        :task(task) => return send_task(edit connection, masters, name, task)
        :done(number) => return connection.send("DONE {number}\n")
        :marked(id) => {
          // This fails with the request, unless the master has been restored and loses its mark.
          piece = database.state().piece(id)
          _ = master_io.read_for_visit(edit connection, masters, name, id, piece)
        }
      }
    } catch Rejection.stale {
      continue  // Another connection has moved the visit on.
    }
  }
}

fn take_answer(
  edit connection: listener.Connection,
  masters: Masters,
  name: Name,
  id: TaskId,
  checksum: Digest?,
) {
  // The custodian is told the verdict only once it's saved, or it could try again.
  claim before listener.Connection.send(_, reply) {
    saved_state.Database.change returned _
      and any replies.record_answer(verdict: verdict) returned _ {
        reply == if verdict.is_right { "OK right\n" } else { "OK wrong\n" }
      }
  }

  (task, piece) = replies.open_question(database.state(), name, id)
  verdict = match checksum {
    some(given) => {
      master = master_io.read_for_visit(edit connection, masters, name, task.piece, piece)
      verdicts.judge(task, piece, master, given)
    }
    none => verdicts.lost(task, piece)
  }

  database.change(rules.no_caller(), (state, _) => replies.record_answer(edit state, name, verdict))
  connection.send(if verdict.is_right { "OK right\n" } else { "OK wrong\n" })
}

fn send_task(edit connection: listener.Connection, masters: Masters, name: Name, task: Task) {
  claim before Masters.read(_, id, _) { task.job is :send and id == task.piece }

  // A piece goes out whole, just as it was read and checked against its hash.
  claim before listener.Connection.send(_, reply) {
    if task.job is :send {
      any Masters.read returned bytes { reply.ends_with(bytes) }
    }
  }

  subject = "{task.id} {task.piece.matter} {task.piece.number}"
  match task.job {
    :send => {
      piece = database.state().piece(task.piece)
      bytes = master_io.read_for_visit(edit connection, masters, name, task.piece, piece)
      connection.send(concat(["SEND {subject} {piece.size} {piece.digest}\n", bytes]))
    }
    :ask(question) => connection.send("ASK {subject} {question.offset} {question.length}\n")
  }
}

pub fn send_goodbye(socket: net.Conn, reason: listener.EndReason) {
  match reason {
    :full => _ = Net.write(socket, "ERR busy\n")
    :too_long => _ = Net.write(socket, "ERR syntax\n")
    :draining | :idle | :stopped(_) | :closed | :aborted => {}
  }
}
