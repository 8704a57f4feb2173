# Notes

## Rules that must always hold
1. A copy counts only if its custodian recently answered a question on it correctly, and hasn't
   failed one since. A repaired piece counts only after passing a fresh question.
2. Every piece is questioned within ten of its custodian's completed visits. While a piece is
   marked, the visit's request for it is its question.
3. A custodian is never released while a master of one of its matters is known to be damaged, or if
   that leaves a piece with too few copies that are verified and aren't waiting in an audit.
4. A custodian can't dodge a question by hanging up, by asking again or by fetching the answer. A
   task stands until it's done or a request sets it aside, and a holder can fetch nothing while it
   has a question open.
5. An archive never changes once it's uploaded. A delivery or a fetch gives exactly the bytes that
   were uploaded, or none.
6. A damaged master is never blamed on a custodian, never earns one a pass, and never stops another
   piece from being delivered, questioned or repaired.
7. Only staff and a matter's holders get its pieces, and a released custodian gets nothing. No reply
   to a custodian depends on a matter that was never assigned to it.
8. A custodian that does its tasks completes its visit, unless it gets `ERR down`.
9. An audit clears a copy only when it passes a question on the whole piece, set after the order.
   The order itself never changes an open task or a count of verified copies.
10. No holder fetches a piece without staff being able to see that it fetched.
11. A restore never changes who can read an existing file.

## Other rules
**The server**
- A matter may require 1 to 100 copies, and its passes may count for 1 to 36,500 days. An empty
  archive is refused.
- A custodian can't visit, and isn't in the report, until it has been assigned a matter.
- A connection is closed after five idle minutes, or if one command takes ten minutes to arrive.
- The server won't start if staff and a custodian share a token.
- Nor will it if pieces/, or a matter's folder or a master that's on record, is a link that leads out
  of the folder that it's in. It exits with status 2, names one such link, and marks nothing. A master
  that's moved behind such a link while the server runs is called damaged.
- Data that this version has saved can't be opened by one from before fetches were counted.

**Questions and audits**
- A pass dates from when its question was set.
- A spot check covers at least 32 bytes, or all of a smaller piece. One that covers a whole piece
  clears a waiting copy, even in the visit that was under way at the order.
- An audit's questions come on top of a visit's share of spot checks, which go to other pieces.
- A wrong answer to a question that was open at the order makes that copy failed.
- A firm's own waiting copies never hold up its release, and stop waiting once it's released.

**Damaged masters**
- A read that times out doesn't mark a master. If it's already marked, it counts as still damaged.
- If a mark can't be saved, the reply is `ERR down`, and only the log shows the damage.
- A restored file's mark goes at a `GET`, even one that gets `ERR unanswered`, or at a `NEXT` or an
  `ANSWER` in a visit that hasn't yet requested the piece.
- A visit leaves a piece that it has requested alone, even if it's mended. The first later visit that
  finds the master whole sends the piece if it's owed, and otherwise questions it in full.
- If a request sets a question aside, that copy stops counting until it passes one on the whole piece.
- If two connections of one custodian find the same damage at once, just one gets the request.

**Fetches**
- A `GET`'s `ERR denied`, `ERR missing` and `ERR damaged` come before `ERR unanswered`. Its
  `ERR damaged` sets no task aside.
- A fetch isn't a wrong answer, and puts no neighbor in doubt. A piece that's owed is still sent.
- A fetched copy is questioned in the next visit that its holder begins. But a fetch never puts off a
  question that's due: in the copy's tenth visit without one, or after a delivery, an earlier fetch, a
  neighbor's failure or a request.
- A `GET` that was accepted just before a question was set still gets its piece.
- A fetch that was saved counts even if its reply is lost or is `ERR down`. Sent again, it counts again.

**Releases**
- A custodian's matters can block its release even if its own copies of them are already bad.
- A `NEXT` or a `GET` that was accepted just before a release still gets its reply.
- To take a released firm back, give it a new name. Nothing tells it to delete its copies.
- Taking away a custodian's token doesn't release it. Its copies count until their passes are old.

**The example client**
- `upload` fails before it opens the matter, unless FILE is a regular file that it can read.
- `upload` fails without sending the piece that it has just read if FILE has changed, been replaced or
  been removed, or if just its ctime has moved, as after a `chmod`. The name stays taken, and only a
  file of the first size, which begins with the pieces that were sent, can finish the matter.
- `restore` builds the archive in a hidden `.part` file, which nobody else who can't read FILE can
  read. FILE keeps the owner, group, mode and access list that it has once the last piece has arrived,
  or else is left as it was. Off Linux, access lists can't be read, so an existing FILE is refused.
- A piece that `visit` or `fetch` stores gets a new file's permissions, since the old ones may be why
  it couldn't be read. A firm restricts its pieces by their folder.
- `visit` answers `missing` for a piece that it can't read. If it couldn't mend a master, it prints its
  counts, writes `damaged matter piece` to standard error, and fails.
- If the client is killed while it writes, it leaves a `.part` file, which can be deleted.
