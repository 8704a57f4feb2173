# Notes

## Rules that must always hold
1. A copy counts only if its custodian recently answered a question on it correctly, and hasn't
   failed one since. A repaired piece counts only after passing a fresh question.
2. Every piece is questioned within ten of its custodian's completed visits. While a piece is
   marked, the visit's request for it is its question.
3. A custodian is never released while a master of one of its matters is known to be damaged, or if
   that leaves a piece with too few copies that are verified and aren't waiting in an audit.
4. A custodian can't dodge a question by hanging up, by asking again or by fetching the answer. A
   task stands until it's done or a request sets it aside, and a holder can fetch nothing while it
   has a question open.
5. An archive never changes once it's uploaded. A delivery or a fetch gives exactly the bytes that
   were uploaded, or none.
6. A damaged master is never blamed on a custodian, never earns one a pass, and never stops another
   piece from being delivered, questioned or repaired.
7. Only staff and a matter's holders get its pieces, and a released custodian gets nothing. No reply
   to a custodian depends on a matter that was never assigned to it.
8. A custodian that does its tasks completes its visit, unless it gets `ERR down`.
9. An audit clears a copy only when it passes a question on the whole piece, set after the order.
   The order itself never changes an open task or a count of verified copies.
10. No holder fetches a piece without staff being able to see that it fetched.
11. A restore never changes who can read an existing file.

## Other rules
**Matters and connections**
- A matter may require 1 to 100 copies, and its passes may count for 1 to 36,500 days.
- A matter can't be deleted or taken from one custodian, and an empty archive is refused.
- A custodian can't visit, and isn't in the report, until it has been assigned a matter.
- The server won't start if staff and a custodian share a token.
- A connection is closed after five idle minutes, or if one command takes ten minutes to arrive.

**Questions and audits**
- A pass dates from when its question was set.
- A spot check covers at least 32 bytes, or all of a smaller piece. One that covers a whole piece
  clears a waiting copy, even in the visit that was under way at the order.
- A wrong answer to a question that was open at the order makes that copy failed.
- A firm that was released before an audit isn't in its findings.

**Damaged masters**
- A read that times out doesn't mark a master. If it's already marked, it counts as still damaged.
- A restored file's mark goes at a `GET`, even one that gets `ERR unanswered`, or at a `NEXT` or an
  `ANSWER` in a visit that hasn't yet requested the piece.
- If two connections of one custodian find the same damage at once, just one gets the request.
- The check on links covers only the matters and pieces that are on record, and names just one link.

**Fetches**
- A `GET` that was accepted just before a question was set still gets its piece.
- A fetch that was saved counts even if its reply is lost or is `ERR down`. Sent again, it counts again.

**Releases**
- Only the matters that a custodian was assigned can block its release. They do even if its own
  copies are already bad.
- A `NEXT` or a `GET` that was accepted just before a release still gets its reply.
- To take a released firm back, give it a new name. Nothing tells it to delete its copies.
- Taking away a custodian's token doesn't release it. Its copies count until their passes are old.

**The example client**
- `upload` also says that FILE changed if it's replaced or removed, or if just its ctime moves, as after
  a `chmod`.
- `restore` keeps the permissions that FILE has once the last piece has arrived.
- A piece that `visit` or `fetch` stores gets a new file's permissions, since the old ones may be why
  it couldn't be read. A firm restricts its pieces by their folder.
- `visit` answers `missing` for a piece that it can't read.
