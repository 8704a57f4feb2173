# Notes

## Rules that must always hold
1. A repaired piece counts as sound only after passing a fresh question.
2. Every piece is questioned within ten of its custodian's completed visits. While a piece is
   marked, a visit's `ERR damaged` is its question.
3. A custodian is never released if that leaves a piece with too few verified copies.
4. The report counts a copy only if its custodian recently answered a question on it correctly, and
   hasn't failed one since.
5. A task stands until it's done, so a custodian can't dodge a question by hanging up or by asking
   for the piece again. Only a visit's `ERR damaged` sets a task aside.
6. An archive never changes once it's uploaded. Damage on our own disk is never sent to a custodian,
   is never blamed on one, and never earns one a pass.
7. A custodian gets only the matters that were assigned to it, and nothing once it's released. No
   reply to it depends on a matter that was never assigned to it.
8. A custodian that does its tasks completes its visit, unless it gets `ERR down`.
9. No custodian is released while a master of one of its matters is known to be damaged.
10. A damaged master never stops another piece from being delivered, questioned or repaired.
11. An audit clears a copy only when it passes a question on the whole piece, set after that audit
    was ordered.
12. No release rests on a copy that's still waiting.
13. Ordering an audit never changes an open task or a count of verified copies.
14. A fetch gives exactly the bytes that were uploaded, or none.
15. Only staff and a matter's holders can fetch its pieces.
16. No holder fetches a piece without staff being able to see that it fetched.
17. No holder can fetch anything between seeing a question and answering it, unless that question is
    set aside.
18. A restore never changes who can read an existing file.

## Other rules
- Only the matters that a custodian was assigned can block its release. They do even if its own
  copies are already bad.
- A `NEXT` or a `GET` that was accepted just before a release still gets its reply.
- A question that's left unanswered stops only that copy counting.
- A release is final. To take a firm back, give it a new name. Its copies no longer count, and
  nothing tells it to delete them.
- A matter can't be deleted or taken from one custodian, and an empty archive is refused.
- A matter may require 1 to 100 copies, and its passes may count for 1 to 36,500 days.
- A pass dates from when its question was set.
- A read that times out doesn't mark a master. If it's already marked, it counts as still damaged.
- A restored file's mark goes at a `GET`, or at a `NEXT` or an `ANSWER` in a visit that hasn't yet
  requested the piece.
- If two connections of one custodian find the same damage at once, just one gets the visit's request.
- A `GET` that gets `ERR unanswered` still clears a mark.
- A `GET` that was accepted just before a question was set still gets its piece.
- A fetch that was saved counts even if its reply is lost or is `ERR down`. Sent again, it counts again.
- `upload` also says that FILE changed if it's replaced or removed, or if just its ctime moves, as after
  a `chmod`.
- `restore` keeps the permissions that FILE has once the last piece has arrived.
- A piece that `visit` or `fetch` stores gets a new file's permissions, since the old ones may be why
  it couldn't be read. A firm restricts its pieces by their folder.
- The example client answers `missing` for a piece that it can't read.
- A spot check covers at least 32 bytes, or all of a smaller piece. One that covers a whole piece
  clears a waiting copy, even in the visit that was under way at the order.
- A wrong answer to a question that was open at the order makes that copy failed.
- A waiting copy that the visit under way at the order has spot-checked still gets its question on
  the whole piece in the next.
- A firm that was released before an audit isn't in its findings.
- A custodian can't visit, and isn't in the report, until it has been assigned a matter.
- Taking away a custodian's token doesn't release it. Its copies count until their passes are old.
- The check on links covers only the matters and pieces that are on record, and names just one link.
- The server won't start if staff and a custodian share a token.
- A connection is closed after five idle minutes, or if one request takes ten minutes to arrive.
