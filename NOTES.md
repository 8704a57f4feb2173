# Notes

## Open questions about the spec
- **Does a short matter block the release of a custodian that never held it?** Here it doesn't, or
  each new upload would block every release. A matter that the custodian was assigned does block
  it, even if that custodian's own copies are already bad.
- **What is the "fixed number" of visits?** Ten, counted for each custodian separately.
- **How many copies are "too few", and how long is "recently"?** Staff give both for each matter.
- **How soon may a repaired piece be questioned?** At the custodian's next visit, and not in the one
  that repaired it. Custodians choose when they visit, so one that stores nothing could pass by
  visiting twice in a row. It shows no wrong answers until it comes back to renew those passes. The
  alternative is a least time between a delivery and its question.
- **Should a question that's left unanswered stop all of a custodian's copies counting?** Here it
  stops just that one, after an hour. The rest count until their passes are old.
- **Should a piece that has grown count as decayed?** Here it passes, since questions are only about
  the original bytes. Whoever rebuilds the archive has to cut each piece to its size. To catch it, an
  answer would have to include the piece's size, which changes every client.
- **Must a release cut off a piece that's already on its way?** Here a `NEXT` that was accepted just
  before it still gets its reply. The alternative is to close that custodian's connections.
- **May the server trust its clock?** It does. A pass from a clock that ran ahead doesn't count while
  its date is in the future, but does once that date comes, unless a later answer has replaced it.
  The alternative is to cancel such passes as soon as they're seen.

## Rules that must always hold
1. A repaired piece counts as sound only after passing a fresh question.
2. Every piece is questioned within ten of its custodian's completed visits. While a piece is
   marked, `ERR damaged` is its question.
3. A custodian is never released if that leaves a piece with too few verified copies.
4. The report counts a copy only if its custodian recently answered a question on it correctly, and
   hasn't failed one since.
5. A task stands until it's done, so a custodian can't dodge a question by hanging up or by asking
   for the piece again. Only `ERR damaged` sets a task aside.
6. An archive never changes once it's uploaded. Damage on our own disk is never sent to a custodian,
   is never blamed on one, and never earns one a pass.
7. A custodian gets only the matters that were assigned to it, and nothing once it's released. No
   reply to it depends on a matter that was never assigned to it.
8. A custodian that does its tasks completes its visit, unless it gets `ERR down`.
9. No custodian is released while a master of one of its matters is known to be damaged.
10. A damaged master never stops another piece from being delivered, questioned or repaired.

## Other rules
- A release is final. To take a firm back, give it a new name. Its copies no longer count, and
  nothing tells it to delete them.
- A matter can't be deleted or taken from one custodian, and an empty archive is refused.
- A matter may require 1 to 100 copies, and its passes may count for 1 to 36,500 days.
- A pass dates from when its question was set, and one that's dated in the future doesn't count.
- A custodian that gets `ERR damaged` has no more tasks on that piece in that visit, even if it's
  mended. The first later visit that finds it mended sends it or questions it in full.
- A marked master stays marked until it can be read whole, whatever the reason that it can't be.
- The example client answers `missing` for a piece that it can't read.
- A spot check covers at least 32 bytes, or all of a smaller piece.
- A custodian can't visit, and isn't in the report, until it has been assigned a matter.
- Taking away a custodian's token doesn't release it. Its copies count until their passes are old.
- The server won't start if staff and a custodian share a token.
- A connection is closed after five idle minutes, or if one request takes ten minutes to arrive.
