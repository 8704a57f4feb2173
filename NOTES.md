# Notes

## Open questions about the spec
- **Does a short matter block the release of a custodian that never held it?** Here it doesn't, or
  each new upload would block every release. A matter that the custodian was assigned does block
  it, even if that custodian's own copies are already bad.
- **What is the "fixed number" of visits?** Ten, counted for each custodian separately.
- **How many copies are "too few", and how long is "recently"?** Staff give both for each matter.
- **How soon may a repaired piece be questioned?** At the custodian's next visit, and not in the one
  that repaired it. Custodians choose when they visit, so one that stores nothing could pass by
  visiting twice in a row. The report counts its wrong answers, which gives it away.
- **What if a piece is lost everywhere, the server's master included?** Its custodians' visits stop
  at that piece with `ERR damaged`, since they can't be completed without questioning it. Their other
  copies then age out of the report. There's no command to write a piece off.

## Rules that must always hold
1. A repaired piece counts as sound only after passing a fresh question.
2. Every piece is questioned within ten of its custodian's completed visits.
3. A custodian is never released if that leaves a piece with too few verified copies.
4. The report counts a copy only if its custodian recently answered a question on it correctly, and
   hasn't failed one since.
5. A task stands until it's done, so a custodian can't dodge a question by hanging up or by asking
   for the piece again.
6. An archive never changes once it's uploaded. Damage on our own disk is never sent to a custodian,
   or blamed on one.
7. A custodian gets only the matters that were assigned to it, and nothing once it's released. No
   reply to it depends on a matter that was never assigned to it.
8. A custodian that does its tasks completes its visit, unless our own disk fails it.

## Other rules
- A release is final. To take a firm back, give it a new name. Its copies no longer count, and
  nothing tells it to delete them.
- A `NEXT` that was accepted just before a release still gets its reply, which may be a piece.
- A matter can't be deleted or taken from one custodian, and an empty archive is refused.
- A matter may require 1 to 100 copies, and its passes may count for 1 to 36,500 days.
- A pass dates from when its question was set, and one that's dated in the future doesn't count.
- A question that can't be judged because our master is damaged stays open. It isn't a wrong answer,
  but after an hour that copy doesn't count until it's answered.
- A spot check covers at least 32 bytes, or all of a smaller piece.
- A custodian can't visit, and isn't in the report, until it has been assigned a matter.
- Taking away a custodian's token doesn't release it. Its copies count until their passes are old.
- The server won't start if staff and a custodian share a token.
- A connection is closed after five idle minutes, or if one request takes ten minutes to arrive.
