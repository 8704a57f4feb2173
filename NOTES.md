# Notes

## Open questions about the spec
- **Does a short matter block the release of a custodian that never held it?** Here it doesn't, or
  each new upload would block every release. A matter that the custodian was assigned does block
  it, even if that custodian's own copies are already bad.
- **What is the "fixed number" of visits?** Ten, counted for each custodian separately.
- **How many copies are "too few", and how long is "recently"?** Staff give both for each matter.
- **How soon may a repaired piece be questioned?** At the custodian's next visit, and not in the one
  that repaired it. Custodians choose when they visit, so one that stores nothing could pass by
  visiting twice in a row. The report counts its wrong answers, which gives it away.

## Rules that must always hold
1. A repaired piece counts as sound only after passing a fresh question.
2. Every piece is questioned within ten of its custodian's completed visits.
3. A custodian is never released if that leaves a piece with too few verified copies.
4. The report counts a copy only if its custodian recently answered a question on it correctly, and
   hasn't failed one since.
5. A custodian can't dodge a question, by hanging up or by asking for the piece again.
6. An archive never changes once it's uploaded. Damage on our own disk is never sent to a custodian,
   or blamed on one.
7. A custodian gets only the matters that were assigned to it, and nothing once it's released.
