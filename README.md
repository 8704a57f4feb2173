# Archive Spot Checks

A TCP server that hands legal archives to outside custodians in pieces, quizzes them on random
stretches later, and resends whatever has decayed. Its report shows how many recently verified copies
each matter has, and whether a custodian can be released. Staff can also order an audit, which checks
every byte of a matter. Staff can get an archive back, and a custodian can fetch a piece that it has lost.

## Try it
`stet build` writes the server to tmp/main. examples/client.py is a client for staff and custodians.

    staff=$(openssl rand -hex 16) alpha=$(openssl rand -hex 16) bravo=$(openssl rand -hex 16)
    STAFF_TOKENS=legal:$staff CUSTODIAN_TOKENS=alpha:$alpha,bravo:$bravo \
      tmp/main --listen 127.0.0.1:7400 --data tmp/demo/data &
    sleep 1
    as() { TOKEN=$1 examples/client.py 127.0.0.1:7400 "${@:2}"; }

    head -c 3000000 /dev/urandom > tmp/demo/acme.tar
    as $staff upload acme tmp/demo/acme.tar 1 30  # It needs 1 copy, verified within 30 days.
    as $staff assign acme alpha
    as $staff assign acme bravo
    as $bravo visit tmp/demo/bravo                # received=3 right=0 wrong=0
    echo rot > tmp/demo/bravo/acme/00000
    as $bravo visit tmp/demo/bravo                # received=1 right=2 wrong=1
    as $staff release alpha                       # refused: short acme 0
    as $bravo visit tmp/demo/bravo                # received=0 right=2 wrong=0
    as $staff release alpha
    as $staff audit acme
    as $bravo visit tmp/demo/bravo                # received=0 right=3 wrong=0
    as $staff findings acme                       # HOLDER bravo cleared=3 waiting=0 failed=0
    as $staff restore acme tmp/demo/back.tar
    as $bravo fetch acme 1 tmp/demo/bravo
    as $staff report
    kill $!

Beyond this machine, add `--tls-chain FILE --tls-key FILE`, or tokens and archives travel in the
clear. Tokens and certificates are read at startup. The data folder holds the store of records, and
beside it, in pieces/, a master of every piece. A backup needs both. Data that this version has saved
can't be opened by one from before fetches were counted.

To change disks, stop the server, move the whole data folder, and leave a symbolic link to it. The server
won't start if pieces/, a matter's folder or a master is a link that leads out of the data folder, or even
out of the folder that it's in. It exits with status 2, names the link on standard error, and marks
nothing. Links are checked only at startup.

## An upload
The example client's `upload` fails before it opens the matter, unless FILE is a regular file that it can
read. If FILE's size or time of last change differs once a piece has been read, it says that the file
changed, and fails without sending that piece. The unfinished matter can't be assigned, and its name
stays taken. Only a file of the first size, which begins with the pieces that were sent, can finish it.
A writer that has paused can't be noticed, so make sure that FILE is finished first.

## A visit
The server sets a custodian one task at a time, in this order:
1. Pieces whose masters are damaged, or were when it last visited (see below).
2. Questions on the whole of each piece that an earlier visit delivered or repaired, or that the
   custodian has fetched (see below).
3. Questions on the whole of each piece that's waiting in an audit (see below).
4. Spot checks on a tenth of its pieces, taking those that have gone unchecked the longest. Each
   covers a random eighth to a quarter of the piece.
5. Repairs, and then the pieces of any new matter.

After a wrong answer, the two pieces on each side are questioned in full straight away, and each of
those that fails widens the search again. A task stands until it's done, even across a reconnection
or a restart, so a visit can be resumed and a question can't be swapped for another.

A copy is *verified* if it passed its latest question within the matter's days. It stops counting
while a neighbor's failure has it in doubt, once its custodian has fetched the piece, or once a question
on it has gone unanswered for an hour. Choose days that cover ten visits, such as 90 for custodians
that call weekly.

## A damaged master
When the server finds that its own master of a piece has decayed or can't be read, it *marks* the
piece. The report lists the mark, and no holder of that matter can be released. The mark goes when
staff or a holder `PUT` the original bytes, or when the file has been restored and a holder visits or
the piece is fetched.

A marked piece isn't sent or questioned. Instead, each holder gets `ERR damaged matter piece` once in
each visit, in reply to a `NEXT` or to an `ANSWER` that can't be judged. That's a *request* for its
copy, and it sets aside any task on the piece. The visit goes on with the other pieces, and leaves
that one alone even if it's mended. The first later visit that finds the master whole sends the piece
if it's owed, and otherwise questions it in full.

A request is neither a pass nor a wrong answer. If it set a question aside, that copy stops counting
until it passes one on the whole piece. Other copies count as before.

The example client offers its copy and carries on. If a master is still unmended, it prints its
counts, writes `damaged matter piece` to standard error for each one, and fails.

## An audit
A spot check can miss a flipped bit for hundreds of visits. `AUDIT matter` makes each of its holders'
copies *waiting*, until it's *cleared* by passing a question on the whole piece that was set after the
order. Every visit that begins after the order sets those questions, on top of its share of spot
checks, which go to other pieces. A copy that's owed, was sent or fetched in that visit or has a damaged
master follows the usual rules, and goes on waiting. A waiting copy has *failed* if it gives a wrong
answer, or if its holder fetches the piece when it isn't owed as a delivery or a repair. It then stays in
the findings even after it's cleared.

A waiting copy is still verified, but doesn't count toward anyone's release. A firm's own never hold
it back, and stop waiting once it's released. A firm that's assigned after the order isn't covered.
Another `AUDIT` replaces the last one and its findings, so save those first if you need them.

## Fetching a piece
With `GET`, staff can fetch any piece that has been uploaded, and a holder any piece of its matters,
during a visit or outside one. If the master is damaged, the piece is marked and the reply is
`ERR damaged matter piece`. That isn't a visit's request, and it sets no task aside.

While a holder has any question open, its `GET` of any piece gets `ERR unanswered`, on every connection.
`ERR denied`, `ERR missing` and `ERR damaged` come first. An open `SEND` stops no fetch.

A holder's fetch isn't a wrong answer, and puts no neighbor in doubt. But it is a repair, so:
- Its copy stops counting until it passes a question on the whole piece, in the next visit that it
  begins. But a fetch never puts off a question that's due: in the copy's tenth visit without one, or
  after a delivery, an earlier fetch, a neighbor's failure or a request.
- A piece that it's owed is still sent in a visit.

Fetches aren't limited, but each one that a holder is given is counted for good, and the report shows
the count as `fetched=N`. A firm needs to fetch only what it has lost. So a high count, near its number
of pieces or growing with each visit, means that it's losing pieces or isn't keeping them. It may be
answering from bytes that it has just fetched, even with `wrong=0`. Neither the count nor a failed copy
that has been cleared stops a release, so look at both before you let another holder go.

The example client checks each piece against its hash. Its `restore` takes the number of pieces from
the report, and builds the archive in a hidden `.part` file, which replaces FILE once it's whole. An
existing FILE keeps its owner, group, mode and access list, and meanwhile nobody else who can't read it
can read the hidden file. If they can't be kept, the command fails, and leaves FILE as it was. The client
can read access lists only on Linux, so elsewhere, restore to a new name.

## Limits
- An order is saved as one change to every copy that it covers, and other changes wait for it. For
  65,536 pieces that takes half a second to a second for each holder. Meanwhile the server can need
  ten times its usual memory, such as 200 MB for three holders. If that's short, the connection is reset
  with no reply, and the audit isn't ordered.
- A pass shows only that the firm had the bytes when it answered. A firm that downloads, passes at a
  second visit straight away and then deletes everything counts until it's next questioned, or its
  passes are old. One that fetches its pieces ahead of each question needn't keep them in between. Its
  `fetched` shows that, but an audit fails only the very copies that it fetched after the order.
- A piece that has grown still passes, so whoever rebuilds an archive must cut each piece to its size.
  It has to be cut before it can mend a master, too.
- The server trusts its clock. A pass from a clock that ran ahead counts once its date comes.
- A piece that's lost everywhere keeps its holders from being released.
- Damage is found only when a master is read, for a delivery, an answer or a fetch. If the mark can't
  be saved, the reply is `ERR down`, and the damage shows only in the log until it's found again.
- If the example client is killed while it writes, it leaves a `.part` file, which can be deleted.

## The protocol
A request is a line of words. The first is `STAFF token` or `CUSTODIAN token`, which gets `OK`. Names
are 1 to 64 of `a-z 0-9 - _`, hashes are SHA-256 in lower-case hex, and pieces count from 0.

| Staff send | Reply |
|-|-|
| `OPEN matter size piece-size copies days` | `OK pieces uploaded`. Up to 65,536 pieces of up to 16 MiB |
| `PUT matter piece size hash`, and then the bytes | `OK`. Pieces go up in order |
| `GET matter piece` | `OK size hash` and then the bytes, or `ERR missing` |
| `ASSIGN matter custodian` | `OK`, once the whole matter is uploaded |
| `RELEASE custodian` | `OK`, `ERR damaged matter piece` for its first mark, or else `ERR short matter piece`, or else `ERR unaudited matter piece` |
| `AUDIT matter` | `OK`, or `ERR unheld` if it has no holder |
| `FINDINGS matter` | `OK n`, and then n lines, or `ERR missing` if it was never audited |
| `REPORT` | `OK n`, and then n lines |

    MATTER acme verified=1 required=1 short=0 pieces=3 uploaded=3 custodians=bravo
    CUSTODIAN alpha verified=0 pieces=0 visits=0 wrong=0 release=done
    CUSTODIAN bravo verified=3 pieces=3 visits=3 wrong=1 fetched=1 release=no short=acme/0

A matter's `verified` is the number of verified copies of its weakest piece, and `short` is how many
pieces have too few. A custodian's `fetched` is left out while it's 0. Its `release` is `yes`, `done`, or
`no` with a piece that prevents it, as in `damaged=acme/0`, `short=acme/0` or `unaudited=acme/0`.

Each audited matter then has a line `AUDIT matter ordered=YYYY-MM-DD waiting=W failed=F`, whose date is
in UTC and whose numbers count copies. The report ends with a line `DAMAGED matter piece` for each mark,
by matter name and then by piece number.

The findings have a line `HOLDER name cleared=C waiting=W failed=F` for each covered firm, and then
`FAILED name piece` for each failed copy, by name and then by number.

| Custodians send | Reply |
|-|-|
| `VISIT` | `OK number`. It begins a visit, or resumes one |
| `NEXT` | `SEND id matter piece size hash` and then the bytes, `ASK id matter piece offset length`, or `DONE number` |
| `GOT id`, once a piece is stored | `OK` |
| `ANSWER id hash`, or `ANSWER id missing` | `OK right` or `OK wrong` |
| `GET matter piece` | As for staff, with no `GOT`. `ERR denied` unless it holds the matter |

An answer is the hash of the id's 32 characters followed by the bytes that were asked about.

A refusal is `ERR word`, and src/rejection.stet explains the words. The connection closes after
`ERR syntax` or a failed sign-in. There are two more:
- `ERR down` means that the server's disk failed it, or that its memory is too full for more records.
  Every request is safe to send again, and gets `ERR stale` or `ERR away` if the first one had already
  ended its task or its visit. A second `AUDIT` starts the audit again.
- `ERR damaged matter piece` means that the piece is marked. In a visit, a custodian goes on with `NEXT`.

## What's proved
A copy is *sound* if it passed its latest question, and hasn't since been put in doubt or fetched by
its holder. A *request* is a visit's `ERR damaged`, as above. These gaps apply to all of the rules:
- The proofs are about the server's records. They don't show that a firm keeps its pieces, since it can
  answer from bytes that it has just fetched, or that a master is still whole since it was last read.
- Parsing commands, the wording of most replies, and the example client are only tested. So is that
  questions, audits and the report are given the current time.
- The proofs trust the store library, and leave out commands that panic or run out of memory.
- Many rely on the records agreeing with each other. That's proved of a new server and of every change,
  but isn't checked when saved data is loaded.

**Answers and repairs**
- A copy becomes sound exactly when its custodian gives the right checksum for the open question on it.
  After any other answer it's owed a repair, and the two pieces on each side are no longer sound.
- A checksum is judged only against bytes with the uploaded hash, so never against a damaged master.
  The custodian is told the verdict only once it's saved.
- The question after a `SEND` covers the whole piece, and is set in a later visit. No time has to
  pass in between. A spot check stays inside its piece, and covers at least an eighth.
- A task stands until it's done, its piece is requested or its custodian is released. Unless the
  piece is marked, asking again gets the same task. That never restarts the hour to answer.
- A new task's ID is drawn afresh for that `NEXT`. That IDs and stretches vary is only tested.

**Visits**
- A holder has a copy on record of each piece of its matters. None goes ten of its completed visits
  without a question or a request, counting from the last one or the delivery.
- A visit isn't completed while a piece is unsent, a repair is owed or a neighbor is in doubt,
  unless it has requested that piece.
- A spot check takes a sound copy that has gone the most visits without a question, leaving aside any
  that are marked or were requested.
- A visit has at most seven tasks for each of the custodian's pieces, whatever the answers are.
- A valid `VISIT`, `NEXT`, `GOT`, `ANSWER` or `ASSIGN` is accepted, so a custodian that does its tasks
  reaches `DONE`. That's proved of the changes to the records, and a failing disk can still stop a
  visit. That a connection passes each command on, and gets past each marked piece, is only tested.

**Damaged masters**
- No change takes a holder from a matter that has a mark. A release that's refused for one names the
  first, even if a piece is short too.
- A `NEXT` or an `ANSWER` gets `ERR damaged` only once the mark and the request are saved. A piece is
  marked only after a read of its master has failed, and unmarked only after a good read or a saved
  `PUT`. That a bad read does lead to a mark, and that a restored file loses it, are only tested.
- No task is set or repeated on a marked piece. A visit isn't completed until it has requested each
  one, and it never requests a piece twice. What a request put off is done or requested again by the
  end of the next visit, and a question on it covers the whole piece.
- A request sets aside no task on another piece, adds no wrong answer and gives no pass. It changes
  whether a copy counts only if it closes a question on that copy, which then stops counting.

**Audits**
- An order goes through exactly when the matter has a holder, and staff get `OK` only once it's saved.
  It makes each holder's copies of that matter wait afresh, and touches no other copy. It changes no
  task, nor whether any copy is verified.
- A copy is cleared only by passing a question on the whole piece, and only one that was set
  after the latest order that covered it. Until then a holder's copy goes on waiting. An answer makes
  a copy failed exactly when it's wrong and the copy is waiting, and a holder's fetch exactly when the
  copy is waiting and isn't owed. No answer or fetch undoes that.
- A visit that began after the order leaves a copy waiting only if that piece was sent, fetched or
  requested in it.
- A firm's numbers of cleared and waiting copies, and which ones failed, are worked out correctly.
  Which firms are listed, the report's totals and the printed lines are only tested. So is that a
  visit that was under way at the order sets no audit questions.

**Fetches**
- A `GET` that's answered with `OK` gives the size and the hash on record for the piece that was asked
  for, and then bytes with that hash. The hash is checked on every `GET`.
- It goes only to staff or to a holder of the matter. Anyone else is denied before a master is read.
- Staff are allowed any uploaded piece, and a holder any piece of its matters unless it has a question
  open. No fetch is saved while it has one, though the bytes of an earlier fetch may still be on their
  way. That an allowed piece does go out, and which refusal comes first, are only tested.
- A holder gets the bytes only once its fetch is saved, which adds one to its count of fetches. Its copy
  then doesn't count until it passes a new question on the whole piece. Which visit sets that question is
  only tested.
- Saving a holder's fetch changes no task, count of wrong answers or other copy, and clears no copy. The
  bounds under Visits hold whatever is fetched. That staff's fetch changes nothing but a mark is only
  tested.
- A `GET` gets `ERR damaged` only once the mark is saved, and never makes a request.

**The report and releases**
- A copy is counted exactly when it's sound, its pass is within the matter's days, and no question
  on it has been open for an hour. A pass or a question that's dated in the future stops it counting.
- A release goes through exactly when none of the custodian's matters has a mark, and every piece of
  them has enough such copies among the other holders, leaving out any that are waiting. No other
  command can drop a holder and leave too few. Staff get `OK` only for a release that went through.
  Whether a refusal says short or unaudited, and which piece it names, is only tested.
- A custodian's counts of visits, of wrong answers and of fetches never go down. Its line in the report
  shows its count of fetches whenever that isn't 0.
- The report has a line for each matter, custodian, audit and mark, and works out `verified`, `short`
  and `pieces` correctly. It gives `release=yes` exactly when the custodian hasn't been released, and
  could be at that moment. That it prints each value under its own label is only tested.

**Confidentiality**
- Only staff assign, release, order an audit, or see the report or any findings. A custodian's tasks
  are only about its own matters. A release is final, and that custodian's later commands are all
  refused, though one that was under way may finish. That sign-in finds the right caller is only tested.
- A custodian's replies depend only on its own record and copies, and on the terms, pieces and marks of
  its own matters. Uploads, audits and damage in other matters don't change them. Nor does a command by
  or about another custodian, unless it finds or mends damage to a matter that they share. This leaves
  out timing, `ERR busy` and `ERR down`, and what a custodian can infer from when staff release it.

**Archives**
- The record of a piece's size and hash, and a matter's terms, never change. The terms are those of
  the `OPEN` that was parsed.
- A `PUT` writes a master only if its bytes have its hash, and match the piece on record at that time,
  if there is one.
- If a master can't be read, it's called damaged, unless the fault can pass by itself, as a timeout
  can. It isn't proved that a good master is never called damaged. That does happen if it's moved behind
  a symbolic link while the server runs. The check on links at startup is only tested.

**Checked at run time:** no question is open on a piece that's waiting to be sent, no holder is
listed twice, and a piece matches its hash whenever it's uploaded, sent, fetched or used to judge an
answer.

**Only tested,** besides what's named above: which uploads are accepted, the order of a
visit's tasks, its share of spot checks, races between clients, and recovery from crashes and disk
faults. test/run.py tries TLS and the files' permissions, test/decay.py tries the example client on
damaged files, test/audit.py tries it on an audit, test/fetch.py tries its `restore` and `fetch`,
test/restore.py checks who can read a restored file, and test/upload.py uploads files that change.
test/links.py puts links in the data folder, and test/upgrade.py opens data from earlier versions.
slow/most_pieces.py times a matter with the most pieces allowed, and
slow/large_audit.py audits one that has twelve holders.

## The code
talk.stet handles a connection, with protocol.stet and access.stet. uploads.stet, custody.stet and
visits.stet carry out the requests on the tables in state.stet, which also has the rules for every
change. copies.stet has the life of one copy, queues.stet finds the next one, verdicts.stet judges an
answer, masters.stet has the files, and damage.stet has their marks. audits.stet orders an audit and
counts its findings. fetches.stet says who may fetch a piece, and what that does to a holder's copy.

Four files hold only proofs: consistency.stet (the tables fit together), progress.stet (visits end),
acceptance.stet (valid replies are taken) and privacy.stet. The first two cover any new command by
themselves, but the last two need a function for it.
