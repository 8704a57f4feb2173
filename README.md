# Archive Spot Checks

This TCP server helps a legal department keep its case archives intact at outside storage firms for
years. It hands each archive to the firms in pieces, quizzes them on random stretches later, and resends
whatever has decayed. Its report shows how many good copies each archive has, and whether a firm can
safely be let go.

## The words used here
- A **matter** is one case's archive, cut into numbered **pieces**. The department's **staff** upload it,
  and set its **terms**: how many copies it needs, and for how many days a right answer counts.
- A **master** is the server's own copy of a piece, which it sends out and judges answers against.
- A **custodian** is a storage firm. It's a **holder** of each matter that staff have assigned to it,
  until they **release** it from all of them for good.
- In a **visit**, a custodian calls the server and does one **task** after another. Each task is to store
  a piece, or to answer a question by hashing some of its bytes.
- A holder's copy of a piece is **verified** if it passed its latest question within the matter's days.
  It stops counting when a nearby piece fails, when its holder fetches the piece, or when a question on
  it has gone unanswered for an hour.

## Try it
Run this in bash, from the project's top. examples/client.py is a client for staff and custodians.

    stet build
    demo=$(mktemp -d)
    staff=$(openssl rand -hex 16) alpha=$(openssl rand -hex 16) bravo=$(openssl rand -hex 16)
    STAFF_TOKENS=legal:$staff CUSTODIAN_TOKENS=alpha:$alpha,bravo:$bravo \
      tmp/main --listen 127.0.0.1:7400 --data $demo/data &
    sleep 1
    as() { TOKEN=$1 examples/client.py 127.0.0.1:7400 "${@:2}"; }

    # Upload a matter that needs 1 copy, verified within 30 days, and assign it to two firms.
    head -c 3000000 /dev/urandom > $demo/acme.tar
    as $staff upload acme $demo/acme.tar 1 30
    as $staff assign acme alpha
    as $staff assign acme bravo

    # One of bravo's pieces decays, and alpha can't go until the repair has passed a question.
    as $bravo visit $demo/bravo   # received=3 right=0 wrong=0
    echo rot > $demo/bravo/acme/00000
    as $bravo visit $demo/bravo   # received=1 right=2 wrong=1
    as $staff release alpha       # refused: short acme 0
    as $bravo visit $demo/bravo   # received=0 right=2 wrong=0

    # Check every byte, release alpha, and get the archive back.
    as $staff audit acme
    as $bravo visit $demo/bravo   # received=0 right=3 wrong=0
    as $staff release alpha
    as $staff restore acme $demo/back.tar
    as $staff report              # MATTER acme verified=1 required=1 short=0 ...
    kill $!

Run the client with no arguments to list all that it does.

## Running the server
Beyond one machine, add `--tls-chain FILE --tls-key FILE`, or tokens and archives travel in the clear.
Tokens and certificates are read at startup.

The data folder holds the store of records, and the masters in pieces/. A backup needs both. To change
disks, stop the server, move the whole data folder, and leave a symbolic link to it. The server won't
start if a link inside the data folder leads to masters elsewhere.

## How it works
### Visits
The server sets a custodian one task at a time, in this order:
1. Pieces whose masters are damaged, or were when it last visited.
2. Questions on the whole of each piece that an earlier visit sent, or that the custodian has fetched.
3. Questions on the whole of each piece that's waiting in an audit.
4. Spot checks on the tenth of its pieces that have gone unchecked the longest. Each covers a random
   eighth to a quarter of the piece.
5. Repairs, and then the pieces of any new matter.

After a wrong answer, the two pieces on each side are questioned in full straight away, and each one that
fails widens the search again. A task stands until it's done, even across a reconnection or a restart.
Choose a matter's days to cover ten visits, such as 90 for custodians that call weekly.

### Damaged masters
When the server finds that a master has decayed or can't be read, it **marks** the piece. A marked piece
isn't sent or questioned, and no holder of its matter can be released. The mark goes when staff or a
holder `PUT` the original bytes, or when the server next reads the file and finds it restored.

Meanwhile, each visit asks its custodian once for its copy, by replying `ERR damaged matter piece` to a
`NEXT` or an `ANSWER`. That reply is called a **request**. It sets aside any task on the piece until a later
visit, and this visit goes on with the other pieces. The example client offers its copy by itself.

### Audits
A spot check can miss a flipped bit for hundreds of visits, so staff can order an **audit** of a matter.
Each holder's copies are then **waiting**, until each is **cleared** by passing a new question on the whole
piece. Visits that begin after the order set those questions. A waiting copy is still verified, but doesn't
count toward anyone's release.

A waiting copy has **failed** if it gives a wrong answer, or if its holder fetches the piece when no
delivery or repair is owed. It stays in the audit's findings even once it's cleared. Another `AUDIT`
replaces the findings, so save them first if you need them.

### Fetches
With `GET`, staff can **fetch** any uploaded piece, and a holder any piece of its matters, unless it has a
question open. A holder's fetch is a repair, so its copy has to pass a question on the whole piece again.

The report counts each firm's fetches. A count that's near its number of pieces, or grows with each
visit, means that it's losing pieces or isn't keeping them, even with `wrong=0`. Neither the count nor a
failed copy that has been cleared stops a release, so look at both before you let another holder go.

## Limits
- A release reads no master, and can rest on a firm that's locked out or has just hung up. Staff should
  finish an audit first.
- A pass shows only that the firm had the bytes when it answered. It may have just fetched them, or may
  delete them straight afterward.
- Neither an `ASSIGN` nor a matter's terms can be taken back. Nor can an upload, so make sure that the file
  is finished first.
- Damage is found only when a master is read, for a delivery, an answer or a fetch. A piece that's lost
  everywhere keeps its holders from being released.
- A piece that has grown still passes. Cut it to its size to rebuild an archive or to mend a master.
- A firm with a token can use up the connections, so take away a released firm's token.
- A token that has a space, or is too long for a line, can never sign in.
- Ordering an audit of 65,536 pieces holds up other changes for up to a second for each holder. It can need
  ten times the usual memory, such as 200 MB for three holders. If that's short, the connection is reset,
  and the audit isn't ordered.
- A `REPORT` that runs short of memory has its connection reset, which also stops `restore`.
- A store that's cut short starts from its earlier records.
- The server trusts its clock. One that's set back revives old passes, and a pass from one that ran ahead
  counts once its date comes.

## The protocol
A command is a line of words, of up to 1,024 bytes. The first is `STAFF token` or `CUSTODIAN token`, which
gets `OK`. Names are 1 to 64 of `a-z 0-9 - _`, hashes are SHA-256 in lower-case hex, and pieces count from 0.

| Staff send | Reply |
|-|-|
| `OPEN matter size piece-size copies days` | `OK pieces uploaded`. Up to 65,536 pieces of up to 16 MiB |
| `PUT matter piece size hash`, and then the bytes | `OK`. Pieces go up in order |
| `GET matter piece` | `OK size hash` and then the bytes, or `ERR missing`, or `ERR damaged matter piece` |
| `ASSIGN matter custodian` | `OK`, once the whole matter is uploaded |
| `RELEASE custodian` | `OK`, `ERR damaged matter piece` for its first mark, or else `ERR short matter piece`, or else `ERR unaudited matter piece` |
| `AUDIT matter` | `OK`, or `ERR unheld` if it has no holder |
| `FINDINGS matter` | `OK n`, and then n lines, or `ERR missing` if it was never audited |
| `REPORT` | `OK n`, and then n lines |

| Custodians send | Reply |
|-|-|
| `VISIT` | `OK number`. It begins a visit, or resumes one |
| `NEXT` | `SEND id matter piece size hash` and then the bytes, `ASK id matter piece offset length`, or `DONE number` |
| `GOT id`, once a piece is stored | `OK` |
| `ANSWER id hash`, or `ANSWER id missing` | `OK right` or `OK wrong` |
| `PUT matter piece size hash`, and then the bytes | `OK`, if it holds the matter and these are the original bytes |
| `GET matter piece` | As for staff, with no `GOT`. `ERR denied` unless it holds the matter. While it has any question open, it gets `ERR unanswered` in place of the piece |

An answer is the hash of the id's 32 characters followed by the bytes that were asked about.

A refusal is `ERR word`, and src/rejection.stet explains the words. The connection closes after
`ERR syntax` or a failed sign-in. There are two more refusals:
- `ERR down` means that the server's disk failed it, or that its memory is too full for more records.
  Every command is safe to send again, and gets `ERR stale` or `ERR away` if the first one had already
  ended its task or its visit. A second `AUDIT` starts the audit again.
- `ERR damaged matter piece` means that the piece is marked. In a visit, a custodian goes on with `NEXT`.

The report begins with a line for each matter and each custodian:

    MATTER acme verified=1 required=1 short=0 pieces=3 uploaded=3 custodians=bravo
    CUSTODIAN alpha verified=0 pieces=0 visits=0 wrong=0 release=done
    CUSTODIAN bravo verified=3 pieces=3 visits=3 wrong=1 fetched=1 release=no short=acme/0

A matter's `verified` is the number of verified copies of its weakest piece, and `short` is how many
pieces have too few. A custodian's `fetched` is left out while it's 0. Its `release` is `yes`, `done`, or
`no` with a piece that prevents it, as in `damaged=acme/0`, `short=acme/0` or `unaudited=acme/0`.

Each audited matter then has a line `AUDIT matter ordered=YYYY-MM-DD waiting=W failed=F`, whose date is
in UTC and whose numbers count copies. The report ends with a line `DAMAGED matter piece` for each mark,
by matter name and then by piece number.

The findings have a line `HOLDER name cleared=C waiting=W failed=F` for each firm that held the matter at
the order, and then `FAILED name piece` for each failed copy, by name and then by number.

## What's proved
`stet prove --thorough` proves these rules. With `--list-claims`, it lists every claim in its exact words.

**Answers and visits**
- A copy passes exactly when its custodian gives the right hash for the open question, which is never
  judged against a damaged master. After a wrong answer, a repair is owed and the two pieces on each
  side stop counting. The verdict is saved before it's told.
- A piece that was sent counts only once it passes a question on all of it, in a later visit.
- A task stands until it's done, its piece is requested or its custodian is released.
- No copy goes ten of its holder's completed visits without a question or a request.
- A visit isn't completed while a piece is owed or a wrong answer's neighbor is unchecked, unless it has
  requested that piece. It has at most seven tasks for each piece, and the records accept every valid step.

**Damaged masters**
- A piece is marked only after a failed read, and unmarked only after a good read or a saved `PUT`.
- No task is set on a marked piece, and a visit isn't completed until it has requested each one, just once.
- A request is neither a pass nor a wrong answer.

**Audits**
- An order makes every holder's copies of the matter wait, and changes no task or count of verified copies.
- A copy is cleared only by passing a question on the whole piece that was set after the order. An answer
  or a fetch fails it exactly as described above, and neither can undo that.
- A visit that began after the order leaves a copy waiting only if that piece was sent, fetched or
  requested in it.

**Archives and fetches**
- A matter's terms, and the size and hash on record for a piece, never change. A `PUT` writes a master
  only if its bytes have its hash, and match any piece that's on record.
- A `GET` gives a piece only to staff or a holder, and gives the size and hash on record.
- A holder gets the bytes only once its fetch is saved and counted, and the report shows that count. No
  fetch is saved while the holder has a question open.

**The report and releases**
- A release goes through exactly when none of the custodian's matters has a mark, and each of their pieces
  has enough verified copies among the other holders, leaving out any that are waiting. No other command
  can drop a holder and leave too few.
- The report works out `verified`, `short` and `pieces` correctly, as the findings do each firm's numbers.
  It says `release=yes` exactly when the custodian hasn't been released and could be.
- A custodian's counts of visits, wrong answers and fetches never go down.

**Confidentiality**
- Only staff assign, release, order an audit, or see the report or the findings. A release is final, and
  that custodian's later commands are refused.
- A custodian's replies depend only on its own record and copies, and on the terms, pieces and marks of
  its own matters. This leaves out timing, `ERR busy`, `ERR down`, and what it can infer from being released.

The proofs are about the server's records, and not about what's still on anyone's disk. They trust the
store library, and leave out commands that panic or run out of memory. Many rely on the records agreeing
with each other. That's proved of a new server and of every change, but isn't checked when data is loaded.

That a piece matches its hash is checked at run time, whenever it's uploaded, sent, fetched or used to
judge an answer.

## What's only tested
`stet test --thorough --scripts` runs the tests. They are all that checks the following:
- **Connections:** commands are parsed, sign-in finds the right caller, and TLS works. Each command is
  passed on with the current time, and gets its reply in the right words, with the right refusal first.
- **Uploads:** the right ones are accepted, and the data folder is private.
- **Visits:** tasks come in the order above, with their share of spot checks, and IDs and stretches vary.
  A visit gets past each marked piece. The question after a fetch comes in the right visit, and a visit
  that was under way at an order sets no audit questions.
- **Masters:** a bad read does lead to a mark, a good master isn't called damaged, and a restored file
  loses its mark. Staff's fetch changes nothing else, and bad links are refused at startup.
- **The report:** each value is under its own label, an audit lists the right firms and totals, and a
  refused release names the right short or unaudited piece.
- **Failures:** the server survives races between clients, crashes and disk faults, and opens data from
  earlier versions.
- **The example client:** it does its jobs, and `restore` never changes who can read an existing file.

## The code
NOTES.md has the rules that must always hold, and the finer points of behavior.

| Files in src/ | Their job |
|-|-|
| main, talk, protocol, rejection | Start the server, handle a connection, parse its commands and name its refusals |
| access | Decides who may sign in, and who may send or fetch a piece |
| state | Holds the tables, and the rules for every change to them |
| matters, custodians, names | Define the rows and the words in them |
| copies | Holds the whole life of one copy |
| uploads, custody, audits, fetches | Open and fill a matter, assign and release, order an audit, and record a fetch |
| visits, schedule, queues | Set a visit's tasks, choose the next piece, and find it in the indexes |
| questions, verdicts, replies, requests | Draw a question, judge its answer, record a reply, and make a request |
| masters, damage, master_io | Keep the masters' files, keep their marks, and keep the two in step |
| report | Writes the report and the findings |
| consistency, progress | Prove that the tables fit together and that visits end. They cover a new command by themselves |
| acceptance, privacy | Prove that valid replies are taken and that nothing leaks. A new command needs a function in each |

src/main.tests and src/scenes/ test the whole server on a simulated machine, with a file for each subject.
They share helpers.tests and firm.tests, and long_runs.tests compares the server with the model in
auditor.tests. The scripts in test/ run the built server with the example client, and share harness.py.
Those in slow/ try the largest sizes, and are run by hand.
