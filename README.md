# Archive Spot Checks

A TCP server that hands legal archives to outside custodians in pieces, quizzes them on random
stretches later, and resends whatever has decayed. Its report shows how many recently verified copies
each matter has, and whether a custodian can be released.

## Try it
`stet build` writes the server to tmp/main. examples/client.py is a client for staff and custodians.

    staff=$(openssl rand -hex 16) alpha=$(openssl rand -hex 16) bravo=$(openssl rand -hex 16)
    STAFF_TOKENS=legal:$staff CUSTODIAN_TOKENS=alpha:$alpha,bravo:$bravo \
      tmp/main --listen 127.0.0.1:7400 --data tmp/demo/data &
    sleep 1
    as() { TOKEN=$1 examples/client.py 127.0.0.1:7400 "${@:2}"; }

    head -c 3000000 /dev/urandom > tmp/demo/acme.tar
    as $staff upload acme tmp/demo/acme.tar 1 30  # It needs 1 copy, verified within 30 days.
    as $staff assign acme alpha
    as $staff assign acme bravo
    as $bravo visit tmp/demo/bravo                # received=3 right=0 wrong=0
    echo rot > tmp/demo/bravo/acme/00000
    as $bravo visit tmp/demo/bravo                # received=1 right=2 wrong=1
    as $staff release alpha                       # refused: short acme 0
    as $bravo visit tmp/demo/bravo                # received=0 right=2 wrong=0
    as $staff release alpha
    as $staff report
    kill $!

Beyond this machine, add `--tls-chain FILE --tls-key FILE`, or tokens and archives travel in the
clear. Tokens are read at startup. The data folder holds the records and a master of every piece.

## A visit
The server sets a custodian one task at a time, in this order:
1. Questions on the whole of each piece that an earlier visit delivered or repaired.
2. Spot checks on a tenth of its pieces, taking those that have gone unchecked the longest. Each
   covers a random eighth to a quarter of the piece.
3. Repairs, and then the pieces of any new matter.

After a wrong answer, the two pieces on each side are questioned in full straight away, and each of
those that fails widens the search again. A task stands until it's done, even across a reconnection
or a restart, so a visit can be resumed and a question can't be swapped for another.

A copy is *verified* if it passed its latest question within the matter's days. It stops counting
while a neighbor's failure has it in doubt, or once a question on it has gone unanswered for an hour.
Choose days that cover ten visits, such as 90 for custodians that call weekly.

## The protocol
A request is a line of words. The first is `STAFF token` or `CUSTODIAN token`, which gets `OK`. Names
are 1 to 64 of `a-z 0-9 - _`, hashes are SHA-256 in lower-case hex, and pieces count from 0.

| Staff send | Reply |
|-|-|
| `OPEN matter size piece-size copies days` | `OK pieces uploaded`. Up to 65,536 pieces of up to 16 MiB |
| `PUT matter piece size hash`, and then the bytes | `OK`. Pieces go up in order |
| `ASSIGN matter custodian` | `OK`, once the whole matter is uploaded |
| `RELEASE custodian` | `OK`, or `ERR short matter piece` |
| `REPORT` | `OK n`, and then n lines |

    MATTER acme verified=1 required=1 short=0 pieces=3 uploaded=3 custodians=bravo
    CUSTODIAN alpha verified=0 pieces=0 visits=0 wrong=0 release=done
    CUSTODIAN bravo verified=3 pieces=3 visits=3 wrong=1 release=no short=acme/0

A matter's `verified` is the number of verified copies of its weakest piece, and `short` is how many
pieces have too few. A custodian's `release` is `yes`, `done`, or `no` with a piece that prevents it.

| Custodians send | Reply |
|-|-|
| `VISIT` | `OK number`. It begins a visit, or resumes one |
| `NEXT` | `SEND id matter piece size hash` and then the bytes, `ASK id matter piece offset length`, or `DONE number` |
| `GOT id`, once a piece is stored | `OK` |
| `ANSWER id hash`, or `ANSWER id missing` | `OK right` or `OK wrong` |

An answer is the hash of the id's 32 characters followed by the bytes that were asked about.

A refusal is `ERR word`, and src/rejection.stet explains the words. The connection closes after
`ERR syntax` or a failed sign-in. There are two more:
- `ERR down` means that the server's disk failed it. Every request is safe to send again, and gets
  `ERR stale` or `ERR away` if the first one had already ended its task or its visit.
- `ERR damaged matter piece` means that the server's own master has decayed. The visit can go on once
  staff, or any custodian of that matter, `PUT` the original bytes.

## What's proved
These take the store library's word for its tables and indexes.
- A copy becomes sound only by closing a question that was open on it, so a repair alone never does.
  A wrong answer marks that copy as decayed, and makes none sound. Judging a checksum is only tested.
- No copy goes ten of its custodian's completed visits without a question, counting from its last
  question or its delivery. That visits do end, and the order of their tasks, are only tested.
- A release goes through exactly when every piece of the custodian's matters has enough verified
  copies among the other holders, and no other command can drop a holder and leave too few. A copy
  is counted only if it's sound and its pass is within the matter's days.
- The record of a piece's size and hash, and a matter's terms, never change.
- A spot check stays inside its piece.

**Checked at run time:** no question is open on a piece that's waiting to be sent, no holder is
listed twice, and a master matches its hash whenever it's sent or used to judge an answer.

**Only tested:** sign-in and who may do what, the protocol, the report's lines, widening, how spot
checks are spread, races between clients, and recovery from crashes and disk faults. TLS is tried by
test/run.py, and slow/most_pieces.py times a matter with the most pieces allowed.

## The code
talk.stet handles a connection, with protocol.stet and access.stet. uploads.stet, custody.stet and
visits.stet carry out the requests on the tables in state.stet, which also has the rules for every
change. copies.stet has the life of one copy, and masters.stet the files.
