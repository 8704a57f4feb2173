# Reviews

## 2027-01-08, at fd306ce
I ran the built server with the example client and on plain sockets, and found three bugs. `m` is
9,700 bytes in 20 pieces, and needs 1 copy. alpha and bravo hold it, and have each made two visits.

**Tried:** odd lines and the edges of each number; wrong roles and shared tokens; the same content
twice; masters that are empty, grown, missing, a folder, a pipe or behind a link; a store that's cut
short; two servers on one folder; a killed `restore`; full memory; forty 16 MiB pieces under a 300 MB
limit; and 65,536 pieces with 100 holders (`AUDIT` took 64 s, `REPORT` 4 s and a restart 10 s). Twelve
clients visited, fetched, audited and mended at once, while masters decayed and the server was killed
15 times. None of 43,000 fetches gave wrong bytes, no firm was blamed, and nothing panicked. I didn't
try a wrong clock, TLS or a full disk.

### Bugs
1. **A holder can fetch the answer to its open question, if it holds the same bytes twice.**
   - Input: upload one 9,700-byte file as `a` and as `b`, each needing 1 copy. Assign `a` to alpha and
     both to bravo, and have each visit twice. Delete bravo's folder, and send `AUDIT a`. bravo's `NEXT`
     gets `ASK id a 0 0 9700`, and its `GET a 0` gets `ERR unanswered`. It sends `GET b 0`, and answers
     from that reply.
   - Right: bravo doesn't pass. NOTES.md says that answering an open question from our bytes is against
     rules 1 and 5.
   - Seen: it gets the bytes, and then `OK right`. The findings say `bravo cleared=1 waiting=0 failed=0`,
     and `RELEASE alpha` gets `OK`. Two equal pieces of one matter give the same pass. Unlike the first
     gap below, the firm needs to fetch nothing until it has seen the question.
2. **Good masters are called damaged, and can't be mended, if a link leads to them.**
   - Input: stop the server, move data/pieces out of the data folder, as to a larger disk, leave a
     symbolic link in its place, and start it again. A link for data/pieces/m or for one master fails
     in the same way. One for the whole data folder works.
   - Right: the server uses the masters, or else refuses to start. Every file is whole and readable,
     and README.md says that a `PUT` of the original bytes takes a mark away.
   - Seen: it starts as usual. `restore m out` fails with `refused: damaged m 0`. After one visit by
     bravo, the report lists pieces 0 to 2 as `DAMAGED`, bravo's good copies are down to `verified=18`,
     and nobody can be released. A `PUT` of the right bytes gets `ERR down`, and so does a new upload.
     Only the log names the link. Moving the folder back, and a visit, put it all right.
3. **An `upload` that's given a folder uses up the matter's name for good.** This is minor.
   - Input: `upload acme case 1 30`, where `case` is a folder, and then `upload acme case.tar 1 30`.
   - Right: the first can't read a byte, so it fails and changes nothing. The second succeeds.
   - Seen: the first fails with `Is a directory`, and the second with `refused: exists`. The report
     keeps `MATTER acme verified=0 required=1 short=1 pieces=1 uploaded=0`, which can't be deleted.

### Gaps for the owner to decide
I saw each of these. README.md or NOTES.md names all but the last two.
- **A firm that keeps nothing can pass an audit.** After `AUDIT m`, bravo fetched all 20 pieces into
  memory and visited. It got `cleared=20 failed=0` and `wrong=0`, and `RELEASE alpha` got `OK`. Nothing
  then shows the fetches. Should they be reported, or limited?
- **A release doesn't read the masters.** With master 5 and bravo's piece 5 both lost, and neither yet
  noticed, `RELEASE alpha` got `OK`. alpha had the last copy, and its `PUT` then got `ERR denied`.
  Should a release need a recent audit?
- **A firm that hangs up on a question still counts for an hour.** bravo lost everything and left its
  first question unanswered, and `RELEASE alpha` got `OK`.
- **`ERR unanswered` also stops an honest firm.** If its visit broke off at a question on a lost piece,
  its `fetch` of that piece is refused until it visits again. The ticket says "any piece".
- **A piece that has grown passes even an audit.** With two bytes added to bravo's piece 5, it was
  cleared and alpha was released. When master 5 was then lost, bravo's client couldn't mend it.
- **A piece that's lost everywhere** keeps both holders from being released, and staff can't override that.
- **A store that's cut short starts from its earlier records.** With data/state.1 cut to half of its
  records, the released alpha was a holder again and bravo was gone. The log spoke only of 21 bytes.
  That's the store library's recovery. It does refuse a file that's empty or missing.
- **`upload` doesn't notice that its file is still being written.** A 200 MiB file grew by 1 MiB on its
  way up. The command succeeded with the first 200, and running it again got `refused: exists`.

## 2027-01-08, at 98de708
A second review of the same code, which looked where the first didn't. I found two more bugs. `m`,
alpha and bravo are as above.

**Tried:** TLS, with bad keys, broken handshakes, pipelined 16 MiB fetches and a slow reader; writes
that fail as on a full disk, syncs that fail, and running out of open files, each followed by recovery;
audits under memory limits; one `NEXT` that clears marks on 960 MiB of masters; 700 silent strangers,
and 80 stalled `PUT`s; 30,000 matters among 30 firms (`REPORT` took 0.3 s); 400 visits with new matters,
audits and fetches of the oldest piece (none waited more than ten visits); two visits at once by one
firm; odd tokens, matter names and `--data` paths; and what `restore` does to a file that's already
there. I set the clock back only in the simulator. The disk faults were injected into the built server.

### Bugs
1. **An audit needs far more memory than README.md says, and gets no reply if it's short.**
   - Input: upload `big`, of 65,536 pieces of 64 bytes. Assign it to three firms, and have each visit
     twice. Restart with `STET_MEMORY=160M`. The log says `Data and code now use 19 MB`. Run `audit big`.
   - Right: `OK`. README.md says that the copies need "up to three times their usual memory", which is
     under 60 MB. It also says that the reply is `ERR down` when memory is too full for more records.
   - Seen: `failed: [Errno 104] Connection reset by peer`, again on a second try, and `findings big`
     gets `refused: missing`. It's the same at 64M, 100M and 128M, and it works at 200M, which is ten
     times the usual memory. With no limit, the process grows from 25 MB to 132 MB. The server stays
     up, and nothing is lost, but on a server that's sized by README.md the matter can't be audited.
2. **`restore` over an existing file changes who can read it.** This is minor.
   - Input: `out` has mode 640, and its group isn't the caller's main one, as after `chgrp legal out`.
     Run `restore m out`.
   - Right: the same people can read `out` as before, or else the command fails. It's a confidential
     archive, and the file had been restricted to one group.
   - Seen: it succeeds, and `out` has mode 640 with the caller's main group. So that group can read the
     archive, and the intended one can't. Likewise, a file whose ACL let one user read it, and its
     group nothing, loses the ACL and becomes readable by the group.

### Gaps for the owner to decide
I saw each of these. README.md or NOTES.md gives the rules behind the first four.
- **An `ASSIGN` to the wrong firm can't be taken back.** Straight after `ASSIGN secret cedar`, before
  cedar had a byte, `RELEASE cedar` got `ERR short secret 0`. cedar then downloaded the matter. Until
  another firm has verified copies, only a restart without its token stops it.
- **Mistyped terms can hold a firm for good.** After `upload x FILE 30 1`, with copies and days swapped,
  and `ASSIGN x alpha`, `RELEASE alpha` got `ERR short x 0`. It now takes 30 other firms to release it.
- **A release can rest on a firm that's locked out.** With bravo's token taken away, the report still
  said `verified=2`, with no sign of that, and `RELEASE alpha` got `OK`.
- **A clock that's set back revives old passes.** bravo's were 100 days old, and `RELEASE alpha` was
  refused. After a restart with the clock 80 days behind it got `OK`, though the store held later dates.
  Also, just after a step back of 30 s, the report said `release=no` and the release went through.
- **One firm, even a released one, can shut everyone out.** With `ulimit -n 1024`, the released alpha
  signed in 448 times and stayed idle. Staff and bravo then got `ERR busy`. Strangers couldn't do that.
  This was on loopback. The listener's guide says that an Internet address gets only half of the slots.
- **`restore` fails when memory is too full for a report.** With 143,000 matters filling a 100 MB limit,
  `REPORT` and `restore m out` had their connections reset, though a holder's `fetch` from `m` worked.
- **The server starts with a token that can never sign in.** One with a space in it, or of 1,020
  characters, always gets `ERR syntax`.
