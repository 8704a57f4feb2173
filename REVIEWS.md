# Reviews

## 2027-01-08, at fd306ce
I ran the built server with the example client and on plain sockets, and found three bugs. `m` is
9,700 bytes in 20 pieces, and needs 1 copy. alpha and bravo hold it, and have each made two visits.

**Tried:** odd lines and the edges of each number; wrong roles and shared tokens; the same content
twice; masters that are empty, grown, missing, a folder, a pipe or behind a link; a store that's cut
short; two servers on one folder; a killed `restore`; full memory; forty 16 MiB pieces under a 300 MB
limit; and 65,536 pieces with 100 holders (`AUDIT` took 64 s, `REPORT` 4 s and a restart 10 s). Twelve
clients visited, fetched, audited and mended at once, while masters decayed and the server was killed
15 times. None of 43,000 fetches gave wrong bytes, no firm was blamed, and nothing panicked. I didn't
try a wrong clock, TLS or a full disk.

### Bugs
1. **A holder can fetch the answer to its open question, if it holds the same bytes twice.**
   - Input: upload one 9,700-byte file as `a` and as `b`, each needing 1 copy. Assign `a` to alpha and
     both to bravo, and have each visit twice. Delete bravo's folder, and send `AUDIT a`. bravo's `NEXT`
     gets `ASK id a 0 0 9700`, and its `GET a 0` gets `ERR unanswered`. It sends `GET b 0`, and answers
     from that reply.
   - Right: bravo doesn't pass. NOTES.md says that answering an open question from our bytes is against
     rules 1 and 5.
   - Seen: it gets the bytes, and then `OK right`. The findings say `bravo cleared=1 waiting=0 failed=0`,
     and `RELEASE alpha` gets `OK`. Two equal pieces of one matter give the same pass. Unlike the first
     gap below, the firm needs to fetch nothing until it has seen the question.
2. **Good masters are called damaged, and can't be mended, if a link leads to them.**
   - Input: stop the server, move data/pieces out of the data folder, as to a larger disk, leave a
     symbolic link in its place, and start it again. A link for data/pieces/m or for one master fails
     in the same way. One for the whole data folder works.
   - Right: the server uses the masters, or else refuses to start. Every file is whole and readable,
     and README.md says that a `PUT` of the original bytes takes a mark away.
   - Seen: it starts as usual. `restore m out` fails with `refused: damaged m 0`. After one visit by
     bravo, the report lists pieces 0 to 2 as `DAMAGED`, bravo's good copies are down to `verified=18`,
     and nobody can be released. A `PUT` of the right bytes gets `ERR down`, and so does a new upload.
     Only the log names the link. Moving the folder back, and a visit, put it all right.
3. **An `upload` that's given a folder uses up the matter's name for good.** This is minor.
   - Input: `upload acme case 1 30`, where `case` is a folder, and then `upload acme case.tar 1 30`.
   - Right: the first can't read a byte, so it fails and changes nothing. The second succeeds.
   - Seen: the first fails with `Is a directory`, and the second with `refused: exists`. The report
     keeps `MATTER acme verified=0 required=1 short=1 pieces=1 uploaded=0`, which can't be deleted.

### Gaps for the owner to decide
I saw each of these. README.md or NOTES.md names all but the last two.
- **A firm that keeps nothing can pass an audit.** After `AUDIT m`, bravo fetched all 20 pieces into
  memory and visited. It got `cleared=20 failed=0` and `wrong=0`, and `RELEASE alpha` got `OK`. Nothing
  then shows the fetches. Should they be reported, or limited?
- **A release doesn't read the masters.** With master 5 and bravo's piece 5 both lost, and neither yet
  noticed, `RELEASE alpha` got `OK`. alpha had the last copy, and its `PUT` then got `ERR denied`.
  Should a release need a recent audit?
- **A firm that hangs up on a question still counts for an hour.** bravo lost everything and left its
  first question unanswered, and `RELEASE alpha` got `OK`.
- **`ERR unanswered` also stops an honest firm.** If its visit broke off at a question on a lost piece,
  its `fetch` of that piece is refused until it visits again. The ticket says "any piece".
- **A piece that has grown passes even an audit.** With two bytes added to bravo's piece 5, it was
  cleared and alpha was released. When master 5 was then lost, bravo's client couldn't mend it.
- **A piece that's lost everywhere** keeps both holders from being released, and staff can't override that.
- **A store that's cut short starts from its earlier records.** With data/state.1 cut to half of its
  records, the released alpha was a holder again and bravo was gone. The log spoke only of 21 bytes.
  That's the store library's recovery. It does refuse a file that's empty or missing.
- **`upload` doesn't notice that its file is still being written.** A 200 MiB file grew by 1 MiB on its
  way up. The command succeeded with the first 200, and running it again got `refused: exists`.
