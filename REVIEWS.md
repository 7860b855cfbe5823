# Reviews

## 2027-01-06, at c3e023a (after RELO)

### Bugs
**1. A bad roster line that isn't UTF-8 is refused without its number.** This is minor: the old roster
stays in use, and nothing is lost.
- Input: `printf '5551001 li\n5551002 jos\xe9\n' > roster.txt`, which is "josé" as a Windows-1252
  editor saves it. Then send `RELO`, or start the server.
- Right answer: a 554 with `line 2`. The ticket and README.md say that a bad line is given as `line N`,
  and NOTES.md says that a bad roster stops startup "with exit code 2 and the line's number". The same
  name in UTF-8 does get `line 2`.
- What it did: RELO got `554 Roster not reloaded, the file could not be read`, though the file is
  readable. The log, and startup with exit code 2, said only `"roster.txt": it isn't UTF-8 text`.
  Such a byte in a comment (`# soir\xe9e`) does the same, though README.md says comments are skipped.

### For the owner to decide
- **An empty roster is accepted.** RELO on an empty file, or a link to /dev/null, gets `250 0 pagers`,
  and then no desk can page anyone. So does `# evening\r5551001 li\r5551002 jo\r`, whose lines end in
  CR alone. A file that's cut short within a name (`5551001 l`) is accepted too, with the wrong name.
- **Whatever is joined to a command's first four letters is dropped.** `MESS:Room 4`, or `MESS` and
  then a no-break space and `Room 412`, gets 250, though "Room" is read as part of the command.
  `RELOother.txt` reloads the usual file.
- **One MOVE can fail when memory is full.** With `STET_MEMORY=64M`, hold three sends of 1,000 pages
  with 1,024-byte messages, and send due pages to stuck outboxes until 554. Then RELO, LIST and a MOVE
  of one held send. The connection was reset with no reply, six times of six. The server stayed up, and
  the send kept its old time. A MOVE without the RELO and LIST worked, as did all three in the 512 MB
  that README.md asks for, but it warns only of "many large sends in a burst".
- **A queue file that something else cuts short loses accepted pages.** With half of data/state.1's
  records cut off, the server started with 1 of 20 held sends, and only logged that it had removed an
  incomplete line. That's the store's recovery. With the file emptied, it refused to start.
- **Stuck outboxes can stop everyone's pages,** as NOTES.md says. Once they had filled the queue, a due
  page for an attendant whose outbox was fine got 554.

### Tried, and found right
- RELO on a BOM, CR LF, zeros, a folder, and links that dangle, loop or lead elsewhere.
- Odd commands and messages, lines of 4,096 and 4,097 bytes, and junk that's pipelined after SEND.
- Holds at both clock changes, on leap days, and at the ends of the years and offsets.
- 100,000 holds that end within two seconds, for 1, 20 and 1,000 attendants, once with the server down
  at the time. The outbox that was checked was in order, and a due page took 0.6 s at most.
- RELO, LIST, MOVE and CANC with 200,000 pages queued in 512 MB, and a kill and restart then.
- Six desks sending and four reloading at once, through 199 rosters and six kills or shutdowns. Once the
  queue had drained, each of 71,775 accepted pages had arrived once, and none went by an older roster.
- A second server on the same data, the data folder removed in use (421), one folder for both data and
  outboxes, an outbox that's a pipe or a link to another, and 800 open connections.

## 2027-01-06, at 58df0a9 (a second look: clocks, full disks, memory and upgrades)

### Bugs
**1. One attendant's holds can keep another's accepted page from going out at its time.** It takes a
stuck outbox, and less memory than the 512 MB that a full queue needs. The page is late, and not lost.
- Input: `STET_MEMORY=256M`, a roster of `1 maria` and 1,000 pagers for sam, and a folder at
  outbox/sam.jsonl. T is 40 s ahead. Send Maria `Room 412`, held until T + 10 s. Make 99 sends of 1,024
  bytes to all of Sam's pagers, held until T, and then more with no hold until 554 (61 are accepted).
- Right answer: Maria gets Room 412 at T + 10 s. It was accepted first, and her outbox is fine. SPEC.md
  says that a held page never blocks one that's due. README.md says that with less memory the server
  "takes fewer pages", and nothing says that those it has taken may stop going out.
- What it did: she had nothing three minutes after its time, four times of four. LIST didn't show the
  send, and CANC and MOVE got 550. The log never named her, and said `held is stuck at row alias:…`
  and `memory is full, so nothing was saved`. A restart delivered it at once.
- In 64 MB, with 64-character pager IDs and holds until 554, it was stuck three times of three, until
  the other outboxes were mended two minutes later. It was on time in 512 MB, in 256 MB with only 20
  held sends, and in 64 MB with short IDs or with no stuck outbox.

### For the owner to decide
- **A restart in too little memory looks healthy, and delivers nothing.** With 29 held sends like
  Sam's above, and good outboxes, the server said `listening` in 40 MB, and had delivered no page three
  minutes after their time. A CANC, which would free memory, reset the connection. In 32 MB it said
  `listening`, and greeted nobody. The log shows the failures, and a restart with more memory cured it.
- **Only a line that's read as a HOLD can bar a send.** `HOL 990101120000 +0000` gets 500, and a SEND
  that's pipelined after it pages at once.
- **A hold may be any distance in the past.** `HOLD 070127120000`, which is tomorrow noon with the day
  first, is read as 2007. It gets `250 Delayed messaging selected`, and the page goes out at once.
- **Very many locked outboxes do delay others.** With 1,000 locked, a due page for someone else took
  up to 5 s with 1,024 file descriptors, and up to 15 s in 64 MB. With 100 locked, it took 2 s at most.
- **If `--outbox` is a link and its folder is moved away, no new folder is made,** though NOTES.md says
  that the folder may be moved. The page is accepted, and each try logs `no such file or folder`.

### Tried, and found right
- In simulation, the clock set back by 30 s to ten years, or forward by an hour or ten years, and then
  put right, with a stuck outbox and holds, and with and without a power failure at each step.
- In simulation, a disk that's full or failing for four minutes as a hold ends. With a real limit on
  file size, SEND, CANC and MOVE got 554 and a torn outbox line was mended. No page was lost or repeated.
- Queues saved by 2129d3e and 0a51715 and killed, then listed, moved, canceled and delivered by this one.
- Thirteen settings of TZ, with holds in winter, summer and 2099. One that it can't use stops startup.
- A changed byte in the queue's file (it refuses to start), an outbox emptied in use, and the roster's
  folder replaced before a RELO.
- Desks that half close, or hang up without reading, every connection slot taken, and an unread log.
- 56,916 rounds of two held sends, LIST, RELO, CANC and MOVE on one connection. Each moved page reached
  the outbox that was checked once and in order, no canceled one did, and the server ended at 8 MB.
