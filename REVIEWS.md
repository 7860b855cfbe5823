# Reviews

## 2027-01-06, at c3e023a (after RELO)

### Bugs
**1. A bad roster line that isn't UTF-8 is refused without its number.** This is minor: the old roster
stays in use, and nothing is lost.
- Input: `printf '5551001 li\n5551002 jos\xe9\n' > roster.txt`, which is "josé" as a Windows-1252
  editor saves it. Then send `RELO`, or start the server.
- Right answer: a 554 with `line 2`. The ticket and README.md say that a bad line is given as `line N`,
  and NOTES.md says that a bad roster stops startup "with exit code 2 and the line's number". The same
  name in UTF-8 does get `line 2`.
- What it did: RELO got `554 Roster not reloaded, the file could not be read`, though the file is
  readable. The log, and startup with exit code 2, said only `"roster.txt": it isn't UTF-8 text`.
  Such a byte in a comment (`# soir\xe9e`) does the same, though README.md says comments are skipped.

### For the owner to decide
- **An empty roster is accepted.** RELO on an empty file, or a link to /dev/null, gets `250 0 pagers`,
  and then no desk can page anyone. So does `# evening\r5551001 li\r5551002 jo\r`, whose lines end in
  CR alone. A file that's cut short within a name (`5551001 l`) is accepted too, with the wrong name.
- **Whatever is joined to a command's first four letters is dropped.** `MESS:Room 4`, or `MESS` and
  then a no-break space and `Room 412`, gets 250, though "Room" is read as part of the command.
  `RELOother.txt` reloads the usual file.
- **One MOVE can fail when memory is full.** With `STET_MEMORY=64M`, hold three sends of 1,000 pages
  with 1,024-byte messages, and send due pages to stuck outboxes until 554. Then RELO, LIST and a MOVE
  of one held send. The connection was reset with no reply, six times of six. The server stayed up, and
  the send kept its old time. A MOVE without the RELO and LIST worked, as did all three in the 512 MB
  that README.md asks for, but it warns only of "many large sends in a burst".
- **A queue file that something else cuts short loses accepted pages.** With half of data/state.1's
  records cut off, the server started with 1 of 20 held sends, and only logged that it had removed an
  incomplete line. That's the store's recovery. With the file emptied, it refused to start.
- **Stuck outboxes can stop everyone's pages,** as NOTES.md says. Once they had filled the queue, a due
  page for an attendant whose outbox was fine got 554.

### Tried, and found right
- RELO on a BOM, CR LF, zeros, a folder, and links that dangle, loop or lead elsewhere.
- Odd commands and messages, lines of 4,096 and 4,097 bytes, and junk that's pipelined after SEND.
- Holds at both clock changes, on leap days, and at the ends of the years and offsets.
- 100,000 holds that end within two seconds, for 1, 20 and 1,000 attendants, once with the server down
  at the time. The outbox that was checked was in order, and a due page took 0.6 s at most.
- RELO, LIST, MOVE and CANC with 200,000 pages queued in 512 MB, and a kill and restart then.
- Six desks sending and four reloading at once, through 199 rosters and six kills or shutdowns. Once the
  queue had drained, each of 71,775 accepted pages had arrived once, and none went by an older roster.
- A second server on the same data, the data folder removed in use (421), one folder for both data and
  outboxes, an outbox that's a pipe or a link to another, and 800 open connections.
