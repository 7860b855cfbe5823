# Room attendant paging gateway

When a guest checks out, a hotel's front desk system uses this TCP server to page the attendants who
will clean the room. It speaks the Simple Network Paging Protocol (RFC 1861). The server queues each
page on disk, at once or *held* until a later time, and appends it to a file for that attendant, their
*outbox*, when it's due.

## Running it

    stet build
    printf '5551001 maria\n5551002 jo\n' > roster.txt
    tmp/main --listen 127.0.0.1:4444 --roster roster.txt --data data --outbox outbox

In another bash, in the same folder, page Maria now, and hold a page for Jo until 2099:

    exec 3<> /dev/tcp/127.0.0.1/4444
    printf '%s\r\n' 'PAGE 5551001' 'MESS Room 412 checked out' SEND >&3
    printf '%s\r\n' 'PAGE 5551002' 'MESS Room 415' 'HOLD 990101120000 +0000' SEND LIST QUIT >&3
    cat <&3
    sleep 1; cat outbox/maria.jsonl

That prints the replies and then Maria's outbox, with your own IDs and times. Jo has nothing yet.

    220 SNPP gateway ready
    250 Pager ID accepted
    250 Message OK
    250 Message queued 066476d99e84b8175ec1d16ea8d326ae
    250 Pager ID accepted
    250 Message OK
    250 Delayed messaging selected
    250 Message queued 066476d99e8c88dbff6d542fd1e4d865
    214 {"send":"066476d99e8c88dbff6d542fd1e4d865","message":"Room 415","sent_at":"2027-01-07T08:44:40.229Z","held_until":"2099-01-01T12:00:00.000Z","pagers":{"5551002":"jo"}}
    250 1 waiting
    221 OK, goodbye
    {"send":"066476d99e84b8175ec1d16ea8d326ae","pager":"5551001","message":"Room 412 checked out","sent_at":"2027-01-07T08:44:40.227Z"}

## Commands

| Command | What it does | Replies |
|-|-|-|
| `PAGE id` | Adds a recipient | 250, 550 if it isn't on the roster, 552 after 1,000 recipients |
| `MESS text` | Gives the message, of up to 1,024 bytes of UTF-8 | 250, 503 if there is one, 550 if it's invalid |
| `HOLD YYMMDDHHMMSS [+/-HHMM]` | Holds all of this send's pages until then. Without an offset from GMT, the time is in the server's zone (`TZ`) | 250, 503 if there is a different one, 550 if it's invalid |
| `SEND` | Queues the pages and starts again | `250 Message queued ID` once they're on disk, 503 without a recipient or a message or after a refused HOLD, 550 if a pager has left the roster, 554 if they can't be queued |
| `RESE` | Starts again | 250 |
| `LIST [text]` | Shows the first 100 waiting sends, or those whose message contains the text, by hold time and then as sent | A 214 line for each, then `250 N waiting` with the number that match. 550 if the text isn't UTF-8 |
| `CANC ID` | Withdraws all of a waiting send's pages | 250 once that's on disk, 550 if the ID is invalid or the send isn't waiting, 554 if it can't be saved |
| `MOVE ID time` | Gives all of a waiting send's pages a new hold time, written as for HOLD. One in the past ends the hold | As for CANC, and 550 if the time is invalid |
| `RELO` | Reads the roster file again, for every connection | `250 N pagers`, or 554 if the file can't be read or has a bad line, which it gives as `line N` |
| `HELP` | Lists the commands | 214 lines, then 250 |
| `QUIT` | Closes the connection | 221 |

Anything else gets 500, and so does a command whose word has anything but letters, such as `MESS412`.
If such a word begins with HOLD, it's a refused HOLD, and gets 550. A refused HOLD *bars* the send, so
that its pages can't go out too soon. If there was no hold time yet, a corrected HOLD lifts the bar. A
connection that's silent for five minutes gets 421 and is closed. NOTES.md has the finer points.

LIST, CANC, MOVE and RELO aren't in the RFC. A send is *waiting* while its hold time is still to come,
it isn't canceled, and none of its pages has been released for delivery. Any connection may use its ID.
If SEND, CANC or MOVE gets 421 or no reply, it may have been saved, so sending again may repeat a page.

## A change of shift
Rename the new roster over the old one, so that it's never read half written, and then send RELO:

    printf '5551001 li\n5551003 sam\n5551004 sam\n' > evening.txt
    mv evening.txt roster.txt
    exec 3<> /dev/tcp/127.0.0.1/4444
    printf '%s\r\n' RELO QUIT >&3
    cat <&3

The reply is `250 3 pagers`, the log says `reloaded the roster: 3 pagers`, and no desk is cut off.
From then on a SEND to 5551001 goes to Li, even if its PAGE came before the reload. Pages that were
already queued for Maria and Jo still go to them. A desk that had entered 5551002, which has left the
roster, gets 550 at SEND. That pages nobody, and the desk has to enter the send again.

After a 554 the old roster is still in use, and the log has `can't reload the roster:` and the reason.
Mend the file soon, since the server can't start on a bad one.

## Files and limits
- **There's no sign-in,** so listen only where the front desk alone can connect.
- **The roster** has a pager's ID and its attendant's name on each line. Names use a-z, 0-9, `_` and
  `-`. Blank lines and lines that start with `#` are skipped. Lines end in LF or CR LF, and all but
  comments have to be UTF-8. It's read at startup and at RELO.
- **An outbox** is NAME.jsonl, with a line like the one above for each page, and `held_until` too if
  there was a hold. Nothing else may write to it, but it may be moved. A retry can shrink it for a
  moment, and rarely repeats a page after a move, so a reader drops repeats by `send` and `pager`.
- **The log** is on standard error. Each failed try at an outbox adds a line such as
  `can't deliver a page to maria: "outbox/maria.jsonl": it's a folder`.
- **The queue's capacity** goes by the memory limit, which is `STET_MEMORY`, or else the container's or
  the machine's. It's 420 pages of any size for each MB after the first 32, and at least 420. That's
  13,440 in 64 MB, and 512 MB is enough for the most, which is 200,000. SEND gets 554 if it would take
  the queue past that, or past half of it if it's held.
- **A queue that's over the capacity stops startup,** with `too little memory` and exit code 1, and
  loses nothing. That only happens if the memory has been reduced, or an older version took the pages.
  The queue is loaded first, so a container that's too small even for that may just kill the server.
- **The capacity allows for a roster of 10,000 pagers.** A much larger one can use up the memory that
  deliveries need. So can a burst of large sends or moves, and commands may then fail for a while, or
  have their connections closed.

## What's proved
`stet prove --list-claims` gives the exact claims. They start from a command that has been parsed, and
rely on the library's store, jobs and files. None says that a command gets a reply.

- **Sends.** A pager that isn't on the roster is refused. A 250 to SEND means that exactly one page has
  been saved for each accepted pager, with the message and hold time that were entered. A SEND that's
  refused has queued nothing, and none takes the queue past its capacity. One that's valid and fits is
  refused only if memory is short or the store fails.
- **The next room.** After any SEND or RESE, the connection has no recipients, message, hold time or
  bar. A refused HOLD bars the send, and a barred SEND queues nothing.
- **Holds.** A held page is never released before its time, by the server's clock. The search for an
  attendant's next page never picks a held one, and finds one whenever any isn't held.
- **CANC and MOVE.** A 250 means that the send was waiting, and that all of its pages, and no others,
  have been withdrawn or given the new time. A refusal means that nothing was saved.
- **RELO.** A 250 means that the roster has been replaced by the one that was just read, and a 554 that
  it hasn't. Each command looks up the roster afresh, and neither RELO nor LIST changes the queue.
- **Delivery.** Only an attendant's next page is written, and a delivery removes just that page from
  the queue, once its line has been added to the outbox and synced.

Four more rules are checked on every change to the queue, which isn't saved if it breaks one. An
attendant has one delivery job just while they have pages to deliver, and a new page goes behind those.
Their holds are released in order, and a hold time only changes for a whole send.

## What's only tested
`stet test --thorough --scripts` runs the tests. They include a model of the whole server, desks that
act at once, real kills, and simulated crashes, power failures and bad disks.

- Each page does reach its outbox, once, in order and on time, as the right line of JSON.
- Commands, times and the roster file are read correctly. All that's proved here is that a line is
  refused unless its first word is all letters.
- A connection keeps its entries from one line to the next, and is closed if it's idle or misbehaves.
- LIST shows the right sends in the right order. It, CANC and MOVE answer within two seconds with
  100,000 pages held, though dozens of LISTs at the same instant take longer.
- A lookup gets the newest roster, and RELOs that overlap never bring back an older one.
- Real pages fit in the memory that the capacity allows them, holds leave memory for due pages, and a
  server restarts in the memory in which it took its queue.
- Outboxes may be stuck, locked or moved, the server's files are private, the log never shows a message,
  and a shutdown answers a send that has begun.
