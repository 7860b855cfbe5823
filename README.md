# Room attendant paging gateway

A TCP server that takes room-cleaning pages from a hotel's front desk system, over the Simple Network
Paging Protocol (RFC 1861), and queues them on disk.
Each page is appended to its attendant's outbox when it's due. Three commands beyond the RFC's find,
move and cancel a send that's being held, and a fourth reloads the roster.

## Running it

    stet build
    printf '5551001 maria\n5551002 jo\n' > roster.txt
    tmp/main --listen 127.0.0.1:4444 --roster roster.txt --data data --outbox outbox

Then, in another bash:

    exec 3<> /dev/tcp/127.0.0.1/4444
    printf '%s\r\n' 'PAGE 5551001' 'PAGE 5551002' 'MESS Room 412 checked out' SEND QUIT >&3
    cat <&3
    cat outbox/maria.jsonl

- **The roster** has a pager's ID and its attendant's name on each line. Names use a-z, 0-9, `_` and
  `-`. Blank lines and lines that start with `#` are skipped. Lines end in LF or CR LF, and all but
  comments have to be UTF-8. It's read at startup and at RELO.
- **An outbox** is NAME.jsonl, with a line of JSON for each page. Its fields are `send` (an id that
  the pages of one send share), `pager`, `message`, `sent_at`, and `held_until` if there was a hold.
  Nothing else may write to an outbox, but it may be moved. A retry can shrink the file for a moment,
  and in rare cases a page is repeated after a move, so a reader drops repeats by `send` and `pager`.
- **The log** is on standard error. Each failed try at an outbox adds a line such as
  `can't deliver a page to maria: "outbox/maria.jsonl": it's a folder`.
- **There's no sign-in,** so listen only where the front desk alone can connect.
- **The queue is kept in memory too,** so its *capacity* goes by the memory limit, which is
  `STET_MEMORY`, or else the container's or the machine's. It's 420 pages of any size for each MB after
  the first 32, and at least 420. That's 13,440 in 64 MB, and 512 MB is enough for the most, which is
  200,000. SEND gets 554 if it would take the queue past that, or past half of it if it's held.
  A server whose saved queue is over its capacity refuses to start, with `too little memory` and exit
  code 1, and loses nothing. It always restarts in the memory in which it took the pages. A
  queue from an older version that's over today's capacity is refused like any other.
- **That rule allows for a roster of 10,000 pagers.** A much larger one can use up the memory that
  deliveries need. Many large sends or moves in a burst can too, so that commands fail for a while.

| Command | What it does | Replies |
|-|-|-|
| `PAGE id` | Adds a recipient | 250, 550 if it isn't on the roster, 552 after 1,000 recipients |
| `MESS text` | Gives the message, of up to 1,024 bytes of UTF-8 | 250, 503 if there is one, 550 if it's invalid |
| `HOLD YYMMDDHHMMSS [+/-HHMM]` | Holds all of this send's pages until then. Without an offset from GMT, the time is in the server's zone (`TZ`) | 250, 503 if there is a different one, 550 if it's invalid |
| `SEND` | Queues the pages and starts again | `250 Message queued ID` once they're on disk, 503 without a recipient or a message or after a refused HOLD, 550 if a pager has left the roster, 554 if they can't be queued |
| `RESE` | Starts again | 250 |
| `LIST [text]` | Shows the first 100 waiting sends, or those whose message contains the text, by hold time and then as sent | A 214 line for each, then `250 N waiting` with the number that match. 550 if the text isn't UTF-8 |
| `CANC ID` | Withdraws all of a waiting send's pages | 250 once that's on disk, 550 if the ID is invalid or the send isn't waiting, 554 if it can't be saved |
| `MOVE ID time` | Gives all of a waiting send's pages a new hold time, written as for HOLD. One in the past ends the hold | As for CANC, and 550 if the time is invalid |
| `RELO` | Reads the roster file again, for every connection | `250 N pagers`, or 554 if the file can't be read or has a bad line, which it gives as `line N` |
| `HELP` | Lists the commands | 214 lines, then 250 |
| `QUIT` | Closes the connection | 221 |

Anything else gets 500, and so does a command whose word has anything but letters, such as `MESS412`.
If such a word begins with HOLD, it's a refused HOLD, and gets 550. A refused HOLD bars the send, so
that its pages can't go out too soon. If there was no hold time yet, a corrected HOLD lifts the bar. A
connection that's silent for five minutes gets 421 and is closed. NOTES.md has the finer points.

A send's ID is the `send` in its outbox lines, and any connection may use it. A send is *waiting*
while its hold time is still to come, it isn't canceled, and none of its pages has been released.
LIST shows each as `214 ` and then a JSON object, with `send`, `message`, `sent_at`, `held_until`, and
`pagers`, which gives each pager's attendant. If SEND, CANC or MOVE gets 421 or no reply, it may have
been saved, so sending again may repeat a page.

## A change of shift
Rename the new roster over the old one, so that it's never read half written, and then send RELO:

    printf '5551001 li\n5551003 sam\n5551004 sam\n' > evening.txt
    mv evening.txt roster.txt
    exec 3<> /dev/tcp/127.0.0.1/4444
    printf '%s\r\n' RELO QUIT >&3
    cat <&3

The reply is `250 3 pagers`, the log says `reloaded the roster: 3 pagers`, and no desk is cut off.
From then on a SEND to 5551001 goes to Li, even if its PAGE came before the reload. Pages that were
already queued for Maria and Jo still go to them. A desk that had entered 5551002, which has left the
roster, gets 550 at SEND. That pages nobody, and the desk has to enter the send again.

After a 554 the old roster is still in use, and the log has `can't reload the roster:` and the reason.
Mend the file soon, since the server can't start on a bad one.

## What's proved
No proof says that a command gets a reply. If memory runs out, its connection may just be closed.

**From a command to the queue**
- A line is refused unless its first word is all ASCII letters.
- A pager is accepted exactly when it's on the roster in use and the send has room for it.
- An accepted PAGE, MESS or HOLD enters just what it gave, and a refused command other than HOLD or
  SEND changes nothing. After any SEND or RESE, the connection has no recipients, message, hold time
  or bar.
- A HOLD is accepted exactly when its time is valid and no different one has been entered. A refused
  HOLD bars the send, and a barred SEND is refused and queues nothing. Only SEND, RESE or a send's
  first accepted HOLD lifts the bar, and no other command sets it.
- A 250 to SEND means that one page has been saved for each accepted pager and for no other, with the
  message and hold time that were entered and the attendant that the roster gave it at SEND, and that
  the other pages were left alone. The reply gives the id that they were saved under. No other command
  queues anything, and nor does a SEND with a pager that's off the roster.
- SEND is only refused if nothing was queued. A send fits if it leaves the queue within its capacity,
  or half of that if it's held, counting both due and held pages. One that doesn't fit is never queued.
  One that fits, is complete, isn't barred and has all its pagers on the roster is refused only if
  memory is short or the store fails.
- The capacity is 200,000 pages in 512 MB, and at least 13,000 in 64 MB. In 16 MB or more, that many
  pages of 1,800 bytes would leave 10 MB below three quarters of the memory, where the store stops
  taking changes. That real pages fit as well, and reading the memory limit, are only tested.

**Finding, moving and canceling**

A page that's due waits *in line* for its attendant's outbox. *Releasing* a held page puts it in line.
- A 250 to CANC means that a change has been saved which removed every page of that send, and no
  other. None of them was in line, and the send wasn't on record as partly delivered.
- A 250 to MOVE means that a change has been saved which gave every page of that send the new time,
  set its release for then, and put none in line unless that time had come. Nothing else about them
  changed, and nor did any other page.
- Both are accepted exactly when the send is waiting, unless memory is short or the store fails, and
  are only refused if nothing was saved.
- Finishing a delivery leaves the rest of its send not waiting, whatever the clock says. That it stays
  so afterward is only tested.
- LIST saves nothing, and its search finds only sends that are waiting, and 100 at most. It's only
  tested that it searches the queue as it is now, finds just the sends that match the text, and gets
  their order, count and JSON right.
- None of the three touches the connection's recipients, message, hold time or bar.

**Reloading the roster**
- Each command looks up the roster afresh once it has arrived, so no connection keeps an old copy.
- A 250 to RELO means that the roster in use has been replaced by the one that this RELO read, and the
  reply gives its number of pagers. Any other reply is 554, with nothing replaced.
- RELO saves nothing to the queue, and doesn't touch the connection's recipients, message, hold time
  or bar.

So the rule that no PAGE or SEND goes by an older roster after a 250 is only partly proved. It's only
tested that a lookup gets the newest roster, and that overlapping RELOs never bring back an older one.
It's also only tested that RELO accepts a good file and refuses a bad one, and what a 554 and the log
say.

Apart from the rule about a line's first word, the proofs so far start from a command that has been
parsed. The rest of parsing commands and times is only tested. So is reading the roster from its file:
that it's used with every pager that it lists, or refused by its first bad line. So is the loop that
keeps a connection's entries from one line to the next and writes each reply, though it's proved never
to turn another reply into a 250.

**In the queue**
- A held page never joins its attendant's line for delivery before its time, by the server's clock,
  and is only dropped along with the whole of its send. Its attendant, message and `sent_at` never
  change, and nor does its hold time once it's in line. A page that's due when it's sent joins the
  line at once.
- A new held page's release is set for its hold time. Each try at releasing a page either puts it in
  line or sets the next try for one second later. It may put other held pages in line, and changes
  nothing else about any page. That the tries happen at those times is only tested.
- The search for an attendant's next page never picks a held one. If any is in line, it finds the one
  that's at the front.
- No change to the store can remove a page from a line unless it's first. Sending, moving and
  releasing remove none, and finishing a delivery removes just the page that has been written.

**From the queue to an outbox**
- Only the page that's first in line is written, and it doesn't count as written until its line has
  been added to the file and synced.
- A retry cuts nothing off the end that it read but that same line, or a torn copy of it, and doesn't
  add the line after a whole copy.
- A try whose write fails adds a line to the log.

Reading the file's end, the file's name and the line's JSON are only tested. So is what the log says:
the attendant and the reason, and never a message. A try that runs out of time is logged too, which
is only tested. One that's stopped by a panic or for lack of memory gets only the job library's line,
with no name.

All of these rely on the library's store, jobs and files. The limits in package.stet keep other
modules from changing the queue except through the proved functions, let only src/shift.stet replace
the roster, and let only it, src/outbox.stet and src/main.stet use files. Nothing stops a new function
in src/state.stet from removing a line's first page unwritten, or from moving or removing a whole held
send.

## What's checked at run time
These are checked on every change to a page, and a change that breaks one isn't saved. The prover
can't see into the library's jobs and ids, which the first three depend on.
- An attendant has exactly one delivery job if they have a page in line, and otherwise none.
- A page joins its line at the back, so that a line is in the order of its sends and releases.
- A held page isn't released while one of that attendant's earlier holds is still held.
- A hold time only changes for all of a send's queued pages together.

## What's only tested
- That jobs run and holds are released on time, and so that each page does reach its outbox, once and
  in order. The tests include a model of the whole server, desks that send at once, real kills, and
  simulated crashes, power failures and bad disks.
- The order of the pages within one send, and of holds that are released in the same change.
- That a MOVE to the past puts its pages in line at once.
- That LIST, CANC and MOVE answer within two seconds with 100,000 pages held, and that a list which
  isn't read holds up no page. Dozens of LISTs at the same instant share one core, and take longer.
- That RELO works once holds have filled their part of the queue or of memory, and refuses a pipe or a
  file that's too large for memory.
- That holds leave memory for pages that are due, and that a full queue behind stuck outboxes doesn't
  stop another attendant's page, even in little memory.
- That a server restarts in the memory in which it took its pages, and in less either delivers them or
  refuses to start. It loads the queue before it refuses, so a container that's too small even for
  that may kill it first.
- An outbox that's moved away or locked, the privacy of the server's files, the limits on a line's
  size and time, idle connections, clients that speak HTTP or TLS, and shutdown.
