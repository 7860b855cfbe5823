# Notes
A page that's due waits *in line* for its attendant's outbox. *Releasing* a held page puts it in line.

## Rules that must always hold
1. When my send is accepted, each pager that was accepted gets exactly one page, and no other does,
   unless the send is canceled.
2. A pager that isn't on the roster is refused.
3. A held page never goes out before its time, which is the latest that HOLD or MOVE gave it.
4. A held page never holds up a page that's due. If my SEND gets 250, other attendants' holds and
   stuck outboxes can't stop my page from going out, even when the server has no room for more.
5. After a send or a reset, the next room's page inherits no recipient, message, hold time or bar.
6. A queued page stays queued until it's in the outbox, through moves, resets, hang-ups and crashes,
   and it gets there once, unless the outbox is moved at just the wrong moment (see below). Only an
   accepted CANC withdraws it.
7. An attendant has exactly one delivery job while a page is in their line, and otherwise none.
8. If my last HOLD was refused, my SEND pages nobody.
9. The log never shows a page's message.
10. If my CANC gets 250, nobody ever gets a page of that send. If it gets 550 or 554, it has
    withdrawn nothing.
11. CANC and MOVE change all of one send's pages or none, and no other page. LIST changes nothing,
    and RELO changes no page that's already queued.
12. Once my RELO gets 250, no later PAGE or SEND, on any connection, goes by an older roster.
13. A roster is either used with every pager that it lists, or refused, which leaves the whole of the
    old one as it was. If a line is at fault, I'm told which.
14. If a command gets 250, nothing in its first word was ignored but letters.

## Other rules
These are the ones that neither SPEC.md nor README.md gives.

**Commands**
- A command's word runs to the first space, tab, CR or form feed. Its letters are ASCII, in either
  case, and only the first four count.
- SEND, RESE, RELO and QUIT get 500 if anything follows their word. HELP ignores what follows.
- DATA and a PIN after a pager's ID belong to the second level, and are refused.
- A line of over 4,096 bytes, or one that takes over 30 seconds to arrive, gets 421 and closes the
  connection. A client that speaks HTTP or TLS is cut off after the greeting.

**Entering a send**
- A connection's entries are its recipients, message, hold time and bar. RESE forgets them, and so
  does SEND, even if it gets 503, 550 or 554. Nothing else changes them but a HOLD, or a PAGE or MESS
  that's accepted. So a line that gets 500 does nothing, even if it was meant as a HOLD.
- A HOLD that gets 550 or 503 bars its own connection's send. PAGE and MESS work as usual, but SEND
  gets a 503 that mentions the hold, whatever else is wrong. A HOLD that names the moment already
  entered, in any form, gets 250 and changes nothing, so it doesn't lift a bar.
- A pager's ID is up to 64 printable ASCII characters, and has to match the roster exactly.
- A pager that's named twice in a send is accepted twice, and gets one page. An attendant with two
  pagers gets a line for each.
- White space around a message is dropped, and a blank message is invalid.

**Holds**
- A hold covers every recipient wherever it comes before SEND, though RFC 1861 applies it only to the
  next PAGE.
- A hold may be any time up to 2099. Its year is 20YY, its seconds may be left out, and a time in the
  past means now. A local time that a clock change repeats or skips has its later meaning.
- Just after the clock is set back by under a minute, a hold may end up to that much late. However far
  it's set back, a page that has joined its line stays there, and its send doesn't wait again. The
  version before CANC kept no record of the pages that it delivered, so those don't count.
- An attendant's pages arrive in the order that they were sent or released from a hold. Those of one
  send go by their pagers' IDs. An attendant's holds are released in the order of their times, and
  then of when they were first sent. A page that's due when it's sent doesn't wait for late releases.
- The first try at releasing a page is at its hold time, even one that MOVE gave it. A try either puts
  that page in line or puts its next try off by one second, and moves no other page's next try.

**LIST, CANC and MOVE**
- They work whatever the roster now says. They and RELO also work when the queue is full.
- With 100,000 pages held, each answers within two seconds. Due pages keep going out meanwhile, even
  if a desk never reads its list.
- LIST's text has to be in the message in the same case, once the white space around it is dropped.
  A blank text matches every send. A list shows the queue as it was when the command was read.
- CANC and MOVE get 550 for an argument that's missing or extra, and an id has to match exactly. A bad
  time is reported ahead of a send that isn't waiting.
- A canceled send's places in the queue are free at once.
- MOVE changes nothing that an outbox shows but the hold time. A MOVE to a time that has come releases
  the pages before it replies, except those whose attendant has an earlier hold that's late, which
  follow that one.

**The roster**
- A SEND goes by the roster in use when it's read, even if a RELO is answered while it's being saved.
  So a pager that left and came back is fine. While one is gone, PAGE for it gets 550, and that doesn't
  take it out of the send. A SEND that's also barred or incomplete gets 503, and not 550.
- RELOs that overlap take turns, and each reads the file in its turn. A pipe can't be read again, so it
  gets 554.
- A file with no pagers is a good roster. RELO's reply is `250 N pagers` even if N is 1.
- A line is bad if it still has a CR in it once the ASCII white space around it is dropped, even if
  it's a comment. The first bad line is the one that's reported, whatever is wrong with it, and it's
  never quoted. Nor does a 554 give the file's path. At startup a bad roster gives exit code 2.

**The queue and the outboxes**
- The capacity depends only on the memory limit at startup, in whole MB. A held send is also refused
  once memory is within 8 MB of 70% full.
- All attendants share the queue, with no limit for each, so one stuck outbox can fill it.
- An outbox that can't be written is tried again about every ten seconds, for as long as it takes.
  That includes one that a reader has locked, and a link that leads out of the folder. Hundreds of
  locked outboxes can delay other pages by seconds, which the owner accepts.
- The outboxes and folders that the server creates are private to its user. One that's already there
  keeps its mode.
- The server never trims an outbox. If one is moved away, or their folder is, the next page starts a
  new one. But if the folder is a link whose target is gone, pages wait until it's put back, which the
  owner accepts.
- A write is retried if it fails, or if a crash or a shutdown on a slow disk interrupts it. The retry
  cuts the page's line off the end of the outbox, and writes it again. So a page can be written twice
  if its outbox is moved during the write or before the retry.
