# Notes

## Open questions
- Should a queue that an older version took still start in the same memory, if it's over today's
  capacity? It might stall there, and one rule can't tell. So it's refused like any other, loses
  nothing, and starts with more memory. 512 MB is always enough.

## Rules that must always hold
1. When my send is accepted, each pager that was accepted gets exactly one page, and no other does,
   unless the send is canceled.
2. A pager that isn't on the roster is refused.
3. A held page never goes out before its time, which is the latest that HOLD or MOVE gave it.
4. A held page never holds up a page that's due.
5. After a send or a reset, the next room's page inherits no recipient, message, hold time or bar.
6. A queued page stays queued until it's in the outbox, through resets, hang-ups and crashes, and it
   gets there once, unless the outbox is moved at just the wrong moment (see below). Only an
   accepted CANC withdraws it.
7. An attendant has exactly one delivery job while a page is in their line, and otherwise none.
8. If my last HOLD was refused, my SEND pages nobody.
9. The log never shows a page's message.
10. If my CANC gets 250, nobody ever gets a page of that send. If it gets 550 or 554, it has
    withdrawn nothing.
11. If my MOVE gets 250, each recipient gets that page once, and not before the new time, unless
    it's later moved or canceled.
12. CANC and MOVE change all of one send's pages or none, and no other page. LIST changes nothing.
13. Once my RELO gets 250, no later PAGE or SEND, on any connection, goes by an older roster.
14. A refused RELO leaves the whole of the roster as it was.
15. RELO changes no page that's already queued.
16. If a command gets 250, nothing in its first word was ignored but letters.
17. A roster is either used with every pager that it lists, or refused. If a line is at fault, I'm
    told which.
18. If my SEND gets 250, other attendants' holds and stuck outboxes can't stop my page from going
    out, even when the server has no room for more.

## Other rules
- A command's word runs to the first ASCII white space, which is a space, tab, CR or form feed. If
  it's all ASCII letters, only the first four count, in either case. Any other word gets 500 and does
  nothing, except that one which begins with HOLD, in either case, is a HOLD that's refused with 550.
- SEND, RESE, RELO and QUIT get 500 if anything follows their word, and do nothing.
- A line that gets 500 bars nothing, even if it was meant as a HOLD.
- DATA and a PIN after a pager's ID belong to the second level, and are refused.
- A pager's ID is up to 64 printable ASCII characters, and has to match the roster exactly.
- A pager that's named twice in a send is accepted twice, and gets one page. An attendant with two
  pagers gets a line for each.
- White space around a message is dropped, and a blank message is invalid.
- A hold covers every recipient of the send, wherever it comes before SEND, though RFC 1861 applies
  it only to the next PAGE. A HOLD for a different moment gets 503.
- Every SEND makes the connection forget its entries, even one that's refused with 503, 550 or 554.
- A refused command other than HOLD or SEND changes nothing.
- A refused HOLD, whether 550 or 503, bars that connection's send. PAGE and MESS work as usual, but
  SEND gets a 503 that mentions the hold, even if the send also lacks a pager or a message.
- SEND and RESE lift the bar. So does an accepted HOLD, if the connection had no hold time.
- A HOLD that names the moment already entered, in any form, gets 250 and changes nothing, so it
  doesn't lift a bar.
- A hold's year is 20YY, its seconds may be left out, and a time in the past means now. A local time
  that a clock change repeats or skips has its later meaning.
- A hold may be any time up to 2099.
- Just after the clock is set back by under a minute, a hold may end up to that much late. A page
  that has joined its line stays there, however far the clock is then set back.
- An attendant's pages arrive in the order that they were sent or released from a hold. Those of
  one send go by their pagers' IDs. An attendant's holds are released in the order of their times
  and then of their sends. A page that's due when it's sent doesn't wait for releases that are late.
- A held page's first try is at its hold time. A release either puts the page that was noticed in
  line or puts its next try off by one second, and moves no other page's next try.
- A send is waiting while its hold time is still to come, it isn't canceled, and none of its pages
  has been released. So once one has, setting the clock back doesn't make it wait again. The version
  before CANC kept no record of the pages that it delivered, so those don't count.
- LIST, CANC and MOVE act only on waiting sends, from any connection, whatever the roster now says.
  They work when the queue is full, and never touch a connection's recipients, message, hold or bar.
- With 100,000 pages held, each of them answers within two seconds. Due pages keep going out
  meanwhile, even if a desk never reads its list.
- LIST's text has to be in the message in the same case, once the white space around it is dropped.
  A blank text matches every send. A list shows the queue as it was when the command was read.
- CANC and MOVE get 550 for an argument that's missing, invalid or extra, and an id has to match
  exactly. A bad time is reported ahead of a send that isn't waiting.
- A canceled send's places in the queue are free at once.
- MOVE reads its time as HOLD does, and changes nothing else that an outbox shows. The send then goes
  by its new time, and then by when it was first sent, and its first try is at the new time.
- A MOVE to a time that has come releases the pages before it replies, except those whose attendant
  has an earlier hold that's late, which follow that one.
- A page goes to the attendant who had the pager when it was sent, even if the roster changes.
  A SEND goes by the roster in use when it's read, even if a RELO is answered while it's being saved.
- SEND gets 550 if one of its pagers is off the roster by then, unless it's barred or incomplete,
  which gets 503. Either way it pages nobody. A pager that left and came back is fine. PAGE for one
  that has left gets 550, even if it was accepted before, and that doesn't take it out of the send.
- RELO never touches a connection's recipients, message, hold or bar, and works when the queue is
  full. RELOs that overlap take turns, and each reads the file in its turn.
- RELO's reply is `250 N pagers` even if N is 1. A file with no pagers is a good roster, as at
  startup. A pipe can't be read again, so it gets 554.
- A 554 to RELO never quotes the file or gives its path. Each 250 or 554 logs one line, with the
  number of pagers or the reason.
- If SEND gets 421 or no reply, its pages may have been queued, and sending again may repeat them.
  If CANC or MOVE does, the change may have been saved.
- The queue's capacity depends only on the memory limit at startup, in whole MB, as README.md says.
  A held send is also refused once memory is within 8 MB of 70% full, which takes a very large roster.
- All attendants share the queue, with no limit for each, so one stuck outbox can fill it.
- An outbox that can't be written is tried again about every ten seconds, for as long as it takes.
  That includes one that a reader has locked, and a link that leads out of the folder.
- Hundreds of locked outboxes can delay other pages by seconds. The owner accepts that.
- Each failed try logs a line with the attendant's name and the reason.
- The outboxes and folders that the server creates are private to its user. One that's already there
  keeps its mode.
- Nothing but the server writes to an outbox, and it never trims one. One may be moved away, and so
  may their folder, and the next page starts a new one. But if the folder is a link whose target is
  gone, pages wait until it's put back. The owner accepts that too.
- A write is retried if it fails, or if a crash or a shutdown on a slow disk interrupts it. The retry
  cuts the page's line off the end of the outbox, and writes it again. So a program that follows an
  outbox may see it shrink for a moment.
- A page can be written twice, with the same `send` and `pager`, if its outbox is moved during the
  write or before the retry. That's accepted, and a reader drops the repeat.
- A line of over 4,096 bytes, or one that takes over 30 seconds to arrive, gets 421 and closes the
  connection. A client that speaks HTTP or TLS is cut off after the greeting.
- A roster's lines end at LF. One that still has a CR in it, once the ASCII white space around it is
  dropped, is a bad line, even if it's a comment.
- A line that isn't UTF-8 is a bad line too, unless it's a comment. The first bad line is the one
  that's reported, whatever is wrong with it, and it's never quoted.
- A queue that's over its capacity stops the server from starting, with exit code 1, and loses no page.
- A bad roster stops the server from starting, with exit code 2 and the line's number.
