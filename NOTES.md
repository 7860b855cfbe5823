# Notes

## Open questions
None.

## Rules that must always hold
1. When my send is accepted, each pager that was accepted gets exactly one page, and no other does.
2. A pager that isn't on the roster is refused.
3. A held page never goes out before its time.
4. A held page never holds up a page that's due.
5. After a send or a reset, the next room's page inherits no recipient, message, hold time or bar.
6. A queued page stays queued until it's in the outbox, through resets, hang-ups and crashes, and it
   gets there once, unless the outbox is moved at just the wrong moment (see below).
7. An attendant has exactly one delivery job while a page is in their line, and otherwise none.
8. If my last HOLD was refused, my SEND pages nobody.
9. The log never shows a page's message.

## Other rules
- Only the first four letters of a command count, in either case. SEND, RESE and QUIT get 500 if
  anything follows them, and do nothing.
- DATA and a PIN after a pager's ID belong to the second level, and are refused.
- A pager's ID is up to 64 printable ASCII characters, and has to match the roster exactly.
- A pager that's named twice in a send is accepted twice, and gets one page. An attendant with two
  pagers gets a line for each.
- White space around a message is dropped, and a blank message is invalid.
- A hold covers every recipient of the send, wherever it comes before SEND, though RFC 1861 applies
  it only to the next PAGE. A HOLD for a different moment gets 503.
- Every SEND makes the connection forget its entries, even one that's refused with 503 or 554.
- A refused command other than HOLD or SEND changes nothing.
- A refused HOLD, whether 550 or 503, bars that connection's send. PAGE and MESS work as usual, but
  SEND gets a 503 that mentions the hold, even if the send also lacks a pager or a message.
- SEND and RESE lift the bar. So does an accepted HOLD, if the connection had no hold time.
- A HOLD that names the moment already entered, in any form, gets 250 and changes nothing, so it
  doesn't lift a bar.
- A hold's year is 20YY, its seconds may be left out, and a time in the past means now. A local time
  that a clock change repeats or skips has its later meaning.
- A hold may be any time up to 2099, and a held page can't be listed or canceled.
- Just after the clock is set back by under a minute, a hold may end up to that much late. A page
  that has joined its line stays there, however far the clock is then set back.
- An attendant's pages arrive in the order that they were sent or released from a hold. Those of
  one send go by their pagers' IDs. An attendant's holds are released in the order of their times
  and then of their sends. A page that's due when it's sent doesn't wait for releases that are late.
- A held page's first try is at its hold time. A release either puts the page that was noticed in
  line or puts its next try off by one second, and moves no other page's next try.
- A page goes to the attendant who had the pager when it was sent, even if the roster changes.
- If SEND gets 421 or no reply, its pages may have been queued, and sending again may repeat them.
- The queue takes 200,000 pages, and a held send is refused if it would take it past 100,000.
  A held send is also refused once memory is within 8 MB of 70% full.
- All attendants share the queue, with no limit for each, so one stuck outbox can fill it.
- An outbox that can't be written is tried again about every ten seconds, for as long as it takes.
  That includes one that a reader has locked, and a link that leads out of the folder.
- Each failed try logs a line with the attendant's name and the reason.
- The outboxes and folders that the server creates are private to its user. One that's already there
  keeps its mode.
- Nothing but the server writes to an outbox, and it never trims one. One may be moved away, and so
  may their folder, and the next page starts a new one.
- A write is retried if it fails, or if a crash or a shutdown on a slow disk interrupts it. The retry
  cuts the page's line off the end of the outbox, and writes it again. So a program that follows an
  outbox may see it shrink for a moment.
- A page can be written twice, with the same `send` and `pager`, if its outbox is moved during the
  write or before the retry. That's accepted, and a reader drops the repeat.
- A line of over 4,096 bytes, or one that takes over 30 seconds to arrive, gets 421 and closes the
  connection. A client that speaks HTTP or TLS is cut off after the greeting.
- A bad roster stops the server from starting, with exit code 2 and the line's number.
