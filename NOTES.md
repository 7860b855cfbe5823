# Notes

## Open questions
- **Does a hold cover the whole send, or one pager?** RFC 1861 applies HOLD only to the next PAGE.
  SPEC.md gives the connection one hold time, which lasts until a send or a reset. We follow SPEC.md:
  a hold covers every recipient of the send, wherever it comes before SEND. A second HOLD is refused
  with 503, since replacing the first could let a page out early.
- **Does a refused SEND make the connection forget?** SPEC.md says "after a send", where elsewhere it
  says "an accepted send". We forget after every SEND. Otherwise a room whose only pager was refused
  would leave its message and hold time to the next room's page.

## Rules that must always hold
1. When my send is accepted, each pager that was accepted gets exactly one page, and no other does.
2. A pager that isn't on the roster is refused.
3. A held page never goes out before its time.
4. A held page never holds up a page that's due.
5. After a send or a reset, the next room's page inherits no recipient, message or hold time.
6. A queued page stays queued until it's in the outbox, through resets, hang-ups and crashes, and it
   gets there once.
