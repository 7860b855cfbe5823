# Room attendant paging gateway

A TCP server that takes room-cleaning pages from a hotel's front desk system, over the Simple Network
Paging Protocol (RFC 1861), and queues them on disk.
Each page is appended to its attendant's outbox when it's due.

## Running it

    stet build
    printf '5551001 maria\n5551002 jo\n' > roster.txt
    tmp/main --listen 127.0.0.1:4444 --roster roster.txt --data data --outbox outbox

Then, in another bash:

    exec 3<> /dev/tcp/127.0.0.1/4444
    printf '%s\r\n' 'PAGE 5551001' 'PAGE 5551002' 'MESS Room 412 checked out' SEND QUIT >&3
    cat <&3
    cat outbox/maria.jsonl

- **The roster** has a pager's ID and its attendant's name on each line. Names use a-z, 0-9, `_` and
  `-`. Blank lines and lines that start with `#` are skipped. It's read at startup.
- **An outbox** is NAME.jsonl, with a line of JSON for each page. Its fields are `send` (an id that
  the pages of one send share), `pager`, `message`, `sent_at`, and `held_until` if there was a hold.
- **There's no sign-in,** so listen only where the front desk alone can connect.

| Command | What it does | Replies |
|-|-|-|
| `PAGE id` | Adds a recipient | 250, 550 if it isn't on the roster, 552 after 1,000 recipients |
| `MESS text` | Gives the message, of up to 1,024 bytes of UTF-8 | 250, 503 if there is one, 550 if it's invalid |
| `HOLD YYMMDDHHMMSS [+/-HHMM]` | Holds all of this send's pages until then. Without an offset from GMT, the time is in the server's zone (`TZ`) | 250, 503 if there is one, 550 if it's invalid |
| `SEND` | Queues the pages and starts again | 250 once they're on disk, 503 without a recipient or a message, 554 if they can't be queued |
| `RESE` | Starts again | 250 |
| `HELP` | Lists the commands | 214 lines, then 250 |
| `QUIT` | Closes the connection | 221 |

Anything else gets 500. A connection that's silent for five minutes gets 421 and is closed. NOTES.md
has the finer points.

## What's proved
- A pager is accepted exactly when it's on the roster as loaded and the send has room for it.
- After any SEND or RESE, the connection has no recipients, message or hold time.
- Queueing a send adds exactly one page for each recipient, with the message and hold time that were
  entered, and leaves the other pages alone. If the queue is full, it adds none.
- A held page never joins its attendant's line for delivery before its time, by the server's clock,
  and is never altered or dropped while it waits.
- A page without a hold joins the line at once. The search for an attendant's next page never picks a
  held one, and always finds one if any is in line. Holds can't take the queue's last 100,000 places.

These rely on the library's store. The rest is only tested: reading commands, times and the roster,
that each command is passed to the right function and gets the right reply, that held pages are
released on time, and that each page in line reaches its outbox once and in order. The tests include
a model of the protocol, desks that send at once, and simulated crashes, power failures and bad disks.
