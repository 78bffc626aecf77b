# Notes

## Rules that must always hold
None of these reaches across a restore from a backup. README.md has the steps that make up for that.

1. A buoy never gets a command again once it has acknowledged it, even if it comes back with a stale id.
2. A command is never sent once it has been replaced, withdrawn or dropped, or its deadline has come, so it never follows its replacement either. Nor is a value sent once `amend` has overwritten it and answered `ok`. That holds even after a restart or a power cut.
3. A command stays pending until its buoy acknowledges it or its deadline comes, or an operator replaces, withdraws or drops it, even through a restart or a power cut. Amending it changes nothing but its value.
4. A buoy gets its own commands and no others, in the order that they were queued, and an id never stands for two commands.
5. Decoding an encoded frame gives back the same record.
6. A frame that arrives cut short changes no queue, and a request that's answered `error try_later` has changed nothing.
7. One `resume` never moves a buoy's highest id by more than 1,000,000.
8. A buoy never keeps more than four signed-in connections, and closing one loses no command and disturbs no other buoy.
9. Every command that leaves a queue gets exactly one line in its buoy's history. That only says `unsent` if the command never went onto the link, and `acknowledged` if the buoy gave that very id after it was sent.
10. Short memory never cuts anyone off: a hello or a request gets its whole answer, or `try_later`. However full the memory gets, a buoy can pull and acknowledge its commands, and an operator can sign in and withdraw one, also after a restart.

## Other rules
### Commands
- A replacement joins the back of the queue, and doesn't take the old command's place.
- Queuing the same value twice makes two commands, so that a mission can be reloaded again. An operator who retries a `queue` may therefore have it applied twice.
- A command is listed as `sent` once the server has tried to send it, whether or not it arrived. That's saved before the write, so a command whose deadline comes during that save is `expired sent`, though it was never written.
- A replaced command that's already on the link may still be applied, and its replacement follows it. A write that began before the deadline is finished, even if it's stuck until after.
- An acknowledgement counts once the server has saved it, which is before it answers, and so does the time last heard. If the link or the server fails first, and the buoy then announces a stale id, it gets that command again under the same id.
- A connection carries each command once, so a replayed acknowledgement may get no answer.
- A leap second, such as `23:59:60`, is `bad_request`. So is an id that doesn't fit in 4 bytes.

### Order and time
- A change or a listing waits for its buoy's turn, behind any write to that buoy and any change to that queue that the server read earlier. Listings and histories are then made one at a time. After 15 seconds, either wait ends in `try_later`.
- A change happens when it gets the buoy's turn. So a `queue_until` whose deadline comes while it waits is `too_late`, and an acknowledgement that waits past the deadline makes its command `expired acknowledged`. The time last heard is when the server read the frame.
- If a line of a batch is held up, a later request on another connection can go first, and the batch's older value then replaces it.
- An expired command's memory is only freed when its expiry is saved, which a request that's told to try later doesn't do. `list` and `history` show the expiry even if the disk is too full to save it.

### Connections
- A port that's full makes room for a new caller by ending a connection that hasn't signed in, if there is one.
- A buoy's connections share its queue. When one is closed for a fifth, a hello or an acknowledgement that was being saved still counts, and one that was waiting for the buoy's turn doesn't. One that hangs up during either wait counts toward the four until that wait is over.
- A buoy is disconnected after 2 minutes of silence, or when a write to it has been stuck for 5 seconds.
- An operator is disconnected after 10 minutes of silence or of not reading a reply, or 1 minute before signing in. The server only sees reading in steps, of up to about 360 KB.
- At a shutdown, an operator's connection gets `error try_later` as it's closed, after any reply that was due. That's the answer to the next line, if one was sent.
- The tokens files are read at startup. Taking a buoy out of its file keeps its queue. The server won't start if a buoy and an operator share a token.

### A full disk, and short memory
- While the disk is full, buoys are told to try later.
- When memory is short, a replacement or an `amend` gets `try_later` even if its value is shorter.
- A buoy takes memory from its first hello or change, even one that's refused. Without room for that, the hello or request gets `try_later`, even a `resume` or a `withdraw`. That comes sooner in a large fleet, by 256 bytes for each buoy.
- Within 5 MB of that shortage, `list` gets `try_later` for a queue that holds over a 256th of the memory limit. So does `history` for such a history, within 420 KB of the shortage. Smaller ones and `resume` then get it only while other replies use up their share of the memory.
