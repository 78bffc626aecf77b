# Notes

## Open questions
None.

## Rules that must always hold
1. A buoy never gets a command again once it has acknowledged it, even if it comes back with a stale id.
2. Once I've queued a replacement, the old command is never sent, so it never follows its replacement either.
3. A command that I've queued waits until its buoy acknowledges it or its deadline comes, or I replace, withdraw or drop it, even through a restart or a power cut.
4. A buoy gets its own commands and no others, in the order that I queued them, and an id never stands for two commands.
5. Decoding an encoded frame gives back the same record.
6. A frame that arrives cut short changes no queue.
7. One `resume` never moves a buoy's highest id by more than 1,000,000.
8. A buoy never keeps more than four signed-in connections, and closing one loses no command and disturbs no other buoy.
9. A request that's answered `error try_later` has changed nothing.
10. A command is never sent once I've withdrawn it or its deadline has come, even after a restart.
11. Every command that leaves a queue gets exactly one line in its buoy's history.
12. `unsent` is only said of a command that never went onto the link, and `acknowledged` only if the buoy gave that very id after it was sent.
13. Once `amend` has answered `ok`, the value that it overwrote is never sent, even after a restart or a power cut.
14. Amending changes nothing but that one command's value.
15. However full the memory gets, a buoy can pull and acknowledge its commands, and an operator can sign in and withdraw one, also after a restart.
16. Short memory never cuts anyone off: a hello or a request gets its whole answer, or `try_later`.

## Other rules
- A newer command always replaces an older one for the same setting, so a buoy has at most one pending for each.
- A command that's already on the link can't be called back, so the buoy may apply it. It's never sent again, and any replacement follows it. A write that began before the deadline is finished, even if it's stuck until after.
- An acknowledgement counts once the server has saved it, which is before it answers, and so does the time last heard. If the link or the server fails first, and the buoy then announces a stale id, it gets that command again under the same id.
- A buoy that announces an id above any that it was sent is refused and logged, until an operator sends `resume`. Believing it could discard commands that it has never seen.
- A batch runs to its end as long as its operator takes the replies, even after closing its sending side. If a line is held up, a later request on another connection can go first, and the batch's older value then replaces it.
- Ids don't jump by themselves after a restore from a backup, since the server can't tell that there was one. The rules above that must always hold don't reach across a restore, and README.md has the steps that make up for it.
- A replacement joins the back of the queue, and doesn't take the old command's place.
- A command's value is fixed once it's listed as `sent`, even if it never arrived. Amending it to that same value still gets `ok`, since the id keeps its meaning, so an `amend` whose reply was lost can be sent again while the command is pending.
- Queuing the same value twice makes two commands, so that a mission can be reloaded again. An operator who retries may therefore have a command applied twice.
- A connection carries each command once, so a replayed acknowledgement may get no answer.
- A port that's full makes room for a new caller by ending a connection that hasn't signed in, and otherwise answers `try_later`.
- A buoy's connections share its queue. When one is closed for a fifth, a hello or an acknowledgement that was being saved still counts, and one that was waiting for the buoy's turn doesn't.
- A connection that hangs up while it waits for the disk or the buoy's turn counts toward the four until that wait is over.
- A command is listed as `sent` once the server has tried to send it, whether or not it arrived. That's saved before the write, so a command whose deadline comes during that save is `expired sent`, though it was never written.
- A change happens when it gets the buoy's turn. So a `queue_until` whose deadline comes while it waits is `too_late`, and an acknowledgement that waits past the deadline makes its command `expired acknowledged`. The time last heard is when the server read the frame.
- An expiry is saved, and its memory freed, when that buoy is next heard from or named in a request that isn't told to try later. `list` and `history` show it even if the disk is too full to save it.
- A leap second, such as `23:59:60`, is `bad_request`. So is an id in `withdraw` or `amend` that doesn't fit in 4 bytes, as in `resume`.
- A buoy is disconnected after 2 minutes of silence, or when a write to it has been stuck for 5 seconds. A change or a listing waits for such a write and for earlier changes to that queue, in the order that the server read them, and gets `try_later` after 15 seconds.
- An operator is disconnected after 10 minutes of silence or of not reading a reply, or 1 minute before signing in. The server only sees reading in steps, of up to about 360 KB.
- At a shutdown, an operator's connection gets `error try_later` as it's closed, after any reply that was due. That's the answer to the next line, if one was sent. A reply that's still unread after about 3 seconds is cut off.
- While the disk is full, buoys are told to try later. When memory is short, `queue`, `queue_until` and `amend` get `try_later`, even for a shorter value.
- A buoy takes memory from its first hello or change, even one that's refused. Without room for that, the hello or request gets `try_later`, even a `resume` or a `withdraw`. That comes sooner in a large fleet, by 256 bytes for each buoy.
- Within 5 MB of that shortage, `list` gets `try_later` for a queue that holds over a 256th of the memory limit. So does `history` for such a history, within 420 KB of the shortage. Smaller ones and `resume` then get it only while other replies use up their share of the memory. Listings and histories are made one at a time, and one that has waited 15 seconds gets `try_later` too.
- The tokens files are read at startup. Taking a buoy out of its file keeps its queue. The server won't start if a buoy and an operator share a token.
