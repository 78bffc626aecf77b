# Notes

## Open questions
- **Is it enough that a batch runs to its end only if its operator goes on taking the replies?** That covers a script that sends its lines and closes its sending side. One that closes the whole connection has it reset by the next reply, and then typically only two lines run. The server could also run the lines that it has buffered, about 4 KB, but the rest can't be read after a reset, so a long batch would still stop partway.

## Rules that must always hold
1. A buoy never gets a command again once it has acknowledged it, even if it comes back with a stale id.
2. Once I've queued a replacement, the old command is never sent, so it never follows its replacement either.
3. A command that I've queued waits until its buoy acknowledges it or I replace or drop it, even through a restart or a power cut.
4. A buoy gets its own commands and no others, in the order that I queued them, and an id never stands for two commands.
5. Decoding an encoded frame gives back the same record.
6. A frame that arrives cut short changes no queue.
7. One `resume` never moves a buoy's highest id by more than 1,000,000.
8. A buoy never keeps more than four signed-in connections, and closing one loses no command and disturbs no other buoy.
9. A request that's answered `error try_later` has changed nothing.

## Other rules
- A newer command always replaces an older one for the same setting, so a buoy has at most one pending for each.
- A command that's already on the link can't be called back, so the buoy may apply it. It's never sent again, and its replacement follows it.
- An acknowledgement counts once the server has saved it, which is before it answers. If the link or the server fails first, and the buoy then announces a stale id, it gets that command again under the same id.
- A buoy that announces an id above any that it was sent is refused and logged, until an operator sends `resume`. Believing it could discard commands that it has never seen.
- The rest of a batch still runs after its operator hangs up, as long as its replies can be written. If a line is held up, a later request on another connection can go first, and the batch's older value then replaces it.
- Ids don't jump by themselves after a restore from a backup, since the server can't tell that there was one. The rules above that must always hold don't reach across a restore, and README.md has the steps that make up for it.
- A replacement joins the back of the queue, and doesn't take the old command's place.
- Queuing the same value twice makes two commands, so that a mission can be reloaded again. An operator who retries may therefore have a command applied twice.
- A connection carries each command once, so a replayed acknowledgement may get no answer.
- A buoy's connections share its queue. When one is closed for a fifth, a hello or an acknowledgement that was being saved still counts, and one that was waiting for the buoy's turn doesn't.
- A connection that hangs up while it waits for the disk or the buoy's turn counts toward the four until that wait is over.
- A command is listed as `sent` once the server has tried to send it, whether or not it arrived.
- A buoy is disconnected after 2 minutes of silence, or when a write to it has been stuck for 5 seconds. A change or a listing waits for such a write and for earlier changes to that queue, in the order that the server read them, and gets `try_later` after 15 seconds.
- An operator is disconnected after 10 minutes of silence, or 1 minute before signing in.
- At a shutdown, an operator's connection gets `error try_later` as it's closed, after any reply that was due. That's the answer to the next line, if one was sent.
- While the disk is full, buoys are told to try later. When memory is short, `queue` is refused and buoys are still served.
- Within 12 MB of that shortage, `list` gets `try_later` for a queue that holds over a 256th of the memory limit. Listings are made one at a time, and one that has waited 15 seconds gets `try_later` too.
- The tokens files are read at startup. Taking a buoy out of its file keeps its queue. The server won't start if a buoy and an operator share a token.
