# Reviews

## 2027-01-07, of 668a43e
Two more bugs, both with many buoys under a memory limit, and with no listing involved. Neither lost a confirmed command. The code is the same as in the review below, so its two bugs are still open. A *full queue* is as it's defined there.

### Bugs
**1. Buoys that call for the first time can use up the memory. The server then serves nobody, even after a restart.**
- **Input:** Start with `STET_MEMORY=16M`, and the buoys `b0` to `b2` and `f0` to `f8999`. Give `b0`, `b1` and `b2` full queues, which gets `try_later` after about 1,890 commands. Then `f0`, `f1` and so on each say hello with id 0, read the answer and hang up, one at a time. Nothing is queued for them. After the first failure, `b0` says hello, and an operator signs in.
- **Right answer:** Each `f` buoy gets `done`, or at worst `try_later`. `b0` gets command 1, and the operator can sign in and `withdraw`. NOTES.md says that when memory is short, "buoys are still served".
- **What it did:** The hello of `f8190` was reset, in each of five runs. From then on, `b0`'s hellos and the operator's `login` were reset or got no answer, so nothing could free any memory. The server kept running, and was no better after two minutes of quiet. After SIGTERM and a start under the same limit, it said that it was listening, and still served nobody. The log has `task stopped: Memory`. A start with a higher limit brought it back, with `b0`'s 1,000 commands.
- **Also seen:** It takes a large fleet for the limit. Under 64M, filled in the same way, it began after about 53,000 first hellos, and also outlasted a restart. Under 32M it took about 29,000, and a restart helped for 171 more. Under 16M with no command ever queued, hellos began to be reset after about 27,000. 6,000 under 16M and 40,000 under 64M were fine.

**2. When memory is short under 16M, some of 200 buoys that surface together are reset.**
- **Input:** Start with `STET_MEMORY=16M`, and the buoys `b0` to `b2` and `f0` to `f199`. Send `queue fN depth 500` for each `f` buoy. Give `b0`, `b1` and `b2` full queues, which gets `try_later` partway through `b2`. Then each `f` buoy says hello with id 0, and stays connected, as it would on a slow link.
- **Right answer:** Each gets command 1, by the same rule in NOTES.md, as all do without the full queues. If there's no room for a connection, it gets the frame for `try_later`, as it does under 32M and 64M.
- **What it did:** In six runs, 36 to 72 of the 200 were cut off with no frame, whether they called all at once or one after another. In the latter case, an operator's `login` was reset too. The log has `task stopped: Memory`. Buoys were served again once the others had hung up.
- **Also seen:** With values of 4,096 bytes, 150 of the 200 were reset, and so was a `withdraw` on a connection that was already open. Strangers can do it too: 200 that each sent 8,000 bytes of an unfinished frame got 18 of a buoy's next 20 hellos reset. The input above was fine under 20M and 24M.

### For the owner to decide
These are beside those in the review below, and I saw each on the built server. All but the first are documented.
- **An operator who stops reading a large reply is cut off well before the 10 minutes that NOTES.md gives for silence.** After `resume` on a full queue and a pause of 75 s, as in a pager, I got 27 of the 1,000 lines and then a reset. The other commands were dropped, and `history` has only the first 200 bytes of their values. I didn't count it as a bug, since it fits the server library's limit of 60 s on a stuck write.
- **A queue can be too large to list, though a restore needs its listing.** Under 16M, 17 commands of 4,096 bytes made `list` get `try_later` on a server that held nothing else, even after a restart. Under 64M, a full queue couldn't be listed once memory was short.
- **An acknowledgement that can't be saved is forgotten.** While writes failed, a buoy acknowledged `mission reload` and got `try_later`. After a hello with a stale id, it got that command again, which SPEC.md rules out unless an acknowledgement only counts once it's saved.
- **An older line of a batch can replace a newer command.** On a slow disk, `depth 900` got `ok` while an earlier batch was running. That batch's last line, `depth 9000`, then replaced it, and neither operator got an error.
- **A token that's taken out of its file works until a restart.** Such a buoy still pulled and acknowledged a new command.

### What else I tried, without finding a bug
- 90 s of live races on a slow disk, with five connections for each of six buoys displacing each other, while twelve operators queued, amended and withdrew 9,000 commands. No buoy got another's command, an overwritten value, or one that was called `unsent`.
- Failed writes and syncs, both passing and lasting, and a sync that took 20 s, each followed by SIGKILL and by SIGTERM. Every `ok` was kept, and every `try_later` changed nothing. Also failing writes while memory was short.
- Upgrades from 5da5511, 2f8eff2 and 8b5d9bc, and going back to each. The first two refuse this build's data, as README.md says, and leave it intact.
- A backup and a restore by README.md's steps, with an amendment in between.
- A real stuck write, the timeouts of 1 and 2 minutes, and SIGTERM during a large reply. A reader that paused for 3 s got all of it, and one that paused for 6 s was reset.
- Strangers holding every slot of both ports under a limit of 256 or 1,024 open files, while 12 MB was queued.
- Filling the memory with values of 20 to 520 bytes, spread over up to 200 buoys, and emptying it without a restart.
- 100,000 buoys in the tokens file, and 1.6 GB of commands. With those, the slowest hello took 2.4 s, and a start after a kill took 3.3 s.

## 2027-01-07, of ecd8c99
Two bugs, both with large listings under a memory limit. Neither lost a confirmed command. Below, a *full queue* is 1,000 commands, `queue BUOY sN VALUE`, each with a value of 4,096 `v`.

### Bugs
**1. While listings are still being sent, running short of memory shuts the buoys out.**
- **Input:** Start with `STET_MEMORY=64M`, and the buoys `x` and `b0` to `b11`. Send `queue x a 1`, and give `b0` a full queue. Four operators send `list b0`, 0.2 s apart, and don't read the reply yet, as in a pager. A fifth gives `b1`, `b2` and so on full queues, a request at a time. When one fails, it waits 0.1 s, reconnects if it has to, and tries again. From the first failure, `x` says hello with id 0 every 0.2 s, 100 times.
- **Right answer:** `queue` gets `error try_later`, and `x` gets command 1 each time. NOTES.md says that when memory is short, `queue` gets `try_later` "and buoys are still served". That's what happens without the listings.
- **What it did:** After about 8,250 commands, the fifth operator's connections were reset with no reply, 166 times. So were 98 of the 100 hellos, with no frame, in both runs. The log has `task stopped: Memory`. Buoys were served again within a second of the retries stopping.
- **Also seen:** Buoys are reset too if the listings are read steadily at 50 KB/s, with three listings under 32M, and with 24 under 256M. `resume` was reset as well. Twice, a `queue` that was reset had been saved.

**2. Of several large listings at once, some say `ok` and are then cut off.**
- **Input:** Start with `STET_MEMORY=64M`, and give `b0` to `b6` full queues. Four operators send `list b0`, `list b1`, `list b2` and `list b3` at the same time, and read as fast as they can.
- **Right answer:** Each gets its 1,000 lines, or `error try_later`. README.md promises N lines after `ok N pending`, and NOTES.md gives `try_later` for a listing that there's no room for. One at a time, these listings succeed.
- **What it did:** In each of three runs, three were whole. The fourth got `ok 1000 pending, last acknowledged 0`, and then a reset before any command's line. The log has `task stopped: Memory`. With only one full queue under 64M, 11 of 20 listings at once ended that way.

### For the owner to decide
These are documented, and could hurt. I saw each on the built server, except the last, which I saw only in the project's simulated tests.
- **A restore that skips README.md's steps loses commands silently.** A new command got id 101, which the buoy had already applied. After a hello with a stale id, the history called it `done acknowledged`.
- **A command that was written can be read after its deadline.** A buoy said hello, read nothing until after the deadline, and then got `depth 9000`, which was already `expired sent`. The frame has no deadline, so the buoy can't tell.
- **`amend` refuses a `sent` command that the buoy never read,** as NOTES.md's open question says. After one hello and a dropped link, the ticket's mission file can't be corrected in its place.
- **Histories alone can fill the memory.** Under 64M, about 145 full histories made `queue` get `try_later` with nothing pending. No request frees them, though a restart made some room.
- **Expired commands can keep `queue` refused.** Under 16M, with 8 MB of them, `queue` got `try_later` even for their own buoys, until I listed one.
- **A batch whose sender closes the whole connection is mostly lost.** Of 50 lines, 2 ran.
- **Setting the clock back revives an expired command** if its expiry wasn't saved.

### What else I tried, without finding a bug
- 40,000 random requests, hellos and cut frames against a separate model, with deadlines, kills and restarts.
- Odd text, the limits of values, settings, ids and dates, lines that look like HTTP, and odd tokens files.
- An acknowledgement followed at once by a reset or a close. One that lacks its last byte does count if the next frame begins with that byte, but it's then the very frame that the buoy meant.
- SIGTERM and SIGKILL during six batches at once, 40 times. Every `ok` was kept, and every `try_later` changed nothing.
- Nine shapes of fleet filled to the memory limit, restarted and emptied, up to 24 large `resume` replies at once, and a restart with 500,000 commands, which took 2 s.
- 600 strangers on each port, a limit on the file's size, a second server on the same folder, and a folder that's linked or is replaced while in use.
- A data file cut short. It's refused after a clean stop. After a kill, the server logs it, and starts without the part that was lost.
