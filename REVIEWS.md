# Reviews

## 2027-01-07, of ecd8c99
Two bugs, both with large listings under a memory limit. Neither lost a confirmed command. Below, a *full queue* is 1,000 commands, `queue BUOY sN VALUE`, each with a value of 4,096 `v`.

### Bugs
**1. While listings are still being sent, running short of memory shuts the buoys out.**
- **Input:** Start with `STET_MEMORY=64M`, and the buoys `x` and `b0` to `b11`. Send `queue x a 1`, and give `b0` a full queue. Four operators send `list b0`, 0.2 s apart, and don't read the reply yet, as in a pager. A fifth gives `b1`, `b2` and so on full queues, a request at a time. When one fails, it waits 0.1 s, reconnects if it has to, and tries again. From the first failure, `x` says hello with id 0 every 0.2 s, 100 times.
- **Right answer:** `queue` gets `error try_later`, and `x` gets command 1 each time. NOTES.md says that when memory is short, `queue` gets `try_later` "and buoys are still served". That's what happens without the listings.
- **What it did:** After about 8,250 commands, the fifth operator's connections were reset with no reply, 166 times. So were 98 of the 100 hellos, with no frame, in both runs. The log has `task stopped: Memory`. Buoys were served again within a second of the retries stopping.
- **Also seen:** Buoys are reset too if the listings are read steadily at 50 KB/s, with three listings under 32M, and with 24 under 256M. `resume` was reset as well. Twice, a `queue` that was reset had been saved.

**2. Of several large listings at once, some say `ok` and are then cut off.**
- **Input:** Start with `STET_MEMORY=64M`, and give `b0` to `b6` full queues. Four operators send `list b0`, `list b1`, `list b2` and `list b3` at the same time, and read as fast as they can.
- **Right answer:** Each gets its 1,000 lines, or `error try_later`. README.md promises N lines after `ok N pending`, and NOTES.md gives `try_later` for a listing that there's no room for. One at a time, these listings succeed.
- **What it did:** In each of three runs, three were whole. The fourth got `ok 1000 pending, last acknowledged 0`, and then a reset before any command's line. The log has `task stopped: Memory`. With only one full queue under 64M, 11 of 20 listings at once ended that way.

### For the owner to decide
These are documented, and could hurt. I saw each on the built server, except the last, which I saw only in the project's simulated tests.
- **A restore that skips README.md's steps loses commands silently.** A new command got id 101, which the buoy had already applied. After a hello with a stale id, the history called it `done acknowledged`.
- **A command that was written can be read after its deadline.** A buoy said hello, read nothing until after the deadline, and then got `depth 9000`, which was already `expired sent`. The frame has no deadline, so the buoy can't tell.
- **`amend` refuses a `sent` command that the buoy never read,** as NOTES.md's open question says. After one hello and a dropped link, the ticket's mission file can't be corrected in its place.
- **Histories alone can fill the memory.** Under 64M, about 145 full histories made `queue` get `try_later` with nothing pending. No request frees them, though a restart made some room.
- **Expired commands can keep `queue` refused.** Under 16M, with 8 MB of them, `queue` got `try_later` even for their own buoys, until I listed one.
- **A batch whose sender closes the whole connection is mostly lost.** Of 50 lines, 2 ran.
- **Setting the clock back revives an expired command** if its expiry wasn't saved.

### What else I tried, without finding a bug
- 40,000 random requests, hellos and cut frames against a separate model, with deadlines, kills and restarts.
- Odd text, the limits of values, settings, ids and dates, lines that look like HTTP, and odd tokens files.
- An acknowledgement followed at once by a reset or a close. One that lacks its last byte does count if the next frame begins with that byte, but it's then the very frame that the buoy meant.
- SIGTERM and SIGKILL during six batches at once, 40 times. Every `ok` was kept, and every `try_later` changed nothing.
- Nine shapes of fleet filled to the memory limit, restarted and emptied, up to 24 large `resume` replies at once, and a restart with 500,000 commands, which took 2 s.
- 600 strangers on each port, a limit on the file's size, a second server on the same folder, and a folder that's linked or is replaced while in use.
- A data file cut short. It's refused after a clean stop. After a kill, the server logs it, and starts without the part that was lost.
