# Reviews

## 2027-01-07, at 8e84c47
**No bug found.** All of this was run against the built server.

- **Sales:** 30 random shows of three racks each, with overlapping bundles, ties, prices of 0, marks and cancellations. The winners, their prices, `CLAIMS`, each watcher's news and `OWED` after a kill all matched a separate model with a brute-force search.
- **Sizes:** all 84 offers claimed at once (about a second to settle), the highest prices, 63-bit numbers, and a minute of `--tick 50ms --lag 10s` on a full rack.
- **Callers:** strangers, another buyer's bill, changing who is signed in among pipelined requests, a line sent a byte at a time, and hanging up early. Eight kinds of crowd, of 400 connections each, kept nobody out of a server that holds 160. With 1,000 connections flooding requests, a tick was at most 0.1 s late.
- **Tokens:** 24 odd values of `BUYER_TOKENS`. Each stopped the server with code 2, or its tokens signed in.
- **Disk:** slow and failed syncs during a round, a second server on the same folder and through a link, files cut short or removed, and the folder removed while in use.

### Gaps for the owner to decide
None of these breaks a rule as it's written, but each could hurt someone. The examples use README.md's rack and the default timing.

1. **A held tick tips off rivals** (NOTES.md names it, and a test says that it's accepted). Ann claims the coat in tick 1. Bo sees that tick 3 is 150 ms overdue, sends `CLAIM 2 winter 6570`, and takes all three garments. Ann gets nothing.
2. **Even an orderly stop voids claims that got `OK`** (NOTES.md names it). Ann claims the coat at 5000, and SIGTERM comes 0.4 s before the round would be settled. She only gets `BYE stopping`. After the restart her bill is empty, and the coat is offered at 4000.
3. **A few buyers and a crowd together can keep the seller out** (README.md names it). With 256 files, 53 guests and seven buyers on 107 connections fill the server, and the seller gets `BYE full`. No place is kept for the seller.
4. **A floor can be given away** (NOTES.md names both ways). `BUNDLE half 50 coat hat` shows any guest 3500, the sum of the floors, before the sale starts. And in the older data folder in src/old_show/, `CANCEL 1` puts the coat that sold for 5000 back at its floor of 3000.
5. **On a slow disk, what can be quoted isn't what's on the screen.** With syncs of 1.2 s:
   - Tick 1 was the newest board for 2.2 s, but claiming it after 1.7 s gave `ERR expired`. So the time that the next tick takes to save comes out of the allowance for lag.
   - `CLAIM 1 coat 5000`, sent 0.2 s after `START` and a second before anyone was shown tick 1, got `OK` and won. A tick counts as issued when its save begins. That gains the buyer nothing, but SPEC.md's "unissued" could be read as "not yet shown".
   - With syncs of 2 s, of 600 claims sent in time on one connection, the last 88 gave `ERR expired` (NOTES.md names the limit of 512).
6. **A journal that's cut short after a crash can lose announced sales, with only a line in the log.** After a kill, I cut state.1 to half of its contents. The server logged that it had removed an incomplete line, and started with Bo's debt gone. Other cuts gave exit code 4. This is the store library's recovery, and takes damage from outside.
