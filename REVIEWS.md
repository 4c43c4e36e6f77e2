# Reviews

## 2027-01-07, at f6df555
**One bug found.** This review looked where the one below didn't. All of it was run against the built server, with README.md's rack and the default timing unless it says otherwise.

### Bug: strangers can make a claim late, so that a lower one wins
**Input.** The limit on open files is 20,000, and `--guests` isn't given. Times are from when tick 1 is shown, and it can be quoted until 1.5 s.
1. Before `START`, 2,000 connections with no token each send `OWED`, and so become guests. None is turned away, and none watches.
2. Ann sends `CLAIM 2 coat 4500` when tick 2 is shown, and gets `OK`.
3. At 1.05 s, each guest sends 1,000 lines of `OWED` in one write of 5 KB, and reads the replies.
4. At 1.10 s, Bo, who is already signed in, sends `CLAIM 1 coat 5000`.

**The right answer** is `OK`, and then `SOLD 1 bo 1 coat 5000 coat`. Bo's claim reached the server's socket 0.4 s before its tick expired (/proc/net/tcp showed it there), and it brings in the most. SPEC.md has claims "settled fairly despite lag", and someone with no token shouldn't be able to decide who wins. README.md says that a claim is judged by when it's read, but the only flood that it warns of is one of new connections.

**What it did.** Bo got `ERR expired` at 1.75 to 2.35 s, and the sale was `SOLD 1 ann 2 coat 4500 coat`, in 6 runs of 6. Nothing was logged. So a buyer can claim, and then shut out the rivals on that tick.
- It also breaks rule 20, that asking for `CLAIMS` doesn't change who wins. With 125 buyers on 16 connections each in place of the guests, each connection sending 1,000 lines of `CLAIMS`, Bo lost in 3 runs of 3.
- Bo's wait grows with the crowd: about 0.04 s with 250 guests, 0.13 s with 500, and 0.3 to 0.5 s with 1,000. A smaller crowd only has to catch a claim nearer to its deadline.
- Bo won when the 2,000 guests sent one line each, and when `--guests` was 100. The ticks were at most about 0.2 s late, so timing those doesn't show it.

### Also tried, with no bug found
- **Stops while busy:** 77 kills and SIGTERMs at random times on one data folder, with 46,000 sales over 772 racks, 2,500 buyers' tokens, and marks and cancellations. Every announced sale and every mark or cancellation that got `OK` was kept, no garment was sold twice, no tick number came again, and `OWED` matched the bills.
- **Load:** one buyer flooding `CLAIM` or `CLAIMS` on 15 connections with the largest lists, 4,900 quiet watchers of a 35 KB board, and the seller signing in during a flood from 4,900 guests.
- **Disk:** no space, no quota and I/O errors in the middle of a round. It was settled once the disk worked, with every claim that had got `OK`.
- **Input:** tokens that make a first line look like HTTP, the longest line with CR LF, a command cut off by a hang-up, half a line while ticks arrive, odd `--data` paths, limits of 16 to 80 files, and five silent minutes.

### More gaps for the owner to decide
1. **While the server stops, prices go on falling for one buyer alone.** With `--tick 200ms`, Ann has sent half a line, `CLAIM 5 coat 30`, when SIGTERM comes in tick 1. Bo is watching, gets `BYE stopping` without seeing tick 2, and can't reconnect. Ann finishes the line 0.85 s later, begins another, and gets `OK`. After the restart there's `SALE 1 ann 5 coat 3000 coat`: the floor, on a tick that Bo was never shown. With the default tick she got it for 4500. It's listed here since the wait for her line is the library's way of stopping.
2. **A slow watcher is shown old boards long before it skips any.** With a full rack (3.8 KB a board) and a link of 3 KB a second, it had skipped none after five minutes and was 65 ticks behind, so nothing that it saw could be claimed. One that read nothing for 280 s had been reset, with no `BYE`.
3. **Behind a proxy on the same machine, guessing tokens isn't throttled.** README.md advises a proxy, and mentions `throttled`. 5,000 wrong guesses from the loopback address each got `ERR token`. That's the library's rule for local and private addresses, and only matters if a token is weak. The server starts with `SELLER_TOKEN=short`, and only logs a warning.

## 2027-01-07, at 8e84c47
**No bug found.** All of this was run against the built server.

- **Sales:** 30 random shows of three racks each, with overlapping bundles, ties, prices of 0, marks and cancellations. The winners, their prices, `CLAIMS`, each watcher's news and `OWED` after a kill all matched a separate model with a brute-force search.
- **Sizes:** all 84 offers claimed at once (about a second to settle), the highest prices, 63-bit numbers, and a minute of `--tick 50ms --lag 10s` on a full rack.
- **Callers:** strangers, another buyer's bill, changing who is signed in among pipelined requests, a line sent a byte at a time, and hanging up early. Eight kinds of crowd, of 400 connections each, kept nobody out of a server that holds 160. With 1,000 connections flooding requests, a tick was at most 0.1 s late.
- **Tokens:** 24 odd values of `BUYER_TOKENS`. Each stopped the server with code 2, or its tokens signed in.
- **Disk:** slow and failed syncs during a round, a second server on the same folder and through a link, files cut short or removed, and the folder removed while in use.

### Gaps for the owner to decide
None of these breaks a rule as it's written, but each could hurt someone. The examples use README.md's rack and the default timing.

1. **A held tick tips off rivals** (NOTES.md names it, and a test says that it's accepted). Ann claims the coat in tick 1. Bo sees that tick 3 is 150 ms overdue, sends `CLAIM 2 winter 6570`, and takes all three garments. Ann gets nothing.
2. **Even an orderly stop voids claims that got `OK`** (NOTES.md names it). Ann claims the coat at 5000, and SIGTERM comes 0.4 s before the round would be settled. She only gets `BYE stopping`. After the restart her bill is empty, and the coat is offered at 4000.
3. **A few buyers and a crowd together can keep the seller out** (README.md names it). With 256 files, 53 guests and seven buyers on 107 connections fill the server, and the seller gets `BYE full`. No place is kept for the seller.
4. **A floor can be given away** (NOTES.md names both ways). `BUNDLE half 50 coat hat` shows any guest 3500, the sum of the floors, before the sale starts. And in the older data folder in src/old_show/, `CANCEL 1` puts the coat that sold for 5000 back at its floor of 3000.
5. **On a slow disk, what can be quoted isn't what's on the screen.** With syncs of 1.2 s:
   - Tick 1 was the newest board for 2.2 s, but claiming it after 1.7 s gave `ERR expired`. So the time that the next tick takes to save comes out of the allowance for lag.
   - `CLAIM 1 coat 5000`, sent 0.2 s after `START` and a second before anyone was shown tick 1, got `OK` and won. A tick counts as issued when its save begins. That gains the buyer nothing, but SPEC.md's "unissued" could be read as "not yet shown".
   - With syncs of 2 s, of 600 claims sent in time on one connection, the last 88 gave `ERR expired` (NOTES.md names the limit of 512).
6. **A journal that's cut short after a crash can lose announced sales, with only a line in the log.** After a kill, I cut state.1 to half of its contents. The server logged that it had removed an incomplete line, and started with Bo's debt gone. Other cuts gave exit code 4. This is the store library's recovery, and takes damage from outside.
