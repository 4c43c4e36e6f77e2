# Notes

## Open questions
None.

## Rules that must always hold
1. No garment is in two sales that aren't canceled, alone or in a bundle, even across a crash. A sale's number, buyer, tick, offer, price and garments never change.
2. A winner pays exactly the price that they quoted.
3. No price falls below the seller's floor. A bundle's floor is the sum of its garments' floors.
4. A claim that quotes an expired or unissued tick never wins. One that arrives in time isn't made late by a slow disk or by anyone else's burst of requests, within the limits that README.md and these notes give.
5. The winners are the compatible claims that bring in the most, and arriving first gives no advantage.
6. Everyone sees the same winners and the same remaining rack. Every watcher gets this rack's `SOLD` and `CANCELED` lines once each, in the order that they happened, and a `CANCELED` line before any board that offers its garments again.
7. Only the seller runs the sale, and nobody claims in another buyer's name.
8. A claim is sealed. Until its round is settled, all that anyone else is shown is whether a tick that has expired was quoted, because the next tick comes only if none was. That tells them the oldest tick that was quoted, but not by whom, for what, at what price or how often. Afterwards they're told the winners, and never the claims that lost.
9. A floor shows only in a price that it holds up. A garment's shows when its price falls by less than its drop, and a bundle's when it costs more than its discount would make it.
10. When buyers quote the same price for the same garments, nobody can work out who will win, and each such tie is drawn afresh, even for garments that were put back.
11. If the server starts, every token that it was given has at least 16 bytes, and can sign in. Otherwise it exits with code 2, and never shows the token.
12. However many connections others hold open, there's room for four of the seller's. No crowd of strangers, and no one buyer, can keep another buyer out that way. A place is free again once its connection has ended, however it ended.
13. A sale that was announced is never lost, and nor is a mark or a cancellation that got `OK`. A crash never leaves a cancellation half done.
14. A buyer owes exactly the prices of their unpaid sales.
15. Only an unpaid sale can be canceled, and it stays canceled.
16. Only the seller and its buyer are shown whether a sale that isn't canceled has been paid.
17. Every line of `CLAIMS` is a claim that this buyer made in this round, just as they quoted it, and the list is the same on all of their connections. Asking for it doesn't change who wins, what they pay or when the ticks come.
18. Once the server is told to stop, no price falls further and no more rounds are settled, though a save that has begun may finish.

## Other rules
The owner accepts these three limits:
- A watcher whose link can't carry a board in each tick falls far behind before it skips any.
- The time that the next tick takes to save comes out of the allowance for lag. So if saves take longer than `--lag`, the newest board expires while it's still on screen.
- If the files in the data folder are cut short from outside, announced sales can be lost, with only a line in the log.

These are the choices that were made where SPEC.md and README.md are silent:
- A tick that's held back tells rivals that someone has claimed, while the last one can still be quoted for `--lag`. They can win that way with a bundle, and a fast connection has more time to try it.
- The time of a reply gives a little away, though not who claimed or what. A claim's takes about 10 microseconds longer when 64 offers have been claimed, and a round with many claimed bundles takes up to a second longer to settle.
- A claim can't be taken back. If a buyer claims the same garments twice, even through different offers, the higher price stands, or the first claim at one price.
- `CLAIMS` lists a claim even if a rival has beaten it, since leaving it out would break rule 8.
- A buyer may claim any number of offers, even overlapping ones, and may win any that are compatible.
- If different choices of winners would bring in the same, the one with the largest bundle wins. After that it goes by position on the rack.
- An offer that reaches its floor stays on sale there. A bundle whose discount would take it lower shows its floor at once, even before the sale starts. A seller who wants floors hidden should keep discounts small.
- A bundle's discount is rounded down to a whole cent.
- A garment or a bundle can be added during a sale, and appears in the next tick. Nothing can be edited or removed, except by clearing the rack.
- Garments and bundles share one set of names, and a name can't be used again until the rack is cleared.
- Tick numbers and sale numbers are never used again, even on a new rack or after a restart.
- After a pause, the ticks that are already out can be quoted until they expire, and their claims are settled.
- A claim's reply waits for any save that's under way. Up to 512 claims can wait on one connection, or fewer with other requests among them, such as `CLAIMS`. Any more are judged as if they arrived once those were answered.
- `CLAIMS` waits for the claims of that buyer's that the server has already read, on any connection, even one that has dropped. It gives the list as it is when the reply is sent, so it may also take in claims that were sent just after it.
- A watcher who reads slowly may skip boards, but never a sale or a cancellation. They still get those of a rack that was cleared while they were behind.
- While the server stops, a claim on a tick that's still live may get `OK`. It's void, like the rest of its round.
- While the disk is full, prices hold and nothing is announced. The round is settled once there's room.
- When many connections are ended within 8 seconds (more than a sixth of all that the server can hold), the rest are closed straight after their last reply. A client that's still sending may then be reset.
- A server that can hold fewer than 9 connections keeps them all for the seller.
- A connection that has sent no request yet has no place, and gets `BYE full` if a full server needs its room.
- A connection keeps its place until its claims have been answered, even if its client hangs up first.
- A garment that was hung up before there were payments starts again, whenever it's put back, from the price that the older server last saved for it. That price went on falling after the garment was sold, so it may be the floor.
- A sale at a price of 0 is unpaid until it's marked, so its buyer is listed by `OWED`.
- A sale number that's too large for 63 bits, or a name in `BILL` that no buyer could have, gives `ERR bad`. A malformed request gives that whoever sends it.
- While ticks are out, a canceled sale's garments count as unsold at once, though no board shows them yet. So they can go in a new bundle, and the sale doesn't stop if everything else sells.
- Adding or removing a buyer takes a restart.
