# Reviews

## 2027-01-09, of 147cbf2
**No bug was found.**

### What I tried
On the built server, unless it says otherwise:
- About 57,000 `SEND`, `DELIVER`, `HOLD` and `ACCEPT` requests in 400 markets, against a separate model
  in exact fractions. They had rates, fees, steps and amounts of every size, ties, and withdrawals.
  Every reply agreed.
- Odd and malformed settings, currency files, keys, rates, times and signatures. Empty and oversized
  datagrams, clients that leave before their reply, a second server on the port, and README.md's example.
- 500 races between a withdrawal and four acceptances, 200 prices and holds asked about just as they
  expired, and restarts.
- 100,000 holds, kept until they were forgotten five minutes later, and then 100,000 more (55 MB).
  Every pair of 180 currencies, with the largest step and amount (2 to 5 ms a price).
- In tests that I didn't commit: public and IPv6 senders, and setting the clock back.

### Gaps for the owner to decide
README.md or NOTES.md allows each of these, but each could hurt a user. The worst comes first.

1. **A mistaken rate can be accepted after the feed has tried to withdraw it.** Quote EUR/USD at
   `10.8 10.9`, and hold `SEND 10000 EUR USD`. The feed sends a withdrawal and then the right rate, and
   the right rate arrives first. The withdrawal gets `superseded`, and `ACCEPT a h 10000 108000` gets a
   receipt for ten times the money. A withdrawal also gets `superseded` if it's dated in the same
   millisecond as the quote, or just after the clocks are set back by a second. Only one that's dated
   afresh ends the hold. *Should a late withdrawal still end holds on quotes that are no newer than it?*
2. **Too many requests lose withdrawals, as well as delaying them.** With every pair of 180 currencies
   quoted, one client sent 1,000 `DELIVER` requests a second for 8 seconds. Of 20 withdrawals in the
   last 4 seconds, 16 never got a reply, and the server took 7 seconds more to catch up. Anyone who can
   reach the port can do this. *Is one port still right, now that a withdrawal is what ends a hold?*
3. **A restart lets one name be accepted twice.** Hold and accept `h`, and restart. The same `ACCEPT`
   gets `unknown_hold`, so a client that lost its reply can't learn that it was accepted. If it starts
   again, `HOLD` and `ACCEPT` give a second receipt. *Should receipts outlast a restart?*
4. **A withdrawn rate can come back after a quick restart.** With the feed's clock 1.5 seconds ahead,
   quote USD/JPY at `1500 1510` and withdraw it. Restart at once, and replay the first datagram. It gets
   `OK`, and `ACCEPT a j 10000 150000` gets a receipt for a new hold at that rate. *Should quotes dated
   in the first two seconds after a start be refused too?*
5. **Clients can take each other's holds.** A second client that sends the same `HOLD` under the same
   name gets `OK`, and both get the receipt. Neither can tell that the two of them share one deal. Also,
   one client filled all 100,000 places in 1.2 seconds, and new holds got `too_many_holds` for over five
   minutes. *Should names and places belong to a client?*
6. **Some IPv6 senders count as private without being on a private network.** `HOLD` from
   `2002:a00:1::1` (6to4) or `64:ff9b::a00:1` (NAT64) gets `OK`, with no padding. That matters if the
   server listens on IPv6 and nothing filters those addresses. *Should they count as public?*
7. **A second `--payout-steps` drops the first without a word.** With
   `--payout-steps CHF=5 --payout-steps JPY=10`, the server starts and CHF has no step, so its prices
   can't be paid in cash. *Should that exit with code 2?*

### What's called proved
I made two slips in a copy of `serve`, one at a time, and all 117 claims were still proved with each.
The committed code has neither, and README.md now says that these parts are only tested.
- Sending the last reply again for a repeated datagram, which gave a price after it had expired. No
  claim says that a reply was worked out for the latest datagram.
- Replying twice after a datagram that got no reply. The claim only compares the totals.
