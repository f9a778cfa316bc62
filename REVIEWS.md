# Reviews

## 2027-01-09, of 147cbf2
**No bug was found.**

### What I tried
On the built server, unless it says otherwise:
- About 57,000 `SEND`, `DELIVER`, `HOLD` and `ACCEPT` requests in 400 markets, against a separate model
  in exact fractions. They had rates, fees, steps and amounts of every size, ties, and withdrawals.
  Every reply agreed.
- Odd and malformed settings, currency files, keys, rates, times and signatures. Empty and oversized
  datagrams, clients that leave before their reply, a second server on the port, and README.md's example.
- 500 races between a withdrawal and four acceptances, 200 prices and holds asked about just as they
  expired, and restarts.
- 100,000 holds, kept until they were forgotten five minutes later, and then 100,000 more (55 MB).
  Every pair of 180 currencies, with the largest step and amount (2 to 5 ms a price).
- In tests that I didn't commit: public and IPv6 senders, and setting the clock back.

### Gaps for the owner to decide
README.md or NOTES.md allows each of these, but each could hurt a user. The worst comes first.

1. **A mistaken rate can be accepted after the feed has tried to withdraw it.** Quote EUR/USD at
   `10.8 10.9`, and hold `SEND 10000 EUR USD`. The feed sends a withdrawal and then the right rate, and
   the right rate arrives first. The withdrawal gets `superseded`, and `ACCEPT a h 10000 108000` gets a
   receipt for ten times the money. A withdrawal also gets `superseded` if it's dated in the same
   millisecond as the quote, or just after the clocks are set back by a second. Only one that's dated
   afresh ends the hold. *Should a late withdrawal still end holds on quotes that are no newer than it?*
2. **Too many requests lose withdrawals, as well as delaying them.** With every pair of 180 currencies
   quoted, one client sent 1,000 `DELIVER` requests a second for 8 seconds. Of 20 withdrawals in the
   last 4 seconds, 16 never got a reply, and the server took 7 seconds more to catch up. Anyone who can
   reach the port can do this. *Is one port still right, now that a withdrawal is what ends a hold?*
3. **A restart lets one name be accepted twice.** Hold and accept `h`, and restart. The same `ACCEPT`
   gets `unknown_hold`, so a client that lost its reply can't learn that it was accepted. If it starts
   again, `HOLD` and `ACCEPT` give a second receipt. *Should receipts outlast a restart?*
4. **A withdrawn rate can come back after a quick restart.** With the feed's clock 1.5 seconds ahead,
   quote USD/JPY at `1500 1510` and withdraw it. Restart at once, and replay the first datagram. It gets
   `OK`, and `ACCEPT a j 10000 150000` gets a receipt for a new hold at that rate. *Should quotes dated
   in the first two seconds after a start be refused too?*
5. **Clients can take each other's holds.** A second client that sends the same `HOLD` under the same
   name gets `OK`, and both get the receipt. Neither can tell that the two of them share one deal. Also,
   one client filled all 100,000 places in 1.2 seconds, and new holds got `too_many_holds` for over five
   minutes. *Should names and places belong to a client?*
6. **Some IPv6 senders count as private without being on a private network.** `HOLD` from
   `2002:a00:1::1` (6to4) or `64:ff9b::a00:1` (NAT64) gets `OK`, with no padding. That matters if the
   server listens on IPv6 and nothing filters those addresses. *Should they count as public?*
7. **A second `--payout-steps` drops the first without a word.** With
   `--payout-steps CHF=5 --payout-steps JPY=10`, the server starts and CHF has no step, so its prices
   can't be paid in cash. *Should that exit with code 2?*

### What's called proved
I made two slips in a copy of `serve`, one at a time, and all 117 claims were still proved with each.
The committed code has neither, and README.md now says that these parts are only tested.
- Sending the last reply again for a repeated datagram, which gave a price after it had expired. No
  claim says that a reply was worked out for the latest datagram.
- Replying twice after a datagram that got no reply. The claim only compares the totals.

## 2027-01-09, of 2bca0b3
A second review of the same code, where the first didn't look. **No bug was found.**

### What I tried
On the release build, unless it says otherwise:
- About 620,000 `QUOTE`, `HOLD` and `ACCEPT` datagrams that were dropped, repeated, delayed and reordered,
  with 11 kills and restarts among them, against a separate model in exact fractions. Every reply
  agreed. I left out the holds that were asked about at the very instant of an expiry.
- 1.2 million `HOLD` requests over nine minutes at the limit of holds, with names and places used again
  once they were forgotten. None was forgotten early or late, and memory didn't grow.
- 30,000 spellings of a rate, with exponents, signs, long runs of zeros and values that would wrap.
  Expiries and maximum ages of up to 18,000 years. Tabs, line ends and verbs as ids and names.
- All 17,576 currency codes, each with a step. Every pair of 500 currencies, with all chains tied (29 ms
  a price). A million holds with names that are nearly alike (4 seconds, 380 MB).
- A pause of 35 seconds with quotes, a withdrawal and acceptances waiting. Listening on `::1`. A list of
  currencies that's cut short, reached through a link, or replaced while in use.
- In tests that I didn't commit: senders from other IPv4 ranges, and clocks that are an hour out.

I didn't try listening on every interface, since servers had to stay on the loopback address.

### More gaps for the owner to decide
README.md or NOTES.md allows each of these too. They're numbered on from the first review's, and the
worst comes first.

8. **A quote that was refused as `dated_in_future` takes effect if a copy comes later.** Quote EUR/USD at
   `10.8 10.9`, dated 5 seconds ahead, and it's refused. Withdraw the pair and quote `1.08 1.09`, and both
   get `OK`. Three seconds later, send the first datagram again, which needs no key. It gets `OK`, a
   hold on it is accepted at `amounts=10000,108000`, and the feed's next quote and withdrawal get
   `superseded`. The feed was only told that the rate had been refused. Likewise, with the server's clock
   an hour slow, a 10-second quote that's replayed an hour later gets a receipt.
   *Should a quote that has been refused stay refused?*
9. **A feed whose clock gets over two seconds ahead can't withdraw anything.** Quote `10.8 10.9` and hold
   it, and then date each withdrawal 3 seconds ahead. Ten of them, dated afresh as README.md advises, all
   got `dated_in_future`. `SEND` still gave that rate, and `ACCEPT` got a receipt for it.
   *Should a signed withdrawal end holds even when it's dated ahead?*
10. **One name can be accepted twice with no restart.** Hold and accept `pay-1` on a 1-second quote. After
    302 seconds, with the pair quoted again at the same rate, the same two datagrams get a second
    receipt that's just like the first. A client that retries after an outage can't tell that it has made
    two deals. *Should a `HOLD` carry a date, so that an old one can be refused?*
11. **A datagram that only claims a private address can accept a hold.** `10000` and `10800` came from a
    public sender's `SEND`, and `ACCEPT a h1 10000 10800` from an address that had sent nothing before got
    the receipt. A forger needs only the name, and no reply. Meanwhile a client at `100.64.0.7`, in a range
    that some VPNs and clusters use, gets `not_private`, and no setting changes that.
    *Should `HOLD` and `ACCEPT` be signed, as quotes are?*
12. **One quote made while both clocks are ahead shuts its pair until that time comes.** Set both an hour
    ahead, quote EUR/USD, and put them right. After 59 minutes, a new quote still gets `superseded`, and
    `SEND` gets `no_chain`. The cure is a restart, which loses every receipt (gap 3).
    *Should a quote that's unused for this reason still supersede others?*
13. **A withdrawal whose times differ by a millisecond looks as if it worked.** A feed that reads its clock
    once for each time can send one. It gets `OK`, and `SEND` then gets `no_chain`, but a hold at the
    mistaken rate is still accepted. *Should the reply say that a quote was taken as a withdrawal?*
