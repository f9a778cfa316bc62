# Notes

## Open questions
None.

## Rules that must always hold
1. I'm never shown a price that comes from an expired quote, and a quote is never used for longer than
   it was meant to last. A receipt is a record, and not a price.
2. An answer's `expires` is exactly the earliest of its quotes'. However the clock is set, when I'm
   given an answer, its `expires` promises at most two seconds more than its first quote to expire
   really has left.
3. If I send what a reverse calculation told me to, at least the amount I asked for arrives, and no
   smaller payment would have done.
4. Every amount is an exact whole number of its currency's smallest unit, and rounding never creates
   money.
5. Every amount that I'm told will arrive, in a price or a receipt, is a positive multiple of its
   currency's step. No other currency's step counts, whatever I send or pass through.
6. No other short chain of fresh quotes would have given me a better price, once its payout was
   rounded down to the step. For a hold, that's when it was made, and among the quotes that had as
   long left as I asked for.
7. Only the feed can set a rate, and a late or repeated datagram can't undo what the feed has said or
   been told. While the server runs, an earlier-dated rate never comes back. A quote that's dated before
   the server started is never accepted. While a quote or a withdrawal that got `dated_in_future` is
   remembered, no copy of it changes a price or a hold.
8. A withdrawal never gives a price. Once it counts, no hold on its pair's quotes up to its date becomes
   accepted, in whatever order the datagrams arrived. It never takes away a later-dated quote, or ends a
   hold for using one. If it got `dated_in_future`, its date in these rules is the one that it counted as.
9. When I accept a hold, I get exactly the amounts that it showed, whatever has been quoted since. A
   hold never becomes accepted while one of its quotes is expired.
10. While a hold is remembered, I'm never told two different endings for it, however datagrams are
    repeated or delayed. So a receipt stands, even after a withdrawal.

## Other rules
**Prices**
- For `DELIVER`, if several chains cost the same, the one that delivers most wins. After price, a
  tie goes to the chain that expires latest, then to the one with fewest exchanges, and then to the
  one whose currencies come first in the alphabet.
- A chain on which any amount would go over 10^18 is left out, so a worse chain may be offered.
- `DELIVER` may ask for an amount that isn't a multiple of the step. It's priced as the next multiple
  up, so it gets `unconvertible_amount` if that's over 10^18.

**Quotes**
- There's one signed feed, with one quote for each pair, so rival dealers' quotes aren't compared. A
  quote for EUR/USD and one for USD/EUR are for the same pair.
- A quote that's made at the same time as the pair's current one gets `OK` if it has the same rates,
  fees and lifetime (up to the maximum age), and changes nothing. Turned the other way round, it only
  counts as the same if both quotes' rates are 10^(counter's places − base's places), such as 1 for
  EUR/USD.
- A newer quote replaces an older one even if it has expired by the time it arrives. It gets `OK`,
  with an `expires` that has passed.
- A quote's expiry is rounded down to a whole millisecond.
- A quote expires when either the wall clock or the time elapsed since it arrived says so. If the wall
  clock jumps ahead and then comes back, the quote is used again for whatever is left of its time.
- `before_start` comes after the refusals for a bad signature or a malformed quote, and before
  `dated_in_future` and `superseded`. Setting the clock ahead moves the start too, so even a repeat of
  the pair's current quote can get it.
- A copy of a quote that got `dated_in_future` gets that again, in place of `superseded` or `OK`.
- Refused quotes are compared by value, with the currencies in the same order and with `EXPIRES_AT` as
  it was sent. They're forgotten in the order of their first refusals, so a copy doesn't renew one.

**Holds**
- A hold's terms are compared by value, so `0100` and `100` are the same amount. Two amounts to
  deliver are different terms even if they come to the same multiple of the step.
- A repeated `HOLD` gives its price while the hold is open, even with less than `MIN_MS` left.
- `name_taken` and `wrong_amounts` tell no ending, so they make none final. They're also given for a
  hold that has ended.
- A malformed `HOLD` or `ACCEPT` gets the first that applies of `bad_request`, `bad_name`,
  `unknown_currency`, `same_currency`, `bad_amount` and `bad_time`, before its name is looked up.
- A `HOLD` or `ACCEPT` from a public address that's shorter than `not_private` would be gets
  `unpadded`, or no reply if that's too long as well.

**Running the server**
- `--payout-steps` takes no spaces.
- The exit code is 0 after SIGTERM or SIGINT, 2 for a bad setting, and 1 for any other failure.
