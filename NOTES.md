# Notes

## Open questions
None.

## Rules that must always hold
1. I'm never shown a price that comes from an expired quote. A receipt is a record, and not a price.
2. An answer's `expires` is exactly the earliest of its quotes'. However the clock is set, when I'm
   given an answer, its `expires` promises at most two seconds more than its first quote to expire
   really has left.
3. If I send what a reverse calculation told me to, at least the amount I asked for arrives, and no
   smaller payment would have done.
4. Every amount is an exact whole number of its currency's smallest unit, and rounding never creates
   money.
5. No other short chain of fresh quotes would have given me a better price, once its payout was
   rounded down to the step. For a hold, that's when it was made, and among the quotes that had as
   long left as I asked for.
6. Only the feed can set a rate. While the server runs, a late or repeated datagram never brings an
   older rate back. Which of two quotes is older goes by their dates. Here and below, a withdrawal that
   got `dated_in_future` has the date that it counted as.
7. A quote is never used for longer than it was meant to last, so a withdrawal never gives a price.
8. A quote dated before the server started is never accepted.
9. When I accept a hold, I get exactly the amounts that it showed, whatever has been quoted since.
10. A hold never becomes accepted while one of its quotes is expired. Once a withdrawal counts, no
    hold on its pair's quotes up to its date becomes accepted, in whatever order the datagrams
    arrived. A receipt already given stands.
11. While a hold is remembered, I'm never told two different endings for it, however datagrams are
    repeated or delayed.
12. Every amount that I'm told will arrive, in a price or a receipt, is a positive multiple of its
    currency's step.
13. Only the step of the currency that arrives counts. If that's 1, my prices and receipts are just as
    they'd be with no steps, whatever I send or pass through.
14. A withdrawal never takes away a later-dated quote, or ends a hold for using one.
15. While a quote or withdrawal that got `dated_in_future` is remembered, no copy of it changes a price
    or a hold.

## Other rules
- There's one signed feed, with one quote for each pair, so rival dealers' quotes aren't compared.
- A chain has three exchanges at most, and visits no currency twice.
- Each quote has a percentage and a fixed fee, both taken from the money that goes in. Rounding never
  favors the customer: fees round up, and payouts round down.
- An answer to `SEND` or `DELIVER` is a price to show, and reserves nothing. A newer quote can change
  the price before the answer expires.
- The feed and the clients share one port.
- For `DELIVER`, if several chains cost the same, the one that delivers most wins. After price, a
  tie goes to the chain that expires latest, then to the one with fewest exchanges, and then to the
  one whose currencies come first in the alphabet.
- A chain on which any amount would go over 10^18 is left out, so a worse chain may be offered.
- `DELIVER` may ask for an amount that isn't a multiple of the step. It's priced as the next multiple
  up, so it gets `unconvertible_amount` if that's over 10^18.
- A quote for EUR/USD and one for USD/EUR are for the same pair.
- A quote that's made at the same time as the pair's current one gets `OK` if it has the same rates,
  fees and lifetime (up to the maximum age), and changes nothing. Turned the other way round, it only
  counts as the same if both quotes' rates are 10^(counter's places − base's places), such as 1 for
  EUR/USD.
- A withdrawal takes the place of a different withdrawal with the same date, as it would of any quote.
- `before_start` comes after the refusals for a bad signature or a malformed quote, and before
  `dated_in_future` and `superseded`. Setting the clock ahead moves the start too, so even a repeat of
  the pair's current quote can get it.
- A copy of a quote that got `dated_in_future` gets that again, in place of `superseded` or `OK`. That
  holds even for the pair's current quote, if a repeat was refused while the clock was set back.
- Refused quotes are compared by value, with the currencies in the same order and with `EXPIRES_AT` as
  it was sent. They're forgotten in the order of their first refusals, so a copy doesn't renew one.
- A quote's expiry is rounded down to a whole millisecond.
- A newer quote replaces an older one even if it has expired by the time it arrives. It gets `OK`,
  with an `expires` that has passed.
- A quote expires when either the wall clock or the time elapsed since it arrived says so. Setting
  the clock back doesn't keep it alive.
- If the wall clock jumps ahead and then comes back, a quote is used again for whatever is left of
  its time.
- Only a quote whose two times are equal is a withdrawal. One that has merely expired by the time it
  arrives ends no holds.
- A hold's terms are compared by value, so `0100` and `100` are the same amount. Two amounts to
  deliver are different terms even if they come to the same multiple of the step.
- A repeated `HOLD` gives its price while the hold is open, even with less than `MIN_MS` left.
- `name_taken` and `wrong_amounts` tell no ending, so they make none final. They're also given for a
  hold that has ended.
- A malformed `HOLD` or `ACCEPT` gets the first that applies of `bad_request`, `bad_name`,
  `unknown_currency`, `same_currency`, `bad_amount` and `bad_time`, before its name is looked up.
- A `HOLD` or `ACCEPT` from a public address that's shorter than `not_private` would be gets
  `unpadded`, or no reply if that's too long as well.
- `--payout-steps` takes no spaces.
- The exit code is 0 after SIGTERM or SIGINT, 2 for a bad setting, and 1 for any other failure.
