# Exchange Rate Quotes

A UDP server that converts money through chains of fresh exchange quotes. A feed sends it buying and
selling rates. A client gives either the amount to send or the amount that must arrive, and gets
back both amounts, the best chain of up to three exchanges, and when that answer expires. It can
also hold a price until the customer accepts it.

## Run it

    stet release
    export FEED_KEY=$(openssl rand -hex 16)
    out/main --listen 127.0.0.1:9000 --currencies currencies.json &

- `--currencies` names a JSON object that gives each three-letter currency's decimal places, from 0
  to 9. currencies.json is a sample.
- `--max-age` is how long after it was made a quote may be used. The default is `60s`.
- `--max-holds` is how many holds may be remembered at once, from 1 up. The default is 100,000, which
  take about 50 MB.
- `--payout-steps` rounds payouts down to what can be paid in cash, as in `CHF=5,JPY=10`. A step is a
  whole number of its currency's smallest unit, from 1 to 10^9, and is 1 for a currency that isn't
  named. The server exits with code 2 if the list is empty or malformed, has a step out of range, or
  names a currency twice or one that isn't in `--currencies`.
- `FEED_KEY` is the key that the feed signs its quotes with, of at least 16 bytes.

If a setting is given twice on the command line, the server names it and exits with code 2.

Once it says that it's listening, publish two quotes and ask for a price, in the same bash shell:

    ask() { (exec 3<> /dev/udp/127.0.0.1/9000; printf %s "$*" >&3; timeout 1 head -n 1 <&3); }
    quote() {
      now=$(($(date +%s%N) / 1000000))
      message="QUOTE q $* $now $((now + 60000))"
      ask "$message $(printf %s "$message" | openssl sha256 -hmac "$FEED_KEY" -r | cut -c 1-64)"
    }

    quote GBP USD 1.2700 1.2705 20 0 0
    quote USD JPY 149.50 149.55 0 30 50
    ask SEND a 10000 GBP JPY     # OK a send=10000 receive=18902 chain=GBP,USD,JPY expires=…
    ask DELIVER b 20000 GBP JPY  # OK b send=10580 receive=20000 chain=GBP,USD,JPY expires=…

So £100.00 buys ¥18,902, and it takes £105.80 to deliver ¥20,000. To honor a price, hold it under a
name. It can then be accepted until it expires, even if the rate has moved:

    ask HOLD c h1 SEND 10000 GBP JPY 5000  # OK c send=10000 receive=18902 chain=GBP,USD,JPY expires=…
    quote USD JPY 140 141 0 40 50
    ask SEND d 10000 GBP JPY               # OK d send=10000 receive=17687 chain=GBP,USD,JPY expires=…
    ask ACCEPT e h1 10000 18902            # OK e chain=GBP,USD,JPY amounts=10000,12674,18902 fees=20,30

## The protocol

A request is one datagram of up to 1,200 bytes, with spaces between its words. Its `ID` is up to 64
printable ASCII characters, and comes back in the reply. Datagrams get lost, so send a request again
if there's no reply. Every request is safe to repeat, and for a hold that's so while it's remembered.

Amounts are whole numbers of a currency's smallest unit, from 1 to 10^18. Times are milliseconds
since 1970, in UTC. An answer is good until just before its `expires`.

| Request | Reply |
|-|-|
| `SEND ID AMOUNT FROM TO` | `OK ID send=N receive=N chain=FROM,…,TO expires=TIME`, with the most that can arrive |
| `DELIVER ID AMOUNT FROM TO` | The same, with the least to send. Rounding can make `receive` more than `AMOUNT` |
| `HOLD ID NAME SEND\|DELIVER AMOUNT FROM TO MIN_MS` | The same as that `SEND` or `DELIVER`, from the quotes with at least `MIN_MS` left |
| `ACCEPT ID NAME SEND RECEIVE` | `OK ID chain=FROM,…,TO amounts=N,…,N fees=N,…` |
| `CURRENCY ID CODE` | `OK ID places=N`, or `OK ID places=N step=N` if its step is above 1 |
| `QUOTE ID BASE COUNTER BID ASK FEE_BPS BASE_FEE COUNTER_FEE QUOTED_AT EXPIRES_AT SIGNATURE` | `OK ID expires=TIME` |

**Quotes.** `BID` and `ASK` are the price of one whole `BASE` in `COUNTER`, with up to nine decimal
places. Customers sell `BASE` at the bid, and buy it at the ask. `SIGNATURE` is the HMAC-SHA-256, in
hex, of all that comes before the space in front of it. A quote replaces the pair's older one, and
expires at `EXPIRES_AT` or at the maximum age, whichever is first. If `QUOTED_AT` is ahead of the
server's clock, the quote expires that much sooner, so that it's never used for longer than it was
meant to last.

**Withdrawals.** To withdraw a pair, send a quote whose two times are equal. It ends the open holds on
every quote for that pair that's dated no later than it, whichever arrives first. It takes the place of
the pair's current quote, even one with the same date. But if that quote is dated later, the reply is
`superseded`, and that quote and its holds stand.

A withdrawal that's dated over two seconds ahead gets `dated_in_future`, so that the feed learns of its
clock. But when it first arrives, it counts as one that's dated exactly two seconds ahead of the
server's clock, rounded down to a millisecond. So it shuts out a feed with the right time for two
seconds at most, and doesn't cover a quote that's dated later than that. A withdrawal that's badly
signed or malformed, or gets `before_start`, doesn't count, and changes nothing.

**Dates in the future.** A quote or a withdrawal that's dated over two seconds ahead of the server's
clock gets `dated_in_future`. So does any later one with the same currencies, rates, fees and times,
even once its date has come, and that copy changes nothing. This has three limits:
- The server remembers only the latest 100,000 different ones, which take about 30 MB.
- A restart forgets them.
- It can't know about one that it never received.

In those cases a copy is taken for a new quote or withdrawal, and anyone can send one.

**Holds.** `HOLD` uses only the quotes that have at least `MIN_MS` milliseconds left, both by the wall
clock and in elapsed time. On `OK`, that price is held under `NAME`, which has the form of an id. All
clients share the names. Only a sender on a private network may use `HOLD` and `ACCEPT`. A hold is
open until it ends in one of these ways:
- `accepted`: `ACCEPT` gave its name, and the two amounts that it showed.
- `expired`: when it's asked about, one of its quotes would be unusable even if it hadn't been
  replaced. That includes while the clock is set back, as below.
- `withdrawn`: a withdrawal has covered one of its quotes, as above. Quoting the pair again doesn't
  undo that. If it has expired too, it's `expired`.

Once a reply has told how a hold ended, that's final. Repeating `HOLD` with the same terms gives the
same answer while the hold is open, and afterwards its ending as a refusal.

A newer quote changes neither a hold's amounts nor its expiry. So **the feed must withdraw a mistaken
rate to end its holds.** It can send the right rate at once, dated later than the withdrawal.

**Receipts.** `amounts` has the amount in each currency of the chain. `fees` has each exchange's
percentage and fixed fee together, in the currency that goes in. Repeating `ACCEPT` gives the same
receipt, even after expiry or a withdrawal.

A hold is remembered until five minutes after its first quote runs out, in elapsed time. Then its name
is free, and a late copy of a request would be taken for a new one, so give each hold a name of its own.

**Restarts.** A restart forgets holds and receipts, so a client has to keep the receipts that it
needs. `unknown_hold` doesn't show that a hold was never accepted.

Quotes are kept in memory too, so after a restart the feed has to send them again, dated afresh. A
quote or a withdrawal that's dated before the server started is refused, so that a copy of an old
datagram can't bring its rate back. The start is the clock's present time, less the time that the
server has been running, rounded down to a millisecond.

A date can't show which side of a restart a quote was made on if the clocks disagree. If the feed's
clock is ahead and the restart is quick, or the server's clock has been set back since, an old quote
can still be accepted, until the feed sends that pair a later-dated one. If the feed's clock is
behind, its new quotes are refused for that long after a start. A withdrawal that gets `before_start`
has no effect on quotes or holds, so the feed should keep sending one, dated afresh, until it gets `OK`.

**Setting the clock back.** A quote isn't used while the server's clock is more than two seconds
behind where it would be if nobody had set it since that quote arrived. Prices come from the
remaining quotes, and sending it again doesn't bring it back. If the clock is put forward again, it's
used for whatever is left of its time. A step back of up to two seconds can leave `expires` late by
that much.

An unused quote still makes earlier-dated ones for its pair `superseded`, so the pair can't be quoted
or withdrawn until the clock catches up. **Restart the server after setting the clock back by much.**

**Each exchange** takes `FEE_BPS` hundredths of a percent from the money that goes in, rounded up.
It also takes a fixed fee, which is `BASE_FEE` or `COUNTER_FEE` according to the currency that goes
in. It converts the rest, and rounds down to a whole smallest unit.

**Payout steps.** The last exchange's payout is then rounded down to a multiple of its currency's step.
That's the `receive` of `SEND`, `DELIVER` and `HOLD`, and the last amount in a receipt. So with
`JPY=10`, the £100.00 above buys ¥18,900. What's cut off isn't counted in `fees`, and the steps of the
currencies that are sent or passed through don't count. Chains are compared after this rounding, but
the limit of 10^18 applies before it.

**A refusal** is `ERR ID REASON`:

| Reason | Meaning |
|-|-|
| `no_chain` | No chain of fresh quotes joins the two currencies |
| `unconvertible_amount` | On every chain, the amount shrinks or rounds to nothing, or goes over 10^18 |
| `bad_request` | There are too many words, or too few, or a `HOLD` has neither `SEND` nor `DELIVER` |
| `unknown_currency`, `same_currency` | A currency isn't in the list, or both are the same |
| `bad_amount` | An amount isn't a whole number from 1 to 10^18 |
| `bad_signature` | The quote isn't signed with `FEED_KEY` |
| `bad_rate` | A rate isn't above 0 and at most 10^9, has too many places, or the bid is above the ask |
| `bad_fee` | `FEE_BPS` isn't from 0 to 9999, or a fixed fee isn't from 0 to 10^18 |
| `bad_time` | A time is malformed, the quote expires before it was made, or `MIN_MS` isn't from 0 to 86,400,000 |
| `before_start` | `QUOTED_AT` is before the server started |
| `dated_in_future` | `QUOTED_AT` is over two seconds ahead of the server's clock, or this is a copy of a quote that was refused for that |
| `superseded` | The pair has a later-dated quote, or a different one with the same date and this isn't a withdrawal |
| `not_private` | The sender of a `HOLD` or an `ACCEPT` isn't on a private network. This comes before any other reason |
| `bad_name` | `NAME` doesn't have the form of an id |
| `name_taken` | A hold with other terms has that name |
| `too_many_holds` | There's a price, but `--max-holds` holds are remembered already, counting those that have ended |
| `unknown_hold` | No hold is remembered under that name |
| `wrong_amounts` | The amounts aren't the hold's. This changes nothing, and comes before its ending |
| `accepted`, `expired`, `withdrawn` | The hold has ended that way |
| `unpadded` | The reply would be longer than the request, and the sender isn't on a private network. Pad the request to 200 bytes with spaces |

A sender is *private* if its address is in 127.0.0.0/8, 10.0.0.0/8, 172.16.0.0/12, 192.168.0.0/16 or
169.254.0.0/16, even in IPv4-mapped form, or is ::1, or is in fc00::/7 or fe80::/10. Every other sender
is public, including a 6to4 or NAT64 one, whatever address is inside.

A datagram that's too long, or doesn't begin with a verb and an id, gets no reply. Nor does one from
a public address that's shorter than even `unpadded` would be. Anyone who can reach the port can ask
for prices, any private sender can accept any hold, and replies aren't signed, so run it on a network
that you trust.

The feed and the clients share one port, so more requests than the server can answer will hold up the
feed. Until a new quote or a withdrawal is read, the old quote is used.

## What's proved, and what's tested

The server reads two clocks. The *wall clock* gives the date, and can be set. The *steady clock* counts
elapsed time, and can't.

The rules for prices, steps, quotes and holds are proved of the code that handles a datagram. **That
the server runs that code for every datagram, even a repeat, and sends its reply once, is only tested.**

**Proved about the prices from `SEND` and `DELIVER`,** for every set of quotes and every amount:
- A well-formed `SEND` or `DELIVER` is answered with the best price, or with the right reason why
  there's none, unless the request needs more padding.
- An answer uses only the pairs' current quotes, none of which had expired on either clock. Both
  clocks are read after the request is received.
- An answer's `expires` is still to come when it's priced, and is exactly the earliest of its quotes'.
  However the clock is set, it promises at most two seconds more than any of them really has left.
- A quote is fresh until it expires, except while the wall clock has been set back by more than two
  seconds, in all, since the quote arrived.
- An answer's amounts are exactly what its chain gives, by the rules above. No exchange pays more
  than its exact rate and fees would, and changing money back through the same quote never gains.
- No chain of up to three fresh quotes, with no currency twice and no amount over 10^18, gives a
  better price once its payout is rounded. If any such chain can carry the amount, and pay out at
  least one step, a price is given.
- With the same quotes at the same instant, sending what `DELIVER` asked for delivers just what it
  said, which is at least the amount wanted.

**Proved about payout steps,** from start-up until the server stops:
- Every `receive`, held or not, and the last amount in every receipt, is a positive multiple of its
  currency's step. No datagram changes a step.
- The rounding never adds to a payout, and cuts off less than one step.
- A price or a receipt uses only the step of the currency that arrives. A step of 1 changes nothing.

**Proved about quotes,** from start-up until the server stops:
- A quote is never forgotten. It's only ever replaced by a newer one for the same pair, or by a
  withdrawal with its own date, and only by a datagram that passes the signature check.
- A quote that's dated before the server started is refused, and changes nothing. The start is a
  fixed time on the steady clock, read after the server has its port.
- A well-formed, signed quote takes effect if it's the pair's newest, isn't dated before the start or
  over two seconds ahead, and isn't a copy of one that's remembered as `dated_in_future`.
- The latest 100,000 different quotes and withdrawals that got `dated_in_future` are remembered. A
  copy of one is refused, and changes no price and no hold.
- A quote expires just when the protocol says. By the steady clock it gets exactly the time that it
  had left when it arrived. Neither sending it again nor setting the wall clock back adds to that.
- However any clock is set, a quote is never used for longer than `--max-age`, or than the time from
  its `QUOTED_AT` to its `EXPIRES_AT`. So a withdrawal's rates are never used.
- A well-formed, signed withdrawal counts unless it's dated before the start, or is a copy of one that's
  remembered. If it's over two seconds ahead, its date is taken to be two seconds ahead. It takes the
  place of its pair's quote, unless that's dated later, and then it changes no price.

**Proved about holds,** from start-up until the server stops:
- A new hold gets the best price, as above, among the quotes with at least `MIN_MS` left on both
  clocks. If there's a price, the hold is only refused when `--max-holds` holds are remembered. No more
  than that are ever remembered, and a refused `HOLD` keeps nothing.
- A hold is remembered until exactly five minutes after its first quote runs out on the steady clock.
  Until then, no datagram changes its terms, its price or its expiry.
- A repeated `HOLD` gives the same price while the hold is open, and never afterwards. It never shows
  a price from an expired quote, or promises over two seconds more than is left.
- `ACCEPT` with an open hold's amounts gets a receipt, which begins and ends with those amounts. Each
  amount and fee in it is what the held quotes give, with only the last amount rounded to its step. A
  repeat gets the same receipt.
- A hold never becomes accepted while one of its quotes is expired. Nor does it once a withdrawal has
  counted that's for the pair of one of its quotes, and is dated no earlier than that quote, in
  whatever order they arrived. Nothing else withdraws a hold, so a withdrawal that's lost, or that
  counts as dated before the quote, doesn't end it. Nothing undoes a withdrawal.
- While a hold is remembered, every reply that tells its ending tells the same one.
- Only a private sender's `HOLD` or `ACCEPT` makes or accepts a hold, and neither changes a quote.

**Proved about the server:**
- The server sends nothing but replies, and each goes to the sender of the latest datagram. Unless
  that sender is private, the reply is no longer than the datagram, which is checked for every reply.
- No reply depends on `FEED_KEY`, except through which datagrams pass the signature check. This
  says nothing about how long a reply takes.
- Nothing that arrives can make the server panic.

**Where the proofs stop.** They trust the system's clocks, including that the steady one never goes
back, and what the socket says of a datagram's size and sender. They know a quote's age only by its
date. A sender that forges a private address counts as private.

These are only tested:
- reading requests, the list of currencies and the settings, and writing replies
- that each currency has the step that `--payout-steps` gave it, and that no setting may be given twice
- the signature check itself, that it uses `FEED_KEY`, and that the key isn't printed or logged
- the replies to `QUOTE`, to `CURRENCY` and to malformed requests, and which reason a refused `HOLD` or
  `ACCEPT` gives
- that a new hold isn't affected by a withdrawal that arrived before it was made
- how ties are broken
- that a private sender needs no padding, and that 200 bytes are enough for a public one
- that the start is no later than when the server says that it's listening
- starting, stopping, and what happens when the socket fails

Tests also compare the replies to `QUOTE`, `SEND` and `DELIVER` with a slow, simple model, over the
whole range of rates, fees, amounts and payout steps, with repeated quotes, and with the wall clock set
back and ahead. They do the same for `HOLD` and `ACCEPT`, mostly at ordinary rates. The built server is
run with a quote for every pair of 180 currencies and the largest step, and then restarted and given
100,000 holds and over 100,000 quotes from the future.
