# Exchange Rate Quotes

This is a UDP server for a payment company that has to show a converted price, even when there's no
direct rate between two currencies. A *feed* sends it buying and selling rates, called *quotes*. A client
gives either the amount to send or the amount that must arrive, and gets back both amounts, the best
chain of exchanges, and when that answer expires. It can also *hold* a price until the customer accepts it.

## Run it

Build the server and start it, in bash:

    stet release
    export FEED_KEY=$(openssl rand -hex 16)
    out/main --listen 127.0.0.1:9000 --currencies currencies.json &
    sleep 1

In the same shell, play the feed by publishing two quotes, and then ask for prices:

    ask() { (exec 3<> /dev/udp/127.0.0.1/9000; printf %s "$*" >&3; timeout 1 head -n 1 <&3); }
    quote() {
      now=$(($(date +%s%N) / 1000000))
      message="QUOTE q $* $now $((now + 60000))"
      ask "$message $(printf %s "$message" | openssl sha256 -hmac "$FEED_KEY" -r | cut -c 1-64)"
    }

    quote GBP USD 1.2700 1.2705 20 0 0  # OK q expires=…
    quote USD JPY 149.50 149.55 0 30 50 # OK q expires=…
    ask SEND a 10000 GBP JPY            # OK a send=10000 receive=18902 chain=GBP,USD,JPY expires=…
    ask DELIVER b 20000 GBP JPY         # OK b send=10580 receive=20000 chain=GBP,USD,JPY expires=…

So £100.00 buys ¥18,902, and it takes £105.80 to deliver ¥20,000. Those answers reserve nothing, and a
newer quote can change the price before they expire. To honor a price, hold it under a name. It can then
be accepted even if the rate has moved. These quotes last for a minute, so go on within that time:

    ask HOLD c h1 SEND 10000 GBP JPY 5000  # OK c send=10000 receive=18902 chain=GBP,USD,JPY expires=…
    quote USD JPY 140 141 0 40 50          # OK q expires=…
    ask SEND d 10000 GBP JPY               # OK d send=10000 receive=17687 chain=GBP,USD,JPY expires=…
    ask ACCEPT e h1 10000 18902            # OK e chain=GBP,USD,JPY amounts=10000,12674,18902 fees=20,30
    kill $!                                # This stops the server.

## How a price is worked out

Every amount is a whole number of its currency's smallest unit, such as pence or yen.

**An exchange** first takes its quote's percentage fee from the money that goes in, rounded up, and then
its fixed fee. It converts the rest, and rounds down. Above, 10,000 pence less 0.2% are 9,980, which
fetch 12,674 cents at 1.27. Less 30 cents, those fetch 18,902 yen at 149.50.

**A chain** is up to three exchanges in a row, with no currency twice. The server compares every chain
whose quotes are fresh. `SEND` picks the one on which the most arrives, and `DELIVER` picks the one that
costs least. The answer expires with the first of its quotes.

**A payout step** rounds the last exchange's payout down to what can be paid in cash. That's the
`receive` of a price, and the last amount in a receipt. So with a step of 10 yen, the £100.00 above buys
¥18,900. What's cut off isn't counted as a fee, and the steps of the currencies that are sent or passed
through don't count. Chains are compared after this rounding, but the limit of 10^18 on an amount
applies before it.

## Settings

- `--listen` is the address where the feed's quotes and the clients' requests both arrive.
- `--currencies` names a JSON object that gives each three-letter currency's decimal places, from 0
  to 9. currencies.json is a sample.
- `--max-age` is how long after it was made a quote may be used. The default is `60s`.
- `--max-holds` is how many holds may be remembered at once, from 1 up. The default is 100,000, which
  take about 50 MB.
- `--payout-steps` is a list such as `CHF=5,JPY=10`. A step is from 1 to 10^9 smallest units, and is 1
  for a currency that isn't named. The server exits with code 2 if the list is empty or malformed, has a
  step out of range, or names a currency twice or one that isn't in `--currencies`.
- `FEED_KEY`, in the environment, is the key that the feed signs its quotes with, of at least 16 bytes.

If a setting is given twice on the command line, the server names it and exits with code 2.

## The protocol

A request is one datagram of up to 1,200 bytes, with spaces between its words. Its `ID` is up to 64
printable ASCII characters, and comes back in the reply. A datagram that's too long, or doesn't begin
with a verb and an id, gets no reply. Datagrams get lost, so send a request again if there's no reply.
Every request is safe to repeat, and for a hold that's so while it's remembered.

Amounts are from 1 to 10^18. Times are milliseconds since 1970, in UTC. An answer is good until just
before its `expires`. NOTES.md has the finer rules, such as how ties are broken.

| Request | Reply |
|-|-|
| `SEND ID AMOUNT FROM TO` | `OK ID send=N receive=N chain=FROM,…,TO expires=TIME`, with the most that can arrive |
| `DELIVER ID AMOUNT FROM TO` | The same, with the least to send. Rounding can make `receive` more than `AMOUNT` |
| `HOLD ID NAME SEND\|DELIVER AMOUNT FROM TO MIN_MS` | The same as that `SEND` or `DELIVER`, from the quotes with at least `MIN_MS` left |
| `ACCEPT ID NAME SEND RECEIVE` | `OK ID chain=FROM,…,TO amounts=N,…,N fees=N,…` |
| `CURRENCY ID CODE` | `OK ID places=N`, or `OK ID places=N step=N` if its step is above 1 |
| `QUOTE ID BASE COUNTER BID ASK FEE_BPS BASE_FEE COUNTER_FEE QUOTED_AT EXPIRES_AT SIGNATURE` | `OK ID expires=TIME` |

### Quotes
`BID` and `ASK` are the price of one whole `BASE` in `COUNTER`, with up to nine decimal places. Customers
sell `BASE` at the bid, and buy it at the ask. `FEE_BPS` is the percentage fee, in hundredths of a
percent. The fixed fee is `BASE_FEE` or `COUNTER_FEE`, according to the currency that goes in.
`SIGNATURE` is the HMAC-SHA-256, in hex, of all that comes before the space in front of it.

A quote replaces the pair's older one, and expires at `EXPIRES_AT` or at the maximum age, whichever is
first.

### Holds and receipts
`HOLD` uses only the quotes that have at least `MIN_MS` milliseconds left, both by the date and in elapsed
time. On `OK`, that price is held under `NAME`, which has the form of an id. A newer quote changes
neither a hold's amounts nor its expiry. A hold is open until it ends in one of these ways:
- It's `accepted` when `ACCEPT` gives its name, and the two amounts that it showed.
- It's `expired` if, when it's asked about, one of its quotes would be unusable even if it hadn't been
  replaced. That includes while the clock is set back, as below.
- It's `withdrawn` once a withdrawal has covered one of its quotes. Quoting the pair again doesn't undo
  that. If it has expired too, it's `expired`.

Once a reply has told how a hold ended, that's final. Repeating `HOLD` with the same terms gives the
same answer while the hold is open, and afterwards its ending as a refusal. A hold is remembered until
five minutes after its first quote runs out, in elapsed time, and then its name is free.

The reply to `ACCEPT` is a receipt. `amounts` has the amount in each currency of the chain. `fees` has
each exchange's percentage and fixed fee together, in the currency that goes in. Repeating `ACCEPT` gives
the same receipt, even after expiry or a withdrawal.

### Withdrawals
**The feed must withdraw a mistaken rate to end its holds.** To withdraw a pair, it sends a quote whose
two times are equal. It can send the right rate at once, dated later than the withdrawal.

A withdrawal *covers* every quote for its pair that's dated no later than it, whichever arrives first,
and ends the open holds on them. It takes the place of the pair's current quote or withdrawal, even one
with the same date. But if that one is dated later, the reply is `superseded`, and it and its holds stand.

A withdrawal that's badly signed or malformed, or gets `before_start`, doesn't count, and changes nothing.
So the feed should keep sending one, dated afresh, until it gets `OK`.

### Private and public senders
A sender is *private* if its address is in 127.0.0.0/8, 10.0.0.0/8, 172.16.0.0/12, 192.168.0.0/16 or
169.254.0.0/16, even in IPv4-mapped form, or is ::1, or is in fc00::/7 or fe80::/10. Every other sender
is public, including a 6to4 or NAT64 one, whatever address is inside.

Only a private sender may use `HOLD` and `ACCEPT`. A public one is never sent more bytes than it sent, so
that a forged address can't be used to flood a stranger. It should pad each request to 200 bytes with
spaces. If its request is shorter than even `unpadded` would be, it gets no reply.

### Refusals
A refusal is `ERR ID REASON`:

| Reason | Meaning |
|-|-|
| `no_chain` | No chain of fresh quotes joins the two currencies |
| `unconvertible_amount` | On every chain, the amount shrinks or rounds to nothing, or goes over 10^18 |
| `bad_request` | There are too many words, or too few, or a `HOLD` has neither `SEND` nor `DELIVER` |
| `unknown_currency`, `same_currency` | A currency isn't in the list, or both are the same |
| `bad_amount` | An amount isn't a whole number from 1 to 10^18 |
| `bad_signature` | The quote isn't signed with `FEED_KEY` |
| `bad_rate` | A rate isn't above 0 and at most 10^9, has too many places, or the bid is above the ask |
| `bad_fee` | `FEE_BPS` isn't from 0 to 9999, or a fixed fee isn't from 0 to 10^18 |
| `bad_time` | A time is malformed, the quote expires before it was made, or `MIN_MS` isn't from 0 to 86,400,000 |
| `before_start` | `QUOTED_AT` is before the server started |
| `dated_in_future` | `QUOTED_AT` is over two seconds ahead of the server's clock, or this is a copy of a quote that was refused for that |
| `superseded` | The pair has a later-dated quote, or a different one with the same date and this isn't a withdrawal |
| `not_private` | The sender of a `HOLD` or an `ACCEPT` isn't on a private network. This comes before any other reason |
| `bad_name` | `NAME` doesn't have the form of an id |
| `name_taken` | A hold with other terms has that name |
| `too_many_holds` | There's a price, but `--max-holds` holds are remembered already, counting those that have ended |
| `unknown_hold` | No hold is remembered under that name |
| `wrong_amounts` | The amounts aren't the hold's. This changes nothing, and comes before its ending |
| `accepted`, `expired`, `withdrawn` | The hold has ended that way |
| `unpadded` | The reply would be longer than the request, and the sender isn't on a private network |

### Clocks and restarts
The server reads two clocks. The *wall clock* gives the date, and can be set. The *steady clock* counts
elapsed time, and can't.

**A date in the future.** If `QUOTED_AT` is ahead of the wall clock, the quote expires that much sooner,
so that it's never used for longer than it was meant to last. If it's over two seconds ahead, the quote
gets `dated_in_future`. So does any later one with the same currencies, rates, fees and times, even once
its date has come, and that copy changes nothing.

A withdrawal gets `dated_in_future` in the same way, so that the feed learns of its clock. But when it
first arrives, it counts as one that's dated exactly two seconds ahead, rounded down to a millisecond.
So it shuts out a feed with the right time for two seconds at most.

**Setting the clock back.** A quote isn't used while the wall clock is more than two seconds behind where
it would be if nobody had set it since that quote arrived. Prices come from the remaining quotes, and
sending it again doesn't bring it back. If the clock is put forward again, it's used for whatever is left
of its time.

**A restart** forgets everything, so the feed has to send its quotes again, dated afresh. A quote or a
withdrawal that's dated before the server started gets `before_start`, so that a copy of an old datagram
can't bring its rate back. The start is the wall clock's present time, less the time that the server has
been running, rounded down to a millisecond.

## Limits

**Run it on a network that you trust.**
- Anyone who can reach the port can ask for prices, and replies aren't signed.
- Nor are `HOLD` and `ACCEPT`, so a sender that forges a private address can accept a hold, given its name
  and its amounts. No setting changes which addresses are private, so a client in 100.64.0.0/10, which
  some VPNs use, can't hold a price.
- All clients share the names and the room for holds. Two that send the same `HOLD` share one deal, and
  can both get its receipt. One client can use up all the room until its holds are forgotten.
- The feed and the clients share one port. More requests than the server can answer will delay or lose
  the feed's quotes and withdrawals, and the old quote is used until one is read.

**Give each hold a name of its own, and keep the receipts that you need.**
- Once a hold is forgotten, a late copy of its requests is taken for a new deal, and can get a second
  receipt that's just like the first.
- A restart forgets holds and receipts, so a name can be accepted twice then too. `unknown_hold` doesn't
  show that a hold was never accepted.

**Read the clock once for a withdrawal's two times.**
- If they differ by even a millisecond, it's an ordinary quote. It gets `OK` and soon takes away the price,
  so it looks as if it worked, but it ends no holds.

**Keep the feed's clock and the server's right.**
- A withdrawal from the future covers only quotes that are dated up to two seconds ahead of the server.
- The server remembers only the latest 100,000 different quotes and withdrawals that got
  `dated_in_future`, which take about 30 MB, and only until a restart. A copy of one that it has forgotten,
  or never received, counts as new, and anyone can send one.
- If the feed's clock is ahead and a restart is quick, or the server's clock has been set back since, a
  quote from before the restart can still be accepted, even one that was withdrawn. That lasts until the
  feed sends that pair a later-dated one.
- If the feed's clock is behind, its new quotes are refused for that long after a start.

**Restart the server after setting its clock back by much,** though that loses its receipts.
- A quote that's out of use still makes earlier-dated ones `superseded`, so its pair can't be quoted or
  withdrawn until the clock catches up. One quote that was made while both clocks were ahead is enough.
- A repeat that gets `dated_in_future` while the clock is set back stays refused, though the quote itself
  is used again once the clock is right.
- A step back of up to two seconds leaves the quotes in use, and can leave `expires` late by that much.

## What's proved, and what's only tested

`stet prove` checks the proofs, and `stet test --scripts` runs the tests. The rules for prices, steps,
quotes and holds are proved of the code that handles a datagram, from start-up until the server stops.
**That the server runs that code for every datagram, even a repeat, and sends its reply once, is only
tested.**

**These are proved about prices,** for every set of quotes and every amount:
- A well-formed `SEND` or `DELIVER` gets the best price, or the right reason why there's none, unless it
  needs more padding. No chain of fresh quotes with no amount over 10^18 gives a better price once its
  payout is rounded. If any such chain can carry the amount and pay out a step, a price is given.
- An answer's amounts are exactly what its chain gives, by the rules above. No exchange pays more than its
  exact rate and fees would, and changing money back through the same quote never gains.
- With the same quotes at the same instant, sending what `DELIVER` asked for delivers just what it said,
  which is at least the amount wanted.
- An answer uses only the pairs' current quotes, none of which had expired on either clock when they were
  read, after the request arrived. Its `expires` is still to come, and is exactly the earliest of its
  quotes'. However the clock is set, it promises at most two seconds more than any of them really has left.
- Every `receive`, held or not, and the last amount in every receipt, is a positive multiple of its
  currency's step. Rounding to it adds nothing and cuts off less than one step, so a step of 1 changes
  nothing. No other currency's step is used, and no datagram changes a step.

**These are proved about quotes:**
- A well-formed, signed quote takes effect if it's the pair's newest, isn't dated before the start or over
  two seconds ahead, and isn't a copy of one that's remembered as `dated_in_future`.
- A quote is only ever replaced by a newer one for the same pair, or by a withdrawal with its own date,
  and only by a datagram that passes the signature check. It's never forgotten.
- A quote expires just when the protocol says. Until then it's fresh, except while the wall clock has been
  set back by over two seconds since it arrived. By the steady clock it gets exactly the time that it had
  left when it arrived, and neither sending it again nor setting the wall clock back adds to that.
- However any clock is set, a quote is never used for longer than `--max-age`, or than the time from its
  `QUOTED_AT` to its `EXPIRES_AT`. So a withdrawal's rates are never used.
- A quote that's dated before the start is refused, and changes nothing. So is a copy of any of the latest
  100,000 that got `dated_in_future`. The start is read after the server has its port.
- A well-formed, signed withdrawal counts unless it's dated before the start or is such a copy. If it's
  over two seconds ahead, it counts as dated two seconds ahead. It takes the place of its pair's quote,
  unless that's dated later, and then it changes no price.

**These are proved about holds:**
- A new hold gets the best price among the quotes with at least `MIN_MS` left on both clocks. If there's a
  price, it's only refused when `--max-holds` holds are remembered. No more than that are ever remembered,
  and a refused `HOLD` keeps nothing.
- A hold is remembered until exactly five minutes after its first quote runs out on the steady clock.
  Until then, no datagram changes its terms, its price or its expiry, and every reply that tells its
  ending tells the same one.
- A repeated `HOLD` gives the same price while the hold is open, and never afterwards. It never shows a
  price from an expired quote, or promises over two seconds more than is left.
- `ACCEPT` with an open hold's amounts gets a receipt, which begins and ends with those amounts. Each
  amount and fee in it is what the held quotes give, with only the last amount rounded to its step. A
  repeat gets the same receipt.
- A hold never becomes accepted while one of its quotes is expired, or once a withdrawal that covers one
  has counted, in whatever order they arrived. Nothing else withdraws a hold, and nothing undoes a
  withdrawal.
- Only a private sender's `HOLD` or `ACCEPT` makes or accepts a hold, and neither changes a quote.

**These are proved about the server:**
- A sender counts as private just when its address is in the ranges above.
- The server sends nothing but replies, and each goes to the sender of the latest datagram. Unless that
  sender is private, the reply is no longer than the datagram, which is checked for every reply.
- No reply depends on `FEED_KEY`, except through which datagrams pass the signature check. This says
  nothing about how long a reply takes.
- Nothing that arrives can make the server panic.

The proofs trust the system's clocks, including that the steady one never goes back, and what the socket
says of a datagram's bytes and sender. They know a quote's age only by its date.

**These are only tested:**
- The server reads requests, the list of currencies and the settings correctly, and writes replies in the
  forms above. Each currency has the step that `--payout-steps` gave it, and no setting may be given twice.
- The signature check is right and uses `FEED_KEY`, and the key isn't printed or logged.
- `QUOTE`, `CURRENCY` and malformed requests get the right replies, and a refused `HOLD` or `ACCEPT` gets
  the right reason.
- A new hold isn't affected by a withdrawal that arrived before it was made.
- Ties are broken as NOTES.md says.
- A private sender needs no padding, and 200 bytes are enough for a public one.
- The server starts and stops as it should, even if its socket fails. Its start is no later than when it
  says that it's listening.

The tests in src/scenes/ run the server on a simulated network, with a file for each subject. Those in
src/model/ compare its replies with a slow, simple model, over the whole range of rates, fees, amounts and
steps, with repeated quotes, and with the wall clock set back and ahead. For `HOLD` and `ACCEPT`, they
mostly use ordinary rates. test/run.stet gives the built server a quote for every pair of 180 currencies
and the largest step, and then restarts it and gives it 100,000 holds and over 100,000 quotes from the
future.
