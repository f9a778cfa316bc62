# Notes

## Open questions
- **Who supplies the rates?** The spec doesn't say. Here one feed sends them over UDP, and signs each
  with a shared key. There is one quote for each pair of currencies, so rival dealers' quotes for
  the same pair aren't compared.
- **How short is a short chain?** Here it has at most three exchanges, and visits no currency twice.
- **What is a fee?** Here each quote has a percentage and a fixed fee, both taken from the money that
  goes in. Rounding never favors the customer: fees round up, and payouts round down.
- **Is an answer a promise?** Here it's only a price to show. Nothing is reserved or saved, and a
  newer quote can change the price before the answer expires.

## Rules that must always hold
1. I'm never shown a price that comes from an expired quote.
2. An answer expires exactly when the first of its quotes does.
3. If I send what a reverse calculation told me to, at least the amount I asked for arrives, and no
   smaller payment would have done.
4. Every amount is an exact whole number of its currency's smallest unit, and rounding never creates
   money.
5. No other short chain of fresh quotes would have given me a better price.
6. Only the feed can set a rate, and a late or repeated datagram never brings an older rate back.
