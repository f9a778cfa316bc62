# Exchange Rate Quotes

A UDP server that converts money through chains of fresh exchange quotes.
