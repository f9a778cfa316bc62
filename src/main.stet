// A UDP server that converts money through chains of fresh exchange quotes.
//
// One loop owns all of the state and answers one datagram at a time, so an answer never sees half
// of an update. A panic would end that loop, so the build proves that there are none.
must not panic

import cli
import io
import net
import serving
import settings
import tasks
import ./book { Book, MaxAge }
import ./currency { Currencies, Places }
import ./expiry { Now }
import ./feed { FeedKey }
import ./holds { MaxHolds }
import ./pricing
import ./protocol
import ./service { Service }

// Converts money through chains of fresh exchange quotes, over UDP. Set FEED_KEY to the key that
// signs the quotes.
data Options is cli.Cli {
  listen: net.Address,            // where requests arrive
  currencies: cli.File,           // a JSON object that gives each currency's decimal places
  max_age: MaxAge = 60s,          // how long after it was made a quote may be used
  max_holds: MaxHolds = 100_000,  // how many holds may be remembered at once
  payout_steps: Text?,            // what payouts are rounded down to, as in CHF=5,JPY=10
}

// Every price comes from a book that has the operator's maximum age.
claim before pricing.best_offer(quotes, _, _) {
  any cli.read<Options>(_, _, _, _, _) returned options { quotes.max_age == options.max_age }
}

// Every datagram goes to a service that has the operator's limit on holds.
claim before Service.respond(current, _, _, _) {
  any cli.read<Options>(_, _, _, _, _) returned options {
    current.holds.max_holds == options.max_holds
  }
}

// Every quote is judged by a start that was read from the steady clock once the port was ours.
claim before Book.publish(quotes, _, _) {
  last Service.new(_, _, _, started, _) returned _ and quotes.started == started
}

claim before Service.new(_, _, _, started, _) {
  last Clock.monotonic returned steady
    and started == steady
    and net.listen_udp returned _
    and after net.listen_udp returned _ { Clock.monotonic called }
}

// There's one loop for the whole run, so the quotes are never forgotten by starting another.
claim before serve(_, _) { not serve called }

// Nothing else is sent, so the claims on `serve` cover all that leaves.
claim never uses network except [net.listen_udp, serve]

// The ranges are written out, so that this doesn't depend on how a library classes an address.
spec fn is_on_private_network(peer: net.Peer) -> Bool {
  endpoint = peer.endpoint() else return false
  match endpoint.address.unmapped() {
    :v4(0x7f00_0000..=0x7fff_ffff) => true                         // 127.0.0.0/8
    :v4(0x0a00_0000..=0x0aff_ffff) => true                         // 10.0.0.0/8
    :v4(0xac10_0000..=0xac1f_ffff) => true                         // 172.16.0.0/12
    :v4(0xc0a8_0000..=0xc0a8_ffff) => true                         // 192.168.0.0/16
    :v4(0xa9fe_0000..=0xa9fe_ffff) => true                         // 169.254.0.0/16
    :v6(0, 1) => true                                              // ::1
    :v6(0xfc00_0000_0000_0000..=0xfdff_ffff_ffff_ffff, _) => true  // fc00::/7
    :v6(0xfe80_0000_0000_0000..=0xfebf_ffff_ffff_ffff, _) => true  // fe80::/10
    else => false
  }
}

// Returns true if it was canceled, and false if the socket failed.
fn serve(socket: net.Socket, take service: Service) -> Bool {
  // A reply goes to whoever sent the latest datagram, and a stranger can't be flooded: there's at
  // most one reply to each, and outside a private network it's never the longer of the two.
  claim never uses network except [Udp.receive, Udp.reply]
  claim before Udp.reply(_, _, _) { Udp.reply.calls.size < Udp.receive.calls.size }
  claim before Udp.reply(_, to, reply) {
    last Udp.receive(_, received, _) returned :ok(_, sender)
      and to == sender
      and (reply.size <= received.size or is_on_private_network(sender))
  }

  // The socket appends to its buffer, so this makes what was received just the latest datagram.
  claim before Udp.receive(_, buffer, _) { buffer.is_empty() }

  // Each datagram is judged by the time on both clocks after it arrived.
  claim before Service.respond(_, _, now, _) {
    last Clock.now returned wall
      and last Clock.monotonic returned steady
      and now == Now { wall, steady }
      and after Udp.receive returned _ { Clock.now called and Clock.monotonic called }
  }

  // The service is given the datagram that arrived, and what's sent is its answer.
  claim before Service.respond(_, datagram, _, _) {
    last Udp.receive(_, received, _) returned :ok(_, _) and datagram == received
  }

  claim before Udp.reply(_, _, reply) {
    last Service.respond returned some(answer) and reply == answer.bytes
  }

  // The service is told that a sender is private just when it is.
  claim before Service.respond(_, _, _, is_private) {
    last Udp.receive returned :ok(_, sender) and is_private == is_on_private_network(sender)
  }

  // Each datagram finds the service just as the one before left it.
  claim before Service.respond(current, _, _, _) {
    not Service.respond called
      or (last Service.respond(previous, _, _, _) returned _ and identical(current, previous))
  }

  loop {
    var datagram = List<u8>()
    match Udp.receive(socket, edit datagram, protocol.max_datagram_size) {
      :ok(_, sender) => {
        is_private = protocol.is_private(sender.endpoint()?.address)
        reply = service.respond(datagram, Now.read(), is_private) else continue
        _ = Udp.reply(socket, sender, reply)  // If the reply is lost, the client asks again.
      }
      :refused | :timed_out => {}
      :closed | :canceled | :malformed => return tasks.is_canceled()
    }
  }
}

// The exit code is 2 for a bad setting, and 1 for any other failure.
fn main() -> u8 {
  options = cli.read<Options>("quotes", reject_repeats: true) catch e { return cli.report(e) }
  var currencies = Currencies(settings.json_file<Map<Text, Places>>(options.currencies.path()))
  if options.payout_steps is some(list) { currencies.set_payout_steps(list) }
  feed_key = FeedKey.from_env()

  _serving = serving.begin()
  socket = net.listen_udp(options.listen.host, options.listen.port)

  // The start comes after the port is ours, since an earlier run may have been taking quotes until
  // then, and before the feed is told that it can send.
  started = Clock.monotonic()
  service = Service(currencies, feed_key, options.max_age, started, options.max_holds)
  Console.line("listening on {options.listen}")
  was_told_to_stop =
    tasks.cancel_when(() => serve(socket, service), () => { _ = Signal.wait_for_term() })
  if was_told_to_stop { 0 } else { io.report(1, "quotes: the socket failed") }
}
