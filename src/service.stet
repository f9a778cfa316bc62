// Turns each datagram into its reply. Nothing here waits, or touches the network or the clock.
import ./currency { Currencies }
import ./protocol { Refusal, Request }

pub type Service { currencies: Currencies }

pub fn Service.new(take currencies: Currencies) -> Service { Service { currencies } }

// Returns none if the datagram isn't a request.
pub fn Service.respond(self, datagram: [u8]) -> Text? {
  request = try protocol.parse_request(datagram)
  fields = @run(request) catch refusal { return protocol.error_reply(request.id, refusal) }
  protocol.ok_reply(request.id, fields)
}

fn Service.run(self, request: Request) -> Text fails Refusal {
  match request.verb {
    :currency => @describe_currency(request.arguments)
  }
}

fn Service.describe_currency(self, arguments: [Str]) -> Text fails Refusal {
  [name] = arguments else fail :bad_request
  "places={protocol.parse_currency(name, @currencies).places}"
}
