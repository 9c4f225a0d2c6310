// A clock probe's token holds the time that it was sent, sealed for one meter at one address. So
// the server stores nothing for a sender until the token comes back, which shows that the address
// is real. The key lasts as long as the process, so tokens from before a restart are useless.
import keys { Key, Keys }
import net
import ./clocks { Millis }
import ./wire { Origin }

fn context(origin: Origin, sender: net.Peer) -> keys.Message {
  endpoint = sender.endpoint() else panic("a UDP sender has an address")
  address: Text = "{endpoint}"
  "probe {origin.job} {origin.position.name} {origin.meter} {address}"
}

pub data SealFailed {}

pub fn new_token(key: Key, origin: Origin, sender: net.Peer) -> Text {
  :ok(token) = Keys.seal(key, context(origin, sender), u64(clocks.now()).be_bytes())
    else fail SealFailed {}
  token
}

// Returns none unless this process made the token for this meter and address.
pub fn time_sent(key: Key, origin: Origin, sender: net.Peer, token: Str) -> Millis? {
  sealed = try keys.unseal(key, context(origin, sender), token)
  Millis(sealed.be64(0) else panic("a token holds a time"))
}
