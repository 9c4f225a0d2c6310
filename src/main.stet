// flue-relay --listen HOST:PORT [OPTIONS]
import cli
import io
import net
import serving
import tasks
import ./clocks { Millis }
import ./pairing { DraftCount, Limits }
import ./relay { Quotas }
import ./server

// There's no way around the claims on these functions.
claim never uses Udp.reply except [server.handle]
claim never uses Udp.reply_all
claim never uses relay.Relay.receive except [server.respond]
claim never uses relay.Relay.finish except [server.respond]
claim never uses relay.Relay.report except [server.respond]
claim never uses relay.Relay.sync except [server.respond]

type Span = Duration where 1ms <= it <= 24h

// Pairs pressure readings from a chimney's roof and hearth, and reports the draft.
data Options is cli.Cli {
  listen: net.Address,                // where meters send their datagrams
  max_skew: Span = 500ms,             // the most that the two meters' clocks may differ by
  window: Span = 2s,                  // the most that a pair's timestamps may differ by
  expiry: Span = 10s,                 // how long after it's taken a reading can be paired
  min_drafts: DraftCount = 3,         // how many drafts a measurement needs to be finished
  max_jobs: Size = 10_000,            // how many jobs can be in progress
  max_jobs_per_address: Size = 1000,  // how many of them one IP address can have opened
}

fn Options.limits(self) -> Limits {
  claim result.max_skew == @max_skew.ms()
  claim result.window == @window.ms() and result.expiry == @expiry.ms()
  claim result.min_drafts == @min_drafts

  Limits {
    max_skew: Millis(@max_skew.ms()),
    window: Millis(@window.ms()),
    expiry: Millis(@expiry.ms()),
    min_drafts: @min_drafts,
  }
}

// The exit code is 2 for a bad option, and 1 for any other failure.
fn main() -> u8 {
  options = cli.read<Options>("flue-relay") catch e { return cli.report(e) }
  quotas = Quotas { jobs: options.max_jobs, jobs_per_network: options.max_jobs_per_address }
  _serving = serving.begin()
  socket = net.listen_udp(options.listen.host, options.listen.port)
  port = net.LocalPort.of_socket(socket) else panic("a UDP socket has a port")
  Console.line("listening on {options.listen.line_with_port(port)}")
  was_told_to_stop = tasks.cancel_when(
    () => server.serve(socket, options.limits(), quotas),
    () => { _ = Signal.wait_for_term() },
  )
  if was_told_to_stop { 0 } else { io.report(1, "flue-relay: the socket failed") }
}
