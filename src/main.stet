// flue-relay --listen HOST:PORT
import cli
import io
import net
import serving
import tasks
import ./server

// Pairs pressure readings from a chimney's roof and hearth, and reports the draft.
data Options is cli.Cli {
  listen: net.Address,  // where meters send their datagrams
}

// The exit code is 2 for a bad option, and 1 for any other failure.
fn main() -> u8 {
  options = cli.read<Options>("flue-relay") catch e { return cli.report(e) }
  _serving = serving.begin()
  socket = net.listen_udp(options.listen.host, options.listen.port)
  Console.line("listening on {options.listen}")
  was_told_to_stop =
    tasks.cancel_when(() => server.serve(socket), () => { _ = Signal.wait_for_term() })
  if was_told_to_stop { 0 } else { io.report(1, "flue-relay: the socket failed") }
}
