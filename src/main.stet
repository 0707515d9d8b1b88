// mailhub run --config FILE --spool FOLDER
import cli
import io
import net
import settings
import sockets
import ./calls
import ./config { Config }
import ./exchange { Mail }
import ./spool { Spool }

// Relays discussion messages among dial-up bulletin boards.
data Options {
  config: cli.File,  // the hub and its neighbors, in JSON
  spool: cli.File,   // where the mail is kept
  command: Command,
}

type Command =
  | run  // relay mail until stopped

Options is cli.Cli {
  config as "--config FILE", spool as "--spool FOLDER", command as "COMMAND"
}

fn run(hub: Config, folder: Path) {
  with Mail = Spool.open(folder, hub.roster()) {
    (host, port) = hub.address()
    listener = net.listen(host, port)
    Log.line("waiting for calls on {hub.listen}")

    // Stopping just drops the open calls, which loses nothing.
    _ = sockets.until_signal([:int, :term, :hup], 5s, () => calls.run(hub, listener))
  }
}

fn main() -> u8 {
  options = cli.read<Options>("mailhub") catch e { return cli.report(e) }
  hub = settings.load(() => config.read(cli.given<Options>().config.path())) catch e {
    return io.report(2, "mailhub: {e}")
  }

  run(hub, options.spool.path()) catch e { return io.report(1, "mailhub: {e}") }
  0
}
