// mailhub run|status --config FILE --spool FOLDER
import cli
import io
import net
import settings
import sockets
import ./calls
import ./config { Config }
import ./exchange { Mail }
import ./spool { Spool }
import ./status

// Relays discussion messages among dial-up bulletin boards.
data Options {
  config: cli.File,  // the hub and its neighbors, in JSON
  spool: cli.File,   // where the mail is kept
  command: Command,
}

type Command =
  | run     // relay mail until stopped
  | status  // list the mail that is waiting for each neighbor

Options is cli.Cli {
  config as "--config FILE", spool as "--spool FOLDER", command as "COMMAND"
}

fn run(hub: Config, folder: Path) {
  // Opening the spool applies the config, which may cancel mail. A start that fails mustn't.
  claim if fails { Spool.commit never returned _ }
  claim before Spool.open(_, roster) {
    any Config.roster(asked) returned listed { identical(asked, hub) and identical(listed, roster) }
  }

  (host, port) = hub.address()
  listener = net.listen(host, port)
  with Mail = Spool.open(folder, hub.roster()) {
    Log.line("waiting for calls on {hub.listen}")

    // Stopping just drops the open calls, which loses nothing.
    _ = sockets.until_signal([:int, :term, :hup], 5s, () => calls.run(hub, listener))
  }
}

fn perform(command: Command, hub: Config, folder: Path) {
  match command {
    :run => run(hub, folder)
    :status => for line in status.report(spool.inspect(folder), hub.neighbors) {
      Console.print(line)
    }
  }
}

fn main() -> u8 {
  options = cli.read<Options>("mailhub") catch e { return cli.report(e) }
  hub = settings.load(() => config.read(cli.given<Options>().config.path())) catch e {
    return io.report(2, "mailhub: {e}")
  }

  perform(options.command, hub, options.spool.path()) catch e {
    return io.report(1, "mailhub: {e}")
  }

  0
}
