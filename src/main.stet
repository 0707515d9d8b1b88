// mailhub run|status --config FILE --spool FOLDER [--cancel-mail]
import cli
import error
import io
import net
import settings
import sockets
import ./calls
import ./config { Config }
import ./exchange { Mail }
import ./post_office { PostOffice }
import ./spool { Spool, WouldCancelMail }
import ./status

// Relays discussion messages among dial-up bulletin boards.
data Options {
  config: cli.File,   // the hub and its neighbors, in JSON
  spool: cli.File,    // where the mail is kept
  cancel_mail: Bool,  // run even if the config's edits cancel waiting mail
  command: Command,
} where not cancel_mail or command is :run, "--cancel-mail is only for run"

type Command =
  | run     // relay mail until stopped
  | status  // list the mail that is waiting for each neighbor

Options is cli.Cli {
  config as "--config FILE", spool as "--spool FOLDER", command as "COMMAND"
}

fn run(hub: Config, folder: Path, may_cancel_mail: Bool) {
  // Opening the spool applies the config, which may cancel mail. A start that fails mustn't.
  claim if fails { Spool.commit never returned _ }
  claim before Spool.open(_, roster, _) {
    any Config.roster(asked) returned listed { identical(asked, hub) and identical(listed, roster) }
  }

  (host, port) = hub.address()
  listener = net.listen(host, port)
  with Mail = PostOffice.new(Spool.open(folder, hub.roster(), may_cancel_mail)) {
    Log.line("waiting for calls on {hub.listen}")

    // Stopping just drops the open calls, which loses nothing.
    _ = sockets.until_signal([:int, :term, :hup], 5s, () => calls.run(hub, listener))
  }
}

fn perform(command: Command, hub: Config, folder: Path, may_cancel_mail: Bool) {
  match command {
    :run => run(hub, folder, may_cancel_mail)
    :status => for line in status.report(spool.inspect(folder), hub.neighbors) {
      Console.print(line)
    }
  }
}

fn report_refusal(refusal: WouldCancelMail) -> u8 {
  for lost, count in refusal.posts {
    Log.line("mailhub: {lost.board} would lose its mail in {lost.area}, posts: {count}")
  }

  io.report(2, "mailhub: correct the config, or run with --cancel-mail")
}

fn main() -> u8 {
  // Only the command line can let a start cancel mail.
  claim before Spool.open(_, _, may_cancel_mail) {
    any cli.read<Options> returned given { may_cancel_mail == given.cancel_mail }
  }

  options = cli.read<Options>("mailhub") catch e { return cli.report(e) }
  hub = settings.load(() => config.read(cli.given<Options>().config.path())) catch e {
    return io.report(2, "mailhub: {e}")
  }

  perform(options.command, hub, options.spool.path(), options.cancel_mail) catch e {
    return match e {
      WouldCancelMail(refusal) => report_refusal(refusal)
      error.Error(reason) => io.report(1, "mailhub: {reason}")
    }
  }

  0
}
