// Runs the modems, with a task for each call.
import error
import net
import sha256
import tasks
import ./config { Config, Neighbor }
import ./exchange { Mail, give_bundles, take_bundles }
import ./line { Line }
import ./switchboard { Switchboard }

// A stranger can't hold a modem for longer than this.
const login_time = 30s

shared port Modems = Switchboard { answer, admit, hang_up }

// The modem is freed however its call ends.
unique type Seized { modem: Size } cleanup Modems.hang_up(modem)

// Works until the task is canceled.
pub fn run(hub: Config, listener: net.Conn) {
  with Modems = Switchboard.new(hub.modems) {
    tasks.workers(() => listener.next_client(), connection => answer(hub, connection))
  }
}

fn open_line(hub: Config, take connection: net.Conn) -> Line {
  Line.new(connection, hub.max_bundle_bytes, hub.silence_seconds)
}

fn answer(hub: Config, take connection: net.Conn) {
  var line = open_line(hub, connection)
  modem = Modems.answer() else {
    Log.line("turned a caller away: every modem is in use")
    line.say(:busy) catch _ {}  // The caller has already gone.
    return
  }

  _seized = Seized { modem }
  serve_caller(edit line, hub, modem) catch e { Log.line("modem {modem + 1}: call ended: {e}") }
}

fn serve_caller(edit line: Line, hub: Config, modem: Size) {
  claim before take_bundles(_, _, from) { Modems.admit(modem, from.name) returned true }
  claim before give_bundles(_, to) { Modems.admit(modem, to.name) returned true }

  caller = tasks.limit_waits(login_time, () => identify_caller(edit line, hub))
  if not Modems.admit(modem, caller.name) {
    line.say(:busy)
    fail error.other("already on a call with {caller.name}")
  }

  Log.line("modem {modem + 1}: answered {caller.name}")
  line.say(:welcome)
  take_bundles(edit line, hub, caller)
  _ = give_bundles(edit line, caller)
  Mail.compact()
  Log.line("modem {modem + 1}: finished with {caller.name}")
}

fn identify_caller(edit line: Line, hub: Config) -> Neighbor {
  line.say(:connect(hub.name))
  phrase = line.hear()
  :hello(name, password) = phrase else fail phrase.as_error()
  for neighbor in hub.neighbors {
    if neighbor.name == name and sha256.constant_time_eq(neighbor.password, password) {
      return neighbor
    }
  }

  line.say(:refused("wrong name or password"))
  fail error.other("wrong name or password from {name}")
}
