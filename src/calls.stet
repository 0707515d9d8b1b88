// Runs the modems, with a task for each call.
import error
import net
import sha256
import tasks
import ./config { Config, Neighbor }
import ./exchange { Mail, give_waiting_mail, take_bundles }
import ./hours
import ./line { Line }
import ./message { Name }
import ./redial { Redial, Wait }
import ./switchboard { Switchboard }

// A stranger can't hold a modem for longer than this.
const login_time = 30s

// How often the hub looks for a neighbor to dial.
const dial_interval = 5s

// A line this long is heard, however small the hub's limit on bundles.
const min_line_limit = 4096

shared port Modems = Switchboard { answer, admit, dial, hang_up }
shared port Redials = Redial { ready_at, failures, resume, note_success, note_failure }

// The modem is freed however its call ends.
unique type Seized { modem: Size } cleanup Modems.hang_up(modem)

type Outgoing { seized: Seized, neighbor: Neighbor }

// The hub was stopped during a call that the board had accepted.
data Interrupted {}

// Works until the task is canceled.
pub fn run(hub: Config, listener: net.Conn) {
  // Every number that's dialed is that of a board which `wait_to_dial` found due.
  claim never uses net.connect except [dial]
  claim before dial(_, outgoing) {
    any wait_to_dial returned :ok(chosen) { identical(chosen.neighbor, outgoing.neighbor) }
  }

  // Mail only comes and goes through the functions whose claims say how.
  claim never uses Net.write except [Line.send]
  claim never uses Mail.confirm except [exchange.offer_once]
  claim never uses Mail.note_drop except [exchange.offer_once]
  claim never uses Mail.send_to_back except [exchange.offer_with_retries]
  claim never uses Mail.receive except [exchange.take_bundle]
  claim never uses give_waiting_mail except [serve_caller, call_neighbor]
  claim never uses take_bundles except [serve_caller, call_neighbor]

  // All calls share one table of modems and one of waits, and only a start or a call changes
  // a wait.
  claim before Switchboard.new(count) { count == hub.modems }
  claim Switchboard.new.calls.size == 1 and Redial.new.calls.size == 1
  claim never uses Redials.note_success except [serve_caller, dial]
  claim never uses Redials.note_failure except [dial]
  claim never uses Redials.resume except [resume_wait]
  claim never uses Mail.save_wait except [resume_wait, serve_caller, dial]

  // Every board's wait is back in force before any call.
  claim before resume_wait(neighbor) {
    hub.neighbors.get(resume_wait.calls.size) is some(next) and identical(next, neighbor)
  }

  claim before wait_to_dial(_) { resume_wait.calls.size == hub.neighbors.size }

  with Modems = Switchboard.new(hub.modems), Redials = Redial.new() {
    for neighbor in hub.neighbors { resume_wait(neighbor) }
    _ = tasks.all(
      () => tasks.workers(() => listener.next_client(), connection => answer(hub, connection)),
      () => tasks.workers(() => wait_to_dial(hub), outgoing => dial(hub, outgoing)),
    )
  }
}

fn resume_wait(neighbor: Neighbor) {
  // The board is owed what's left of its saved wait, up to half an hour, unless its phone is new.
  claim Mail.saved_wait(neighbor.name) returned _
  claim every Mail.saved_wait(_) returned found {
    Redials.resume.calls.size
      == if found is some(saved) and neighbor.phone_text() == saved.phone { 1 } else { 0 }
  }

  claim before Redials.resume(board, failures, ready_at) {
    board == neighbor.name
      and last Mail.saved_wait returned some(saved)
      and failures == saved.failures
      and last Clock.now returned date
      and last Clock.monotonic returned now
      and ready_at == now + min(saved.until - date, 30m)
  }

  saved = Mail.saved_wait(neighbor.name) else return
  date = Clock.now()
  resumed = saved.at_start(neighbor.phone_text(), date)
  if resumed is some(wait) {
    Redials.resume(neighbor.name, wait.failures, Clock.monotonic() + (wait.until - date))
  }

  // Otherwise the next start could bring back a wait that this one has ended or cut short.
  save_wait(neighbor.name, resumed)
}

// A wait that can't be saved still holds for this run.
fn save_wait(board: Name, wait: Wait?) {
  claim Mail.save_wait(board, wait) called

  as_cleanup(() => Mail.save_wait(board, wait)) catch e {
    Log.line("can't save the wait for {board}: {e}")
  }
}

spec fn has_freed_only(taken: Size?) -> Bool {
  Modems.hang_up.calls.size == (if taken is none { 0 } else { 1 })
    and every Modems.hang_up(modem) returned _ { taken == modem }
}

fn open_line(hub: Config, take connection: net.Conn) -> Line {
  Line.new(connection, max(hub.max_bundle_bytes, min_line_limit), hub.silence_seconds)
}

fn answer(hub: Config, take connection: net.Conn) {
  // A caller is only served on a modem that was taken for it, which is freed when the call is over.
  claim before serve_caller(_, _, modem) {
    last Modems.answer returned some(taken) and taken == modem
  }

  claim Modems.answer returned none or serve_caller called
  claim before Line.send(_, _) { Modems.hang_up never called }
  claim if succeeds {
    every Modems.answer returned taken { has_freed_only(taken) }
  }

  // The board's limit is counted within the hub's turn, so a call has only one.
  claim give_waiting_mail.calls.size <= 1

  var line = open_line(hub, connection)
  modem = Modems.answer() else {
    Log.line("turned a caller away: every modem is in use")
    line.say(:busy) catch _ {}  // The caller has already gone.
    return
  }

  _seized = Seized { modem }
  serve_caller(edit line, hub, modem) catch e { Log.line("modem {modem + 1}: call ended: {e}") }
}

fn serve_caller(edit line: Line, hub: Config, modem: Size) {
  claim before take_bundles(_, _, from) { Modems.admit(modem, from.name) returned true }
  claim before give_waiting_mail(_, to) { Modems.admit(modem, to.name) returned true }

  // Mail is only exchanged in the name, and within the limit, of the board that logged in.
  claim before take_bundles(_, own, from) { own.name == hub.name and has_logged_in(from) }
  claim before give_waiting_mail(_, to) { has_logged_in(to) }
  claim before Redials.note_success(board, _) {
    give_waiting_mail returned true and any identify_caller returned caller { caller.name == board }
  }

  claim before save_wait(board, wait) { wait is none and Redials.note_success(board) called }

  // A call that ends well has had both of its halves.
  claim if succeeds { take_bundles returned _ and give_waiting_mail returned _ }

  caller = tasks.limit_waits(login_time, () => identify_caller(edit line, hub))
  if not Modems.admit(modem, caller.name) {
    line.say(:busy)
    fail error.other("already on a call with {caller.name}")
  }

  Log.line("modem {modem + 1}: answered {caller.name}")
  line.say(:welcome)
  take_bundles(edit line, hub, caller)
  if give_waiting_mail(edit line, caller) {
    Redials.note_success(caller.name, Clock.monotonic())
    save_wait(caller.name, none)
  }

  Mail.tidy()
  Log.line("modem {modem + 1}: finished with {caller.name}")
}

spec fn has_logged_in(board: Neighbor) -> Bool {
  any identify_caller returned caller { identical(caller, board) }
}

fn identify_caller(edit line: Line, hub: Config) -> Neighbor {
  claim if succeeds {
    hub.neighbors.any(neighbor => identical(neighbor, result))
      and last Line.hear returned :hello(name, password)
      and name == result.name
      and password == result.password
  }

  // The failures are logged, so they quote nothing from the caller, which could be its password.
  line.say(:connect(hub.name))
  :hello(name, password) = line.hear() else fail error.other("the caller didn't say HELLO")
  named = hub.neighbors.first_where(neighbor => neighbor.name == name)
  if named is some(neighbor) and sha256.constant_time_eq(neighbor.password, password) {
    return neighbor
  }

  line.refuse("wrong name or password")
  if named is some(neighbor) { fail error.other("wrong password for {neighbor.name}") }
  fail error.other("the caller's name isn't in the config")
}

// Waits until a neighbor is due a call, and a modem is free for it.
fn wait_to_dial(hub: Config) -> tasks.Next<Outgoing> {
  claim if result is :ok(outgoing) {
    any choose_board returned some(chosen) { identical(chosen, outgoing) }
  }

  loop {
    if choose_board(hub) is some(outgoing) { return :ok(outgoing) }
    if tasks.sleep(dial_interval) is not :woke { return :done }
  }
}

// Takes a modem for the due neighbor that has waited longest and isn't on a call. It mustn't wait,
// or the hours could end between the check and the dial.
fn choose_board(hub: Config) -> Outgoing? {
  claim never uses tasks
  claim if result is some(outgoing) {
    (any is_due(asked) returned true { identical(asked, outgoing.neighbor) })
      and last Modems.dial(outgoing.neighbor.name) returned some(modem)
      and modem == outgoing.seized.modem
  }

  for neighbor in hub.neighbors.filter(is_due).sorted_by(board => Redials.ready_at(board.name)) {
    if Modems.dial(neighbor.name) is some(modem) {
      return Outgoing { seized: Seized { modem }, neighbor }
    }
  }

  none
}

fn is_due(neighbor: Neighbor) -> Bool {
  // It's within the board's hours, its wait is over, and there's a bundle for it.
  claim if result {
    (any Clock.now returned now { hours.are_open(neighbor.hours, now) })
      and (any Redials.ready_at(board) returned ready {
        board == neighbor.name and any Clock.monotonic returned now { ready <= now }
      })
      and Mail.has_mail_for(neighbor.name, neighbor.max_bundle_bytes) returned true
  }

  // It's only passed over for one of those reasons.
  claim result
    or (any Clock.now returned now { not hours.are_open(neighbor.hours, now) })
    or (any Redials.ready_at(board) returned ready {
      board == neighbor.name and any Clock.monotonic returned now { now < ready }
    })
    or Mail.has_mail_for(neighbor.name, neighbor.max_bundle_bytes) returned false

  hours.are_open(neighbor.hours, Clock.now())
    and Redials.ready_at(neighbor.name) <= Clock.monotonic()
    and Mail.has_mail_for(neighbor.name, neighbor.max_bundle_bytes)
}

fn dial(hub: Config, take outgoing: Outgoing) {
  // It rings that board's own number, once.
  claim before call_neighbor(_, neighbor) { identical(neighbor, outgoing.neighbor) }
  claim net.connect.calls.size <= 1
  claim before net.connect(host, port) {
    outgoing.neighbor.number() is some(number) and host == number.host and port == number.port
  }

  // A dial that fails starts the board's wait, from the time when it failed. Only a good one ends
  // it.
  claim after call_neighbor failed error.Error(_) {
    any Redials.note_failure(board, at, _) returned _ {
      board == outgoing.neighbor.name and Clock.monotonic returned at
    }
  }

  claim before Redials.note_failure(board, _, _) { board == outgoing.neighbor.name }
  claim before Redials.note_success(board, _) {
    board == outgoing.neighbor.name and call_neighbor returned _
  }

  // The wait that's saved is the one that's in force.
  claim after Redials.note_failure(board, _, _) returned delay {
    any save_wait(saved_for, saved) returned _ {
      saved_for == board
        and saved is some(wait)
        and outgoing.neighbor.phone_text() == wait.phone
        and (any Redials.failures(asked) returned count {
          asked == board and count == wait.failures
        })
        and any Clock.now returned date { wait.until == date + delay }
    }
  }

  claim before save_wait(board, wait) {
    board == outgoing.neighbor.name and (wait is not none or call_neighbor returned _)
  }

  // It keeps its modem until the call is over, and then frees that one.
  claim before Line.send(_, _) { Modems.hang_up never called }
  claim if succeeds { has_freed_only(outgoing.seized.modem) }

  // The board's limit is counted within the hub's turn, so a call has only one.
  claim give_waiting_mail.calls.size <= 1

  name = outgoing.neighbor.name
  modem = outgoing.seized.modem
  Log.line("modem {modem + 1}: dialing {name}")
  call_neighbor(hub, outgoing.neighbor) catch failure {
    error.Error(e) = failure else {
      Log.line("modem {modem + 1}: call to {name} was stopped")
      return
    }

    delay = Redials.note_failure(name, Clock.monotonic(), Random.below(1 << 30))
    phone = outgoing.neighbor.phone_text() else panic("it has just been dialed")
    save_wait(name, Wait { phone, failures: Redials.failures(name), until: Clock.now() + delay })
    Log.line("modem {modem + 1}: call to {name} failed: {e}; not dialing it for {delay.seconds()}s")
    return
  }

  Redials.note_success(name, Clock.monotonic())
  save_wait(name, none)
  Mail.tidy()
  Log.line("modem {modem + 1}: finished with {name}")
}

fn call_neighbor(hub: Config, neighbor: Neighbor) {
  // A busy signal, a wrong number or a message that's refused alone is a failure.
  claim if succeeds {
    Line.hear_exactly(expected: :connect(neighbor.name)) returned _
      and Line.hear returned :welcome
      and give_waiting_mail returned true
      and take_bundles returned _
  }

  // The only failure that starts no wait is a stop after the board's welcome.
  claim if fails Interrupted(_) {
    Line.hear returned :welcome
      and (give_waiting_mail failed error.Error { cause: :stopped, .. }
        or take_bundles failed error.Error { cause: :stopped, .. })
  }

  // Nothing is said to a wrong number, and the mail is that of the board that was dialed.
  claim before Line.send(_, _) {
    Line.hear_exactly(expected: :connect(neighbor.name)) returned _
  }

  claim before give_waiting_mail(_, to) { identical(to, neighbor) }
  claim before take_bundles(_, own, from) { own.name == hub.name and identical(from, neighbor) }

  number = neighbor.number() else panic("the config gives hours only with a phone")
  var line = open_line(hub, net.connect(number.host, number.port))
  tasks.limit_waits(login_time, () => {
    // This keeps the password and the mail from going to a wrong number.
    line.hear_exactly(:connect(neighbor.name))
    line.say(:hello(hub.name, neighbor.password))
    reply = line.hear()
    if reply is :refused { fail error.other("it refused the login") }
    if reply != :welcome { fail reply.as_error() }
  })

  // From here on a stop isn't a failed dial. During the login, a busy signal could be on its way.
  {
    took_all = give_waiting_mail(edit line, neighbor)
    take_bundles(edit line, hub, neighbor)
    if not took_all { fail error.other("it refused a post") }
  } catch error.Error { cause: :stopped, .. } {
    fail Interrupted {}
  }
}
