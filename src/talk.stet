// Handles one connection. A change gets its reply only once it's safely on disk.
import codec
import error
import net
import server/listener
import server/rate
import server/rules
import server/saved_state
import ./outcome { Outcome }
import ./protocol { Answer, Command, Request }
import ./refusal { Refusal }
import ./replies
import ./state { Access, database }
import ./units { Label }

const max_line_size = 1_024
const new_tests = rate.Rate { name: "new tests", n: 100, per: 24h }

// A crane can take a long time over a weight, and the pendulums then have to settle.
pub const options: listener.Options = listener.Options {
  idle_timeout: 2h,
  request_read_timeout: 10m,
  shutdown_timeout: 4s,
}

// The test that a connection has open, and the figures of its latest PREVIEW since then.
type OpenTest { access: Access, shown: Outcome? = none }

type Session { source: u64, opened: OpenTest? = none }

// A reply, and what the connection does after it.
type Turn = go_on(Text) | hang_up(Text)

pub fn handle_connection(edit connection: listener.Connection) {
  // The claims on Session.run say which keys a connection uses, so it can't get access elsewhere.
  claim never uses Access.new except [Session.run]

  var session = Session { source: connection.source() }
  var turn = Turn.go_on("OK inclining test server; HELP lists the commands\n")
  loop {
    match turn {
      :go_on(reply) => connection.send("{reply}NEXT {session.prompt()}\n")
      :hang_up(reply) => return connection.send("{reply}BYE\n")
    }

    connection.mark_idle()  // A shutdown doesn't wait for a connection that is between requests.
    turn = session.respond(connection.read_line(max_line_size))
  }
}

pub fn send_goodbye(socket: net.Conn, reason: listener.EndReason) {
  match reason {
    :full => _ = Net.write(socket, "BYE the server is full\n")
    :draining => _ = Net.write(socket, "BYE the server is stopping\n")
    :idle => _ = Net.write(socket, "BYE the line was idle for too long\n")
    :too_long => _ = Net.write(socket, "BYE that line is too long\n")
    :stopped(_) | :closed | :aborted => {}
  }
}

fn Session.respond(edit self, line: [u8]) -> Turn {
  // A request gets the open test with its figures, or no test at all.
  claim before Session.run(session, _) { session.opened is none or session.opened == old @opened }

  // If this line is refused, the ones that follow mustn't go to the ship that was open before.
  if protocol.names_a_test(line) { @opened = none }

  @run(protocol.parse(line)) catch e {
    match e {
      // A stranger may be speaking another protocol, so its later lines mustn't run as commands.
      Refusal(refusal) if refusal.code is :unknown and @opened is none =>
        :hang_up(protocol.refused(refusal))
      Refusal(refusal) => :go_on(protocol.refused(refusal))
      error.Error(failure) => {
        Log.line("can't save a change: {failure}")
        :hang_up("ERR down that may not have been saved; check before you repeat it\n")
      }
    }
  }
}

fn Session.run(edit self, request: Request) -> Turn {
  // A connection acts only on the test that it has open, or on the one whose key it has just given.
  claim before replies.apply(_, access, _, _) { some(access) == (old @opened)?.access }
  claim before replies.preview(_, access) { some(access) == (old @opened)?.access }
  claim before replies.show(_, access, _) {
    if request is :open(key) {
      access == Access(key)
    } else {
      some(access) == (old @opened)?.access
    }
  }

  claim @opened?.access == (old @opened)?.access
    or (request is :open(key) and @opened?.access == some(Access(key)))
    or any replies.start(_, fresh, _) returned _ { @opened?.access == some(Access(fresh)) }

  // The connection keeps the figures of each PREVIEW that it sends, until the next one, or a NEW or
  // an OPEN. Every command is given them.
  claim if succeeds and request is :preview {
    any replies.preview(_, _) returned figures {
      @opened?.shown == some(figures)
        and result == :go_on(protocol.ok(replies.preview_answer(figures)))
    }
  } else if succeeds and request is :new(_) | :open(_) {
    @opened?.shown is none
  } else {
    @opened == old @opened
  }

  claim before replies.apply(_, _, _, shown) { shown == (old @opened)?.shown }

  // A PREVIEW changes nothing.
  claim if request is :preview { saved_state.Database.change never called }

  answer = match request {
    :new(ship) => @start(ship)
    :open(key) => @open(key)
    :command(command) => apply(@open_test(), command)
    :deck => replies.show(database.state(), @open_test().access, :deck)
    :preview => @preview()
    :report => replies.show(database.state(), @open_test().access, :report)
    :blank => Answer("ready")
    :help => Answer { summary: "commands", details: protocol.help() }
    :quit => return :hang_up("")
  }

  :go_on(protocol.ok(answer))
}

fn Session.start(edit self, ship: Label) -> Answer {
  // A key can't be guessed.
  claim before replies.start(_, key, _) {
    any Random.bytes(size) returned drawn { size >= 16 and key == codec.hex(drawn) }
  }

  if not rate.spend(new_tests, "{@source}", 1) {
    fail Refusal(:full, "an address may start {new_tests.n} tests in a day")
  }

  key = codec.hex(Random.bytes(16))
  answer = database.change(rules.no_caller(), (saved, _) => replies.start(edit saved, key, ship))
  @opened = OpenTest { access: Access(key) }
  answer
}

fn Session.open(edit self, key: Str) -> Answer {
  access = Access(key)
  answer = replies.show(database.state(), access, :opening)
  @opened = OpenTest { access }
  answer
}

fn Session.preview(edit self) -> Answer {
  access = @open_test().access
  figures = replies.preview(database.state(), access)
  @opened = OpenTest { access, shown: figures }
  replies.preview_answer(figures)
}

fn Session.open_test(self) -> OpenTest {
  @opened else fail Refusal(:early, "start a NEW test or OPEN one first")
}

// The test is read and replaced in one change, so a command sees all that others did before it.
fn apply(opened: OpenTest, command: Command) -> Answer {
  database.change(
    rules.no_caller(),
    (saved, _) => replies.apply(edit saved, opened.access, command, opened.shown),
  )
}

fn Session.prompt(self) -> Text {
  claim before replies.prompt(_, opened, _) { opened == @opened?.access }

  replies.prompt(database.state(), @opened?.access, @opened?.shown)
}
