// TOKENS=name:token,… broker --listen HOST:PORT --rooms FILE --data DIR [--quota N]
//
// A chat broker for negotiations, which keeps quotes in the room that they came from. README.md
// describes its protocol.
import cli
import io
import net
import system
import tasks
import server/config
import server/listener
import server/saved_state
import ./drafts
import ./inboxes
import ./rooms { Name, Rooms }
import ./seats { Seating, Seats }
import ./state { State, database }
import ./talk { Setup }

// The data only changes by a client's command, so the claims of `talk.run` cover every change.
claim never uses saved_state.Database.change except [talk.run]
claim never uses talk.run except [talk.handle_connection]

// No message reaches an inbox without being recorded, or without the checks in `say` and `approve`.
claim never uses inboxes.Inboxes.deliver except [State.deliver]
claim never uses State.deliver except [State.say, State.approve]
claim never uses drafts.Draft.new except [State.say]

// Only these send notices, and each has a claim that says who may hear of a held message.
claim never uses inboxes.Inboxes.notify except [
  State.say,
  State.request,
  State.approve,
  State.refuse,
  State.withdraw,
  State.mark,
  State.lift,
  State.ignore,
]

// Every change keeps the records of who has read what true.
claim before State.rules(earlier, later, _) {
  if earlier.is_valid() { later.is_valid() }
}

// No change touches a person's records or quota without sending them something.
claim before State.rules(earlier, later, _) { later.spares_outsiders(earlier) }

type Quota = Int where it > 0

data Options is cli.Cli {
  listen: net.Address,       // where clients connect
  rooms: cli.File,           // the file that lists each room's members
  data: cli.File,            // the folder that holds the messages
  quota: Quota = 2_000_000,  // the storage that each sender may use, in entries of 100 to 700 bytes
}

// The exit code is 2 for a bad setting, 3 if the data is in use, 4 if it's damaged, and 1 for any
// other failure.
fn main() {
  system.private_file_modes()  // so that this machine's other users can't read what it saves
  options = cli.read<Options>("broker")
  tokens = read_tokens()
  setup = Setup { rooms: read_rooms(options.rooms.path(), tokens), tokens, quota: options.quota }
  with saved_state.Store = database.open_in(options.data.path()), Seats = Seating() {
    database.upkeep().run(() => serve(options.listen, setup))
  }
}

fn read_tokens() -> config.Tokens {
  tokens = config.tokens_from_env("TOKENS")
  if tokens.names().any(name => Name.of(name) is none) {
    fail config.invalid("TOKENS", "{rooms.Problem.bad_name.explanation}")
  }

  tokens
}

fn read_rooms(file: Path, tokens: config.Tokens) -> Rooms {
  rooms.parse(io.read_text(file), tokens.names()) catch rooms.BadLine(line) {
    fail config.invalid("--rooms", "line {line.number}: {line.problem.explanation}")
  }
}

fn serve(address: net.Address, setup: Setup) {
  has_listened = listener.serve(
    address.host,
    address.port,
    talk.options,
    port => Console.line("listening on {address.line_with_port(port)}"),
    connection => talk.handle_connection(edit connection, setup),
    talk.send_goodbye,
  )
  if not has_listened { tasks.quit(1) }
}
