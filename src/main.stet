// HOST_TOKEN=… quiz --listen HOST:PORT --data FOLDER
//
// Runs one live team quiz over TCP. README.md describes the protocol.
import cli
import net { Signal }
import tasks
import server/config
import server/listener
import ./archive
import ./places { Places, Seating }
import ./room { Room }
import ./runner
import ./saver
import ./secrecy  // so that a release proves it
import ./staging
import ./talk
import ./ticker

data Options is cli.Cli {
  listen: net.Address,  // where the host and the players connect
  data: cli.File,       // the folder that the quiz is saved in
}

claim never uses staging.Staging.stage except [runner.run]
claim never uses staging.Staging.confirm except [saver.save_waiting]

// The exit code is 2 for a bad setting, and 1 for any other failure.
fn main() { run(talk.options) }

// A test calls this to run the same server with room for fewer connections.
pub fn run(limits: listener.Options) {
  Options { listen: address, data: folder } = cli.read<Options>("quiz")
  host_token = config.token_from_env("HOST_TOKEN", "host")
  var (store, quiz) = archive.open(folder.path()) catch why {
    Log.line("can't use the folder {folder}: {why}")
    tasks.quit(1)
  }

  with Room = room.new(quiz), Places = Seating() {
    has_listened = tasks.cancel_when_with(
      edit store,
      () => listener.serve(
        address.host,
        address.port,
        limits,
        port => Console.line("listening on {address.line_with_port(port)}"),
        connection => talk.handle_connection(edit connection, host_token),
        talk.send_goodbye,
        background: run_clock_until_shutdown,
      ),
      saver.run,
    )
    if not has_listened { tasks.quit(1) }
  }
}

// A shutdown sends most phones away at once, so no time may run out while it waits for the rest.
fn run_clock_until_shutdown() {
  tasks.cancel_when(ticker.run, () => { _ = Signal.wait_for_term() })
}
