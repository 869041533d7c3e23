// axle-scale --port N [--data DIR] [--manual]
//
// Plays a lane with a drive-over truck scale and an exit barrier. README.md has the protocol.
import cli
import net
import system
import tasks
import server/listener
import server/saved_state
import server/saved_state_disk
import ./realtime
import ./state { database }
import ./talk

data Options is cli.Cli {
  port: net.Port,   // where to listen, on this machine
  data: cli.File?,  // the folder for the classes and the weighings (data by default)
  manual: Bool,     // time in the lane passes only by the ADVANCE command
}

fn serve(options: Options) {
  has_listened = listener.serve(
    "127.0.0.1",
    options.port,
    talk.options,
    port => Console.line("listening on 127.0.0.1:{port}"),
    connection => talk.handle_connection(edit connection),
    talk.send_goodbye,
    background: () => if not options.manual { realtime.keep_time() },
  )
  if not has_listened { tasks.quit(1) }
}

fn main() {
  system.private_file_modes()  // so that this machine's other users can't read what it saves
  options = cli.read<Options>("axle-scale")
  data: Path = options.data?.path() else "data"
  with saved_state.Store = saved_state_disk.open_in(database, data) {
    database.upkeep().run(() => serve(options))
  }
}
