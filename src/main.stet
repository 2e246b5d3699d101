// TOKENS=name:token,… runbook --listen HOST:PORT [--data DIR]
//
// Mirrors a night's maintenance steps, and keeps recalculating the last moment at which the team
// can still back out. README.md describes the protocol.
import cli
import net
import system
import tasks
import server/config
import server/listener
import server/saved_state
import ./state { check_overrides_each_second, database, Lapses, resume_overrides, UnsavedLapses }
import ./talk

data Options is cli.Cli {
  listen: net.Address,  // where clients connect
  data: cli.File?,      // the folder that holds the jobs (data by default)
}

fn serve(address: net.Address, tokens: config.Tokens, data: Path) {
  unresumed = resume_overrides()
  has_listened = listener.serve(
    address.host,
    address.port,
    talk.options,
    port => Console.line("listening on {address.line_with_port(port)}"),
    connection => talk.handle_connection(edit connection, tokens, data),
    talk.send_goodbye,
    background: () => check_overrides_each_second(unresumed),
  )
  if not has_listened { tasks.quit(1) }
}

// The exit code is 2 for a bad setting, 3 if the data is in use, 4 if it's damaged, and 1 for any
// other failure.
fn main() {
  system.private_file_modes()  // so that this machine's other users can't read what it saves
  options = cli.read<Options>("runbook")
  tokens = config.tokens_from_env("TOKENS")
  data: Path = options.data?.path() else "data"
  with saved_state.Store = database.open_in(data), UnsavedLapses = Lapses {} {
    database.upkeep().run(() => serve(options.listen, tokens, data))
  }
}
