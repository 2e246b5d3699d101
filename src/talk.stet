// Handles one connection. A change gets its reply only once it's on disk, and a screen shows only
// what's on disk.
import net
import server/auth_throttle
import server/config
import server/listener
import ./job { Job }
import ./protocol { Request }
import ./refusal { Refusal }
import ./saving
import ./screen
import ./state { check_overrides, database }
import ./watching { Watcher }

const max_line_size = 4_096

pub const options: listener.Options = listener.Options {
  shutdown_timeout: 4s,
  read_timeout: 5m,
  files_per_connection: 0,
  memory_per_connection: 4 << 20,  // The largest screen is about 1 MB, and is copied to be sent.
}

pub fn handle_connection(edit connection: listener.Connection, tokens: config.Tokens, data: Path) {
  user = sign_in(edit connection, tokens) else return
  connection.idle_timeout = forever  // A step can take hours. TCP keepalive drops a dead client.
  var watcher: Watcher? = none
  loop {
    line = next_line(edit connection, edit watcher)
    if line.trim().is_empty() { continue }
    reply = respond(data, user, protocol.parse(line), edit watcher) catch refusal {
      error_line(refusal)
    }

    connection.send(reply)
  }
}

// Reads the client's next line, and meanwhile pushes the news of the job that it watches.
fn next_line(edit connection: listener.Connection, edit watcher: Watcher?) -> List<u8> {
  edit watching = watcher else {
    connection.mark_idle()
    return connection.read_line(max_line_size)
  }

  loop {
    news = watching.take_news() catch _ { panic("a job is never removed") }
    connection.send(news)
    connection.mark_idle()
    return watching.read_line_or_news(edit connection, max_line_size) else continue
  }
}

// Returns the client's name, or none if it has been refused.
fn sign_in(edit connection: listener.Connection, tokens: config.Tokens) -> Text? {
  connection.mark_idle()
  outcome = match protocol.parse_hello(connection.read_line(max_line_size)) {
    some(token) => auth_throttle.verify_token_text(connection.socket, token, tokens)
    none => :invalid
  }

  match outcome {
    :valid(user) => {
      connection.send("OK {user}\n")
      return user
    }
    :invalid => connection.send(error_line(:bad_token))
    :try_later => connection.send(error_line(:try_later))
  }

  none
}

fn respond(data: Path, user: Str, request: Request, edit watcher: Watcher?) -> Text fails Refusal {
  match request {
    :open(name, closing) => saving.change(data, name, (state, now) => {
      job = match closing {
        :at(moment, utc_offset) => Job(user, moment, utc_offset, now.command_time)
        :after(length) => Job(user, now.command_time + length, 0, now.command_time)
      }

      state.open_job(name, job)
    })
    :act(name, action) =>
      saving.change(data, name, (state, now) => state.act(name, user, now, action))
    :abandon_unless_step(name, first_word, reason) => saving.change(data, name, (state, now) => {
      state.job(name).check_not_meant_for_a_step(first_word)
      state.act(name, user, now, :abandon(reason))
    })
    :watch(name) => watcher = Watcher(database.state(), name)
    :show(name) => {
      now = check_overrides(name)
      return "{screen.screen(database.state(), name, now)}OK\n"
    }
    :log(name, after) => return "{screen.log(database.state(), name, after)}OK\n"
  }

  "OK\n"
}

fn error_line(refusal: Refusal) -> Text { "ERR {refusal.name} {refusal.message}\n" }

pub fn send_goodbye(socket: net.Conn, reason: listener.EndReason) {
  match reason {
    :full => _ = Net.write(socket, error_line(:try_later))
    :too_long => _ = Net.write(socket, error_line(:too_long))
    :draining | :idle | :stopped(_) | :closed | :aborted => {}
  }
}
