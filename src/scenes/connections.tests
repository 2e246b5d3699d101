// Signing in, lines that are refused, and how connections end.
import server/scenarios { checkpoint, count_writes_containing, send_sigterm, wait, write_bytes }
import ./helpers { do_all, outcome, send, watch, with_job }

with scenarios

test "a client that doesn't begin with a valid token is disconnected, and runs nothing" {
  with_job(() => {
    first_line = each("hello wrong-0123456789abcdef", "hello", "show acme", "")
    reply = write_bytes("stranger", "{first_line}\nopen theirs 1h\n", 1s)
    expect reply.bytes() == "ERR bad_token begin with hello and a valid token\n"
    expect reply.is_closed()
    expect outcome("ann", "show theirs") == "no_such_job"
  })
}

test "a second hello is refused, and the connection stays with whoever signed in first" {
  with_job(() => {
    expect outcome("ann", "hello lea-0123456789abcdef") == "unknown_command"
    expect outcome("ann", "crew acme 2") == "not_lead"
    do_all("ann", ["add acme a 1m 1m"])
    expect send("bo", "log acme").ends_with(" ann add a takes=1m undo=1m\nOK")
  })
}

test "a token, even a wrong or misplaced one, is never sent back, logged or saved" {
  with_job(() => {
    since = checkpoint()
    secret = "0123456789abcdef"  // Every token ends with this.
    replies = [
      send("right", "hello ann-{secret}"),
      send("right", "hello ann-{secret}"),
      send("right", "ann-{secret}"),
      send("right", "add acme a 1m 1m"),
      send("wrong", "hello an-{secret}"),
      send("extra", "hello ann-{secret} please"),
      send("bo", "show acme"),
      send("bo", "log acme"),
    ]

    expect not replies.any(reply => reply.contains(secret))
    expect not since.was_logged(secret) and not since.output().contains(secret)
    expect count_writes_containing(secret) == 0
  })
}

test "a mistyped line is refused, and only one that's too long ends the connection" {
  with_job(() => {
    for (line, refusal) in [
      ("dance", "unknown_command"),
      ("open other", "bad_arguments"),
      ("open Other 1h", "bad_name"),
      ("open other 06:00", "bad_window"),
      ("open other 0s", "bad_window"),
      ("open other 2030-01-30T06:00:00Z", "bad_window"),
      ("open other 9999-12-31T23:59:59-01:00", "bad_window"),
      ("watch other", "no_such_job"),
      ("log other", "no_such_job"),
      ("log acme -1", "bad_number"),
      ("add other a 1m 1m", "no_such_job"),
      ("add acme a 1m", "bad_arguments"),
      ("add acme a 1m 1m afer=b", "bad_arguments"),
      ("add acme a 1m 1m after=", "bad_name"),
      ("add acme a 10 1m", "bad_duration"),
      ("add acme a 1m -1m", "bad_duration"),
      ("add acme a 1.5s 1m", "bad_duration"),
      ("add acme a 8d 1m", "bad_duration"),
      ("add acme a 1m 1m --", "bad_note"),
      ("add acme a 1m 1m -- \u{1b}[2J", "bad_note"),
    ] {
      expect outcome("ann", line) == refusal
    }

    expect send("ann", " \r") == ""
    expect write_bytes("ann", [0xff, '\n'], 1s).bytes().starts_with("ERR unknown_command ")

    reply = write_bytes("ann", "x".repeat(5_000), 1s)
    expect reply.bytes() == "ERR too_long the line is too long\n"
    expect reply.is_closed()
  })
}

test "someone who says nothing while a long step runs can still report it" {
  with_job(() => {
    do_all("ann", ["add acme a 5h 1m", "start acme a"])
    wait(5h, jumps: 10)
    do_all("ann", ["finish acme a"])
  })
}

test "a shutdown doesn't wait for idle clients or watchers" {
  with_job(() => {
    watch("screen")
    since = checkpoint()
    send_sigterm()
    expect since.exit_codes() == [0]
    expect checkpoint().at - since.at < 1000
  })
}
