// A mail relay that a scene plays by hand, so that it can hang at first or give any answer at last.
import server/scenarios {
  checkpoint, close, listen_at, mail_relay_address, start, wait, write_bytes_until,
}

// These answer the connection, and then EHLO, MAIL, RCPT and DATA.
const replies: List<Text> = ["220 relay", "250 relay", "250 ok", "250 ok", "354 go on"]

// The server tries up to eight emails at once.
const connections: List<Text> = ["r1", "r2", "r3", "r4", "r5", "r6", "r7", "r8"]

// From now on, the relay accepts connections but doesn't greet them.
pub fn hang() {
  start(["SMTP=127.0.0.1:2525"])
  for connection in connections { listen_at(connection, 2525) }
}

// Returns what the server then sends.
fn say(connection: Str, line: Str) -> Text {
  end = if line.starts_with("354") { "\r\n.\r\n" } else { "\r\n" }
  write_bytes_until(connection, "{line}\r\n", 200ms, reply => reply.contains(end)).body
}

// Takes the emails that are waiting, and then works as usual for an hour. Returns all that it took,
// as in "anu: A reminder", sorted. `at_last_moment` runs just before it asks for their text.
pub fn recover(at_last_moment: fn()) -> List<Text> {
  var greeted = List<Text>(), taken = List<Text>()
  for connection in connections {
    if say(connection, replies[0]).is_empty() {
      close(connection)
      continue
    }

    for line in replies[1..4] { _ = say(connection, line) }
    greeted.push(connection)
  }

  at_last_moment()
  for connection in greeted {
    email = say(connection, replies[4])
    if email.ends_with("\r\n.\r\n") {
      taken.push(summary(email))
      _ = say(connection, "250 taken")
    }

    close(connection)
  }

  since = checkpoint()
  start(["SMTP={mail_relay_address("smtp")}"])
  wait(1h)
  (taken + since.outgoing_calls("MAIL").map(call => summary(call.text))).sorted()
}

// Plays a relay that reads the whole of one email, and then gives this answer, or none if it's "".
// Returns the email.
pub fn read_email_and_answer(answer: Str) -> Text {
  listen_at("relay", 2525)
  _ = write_bytes_until("relay", "{replies[0]}\r\n", 20m, reply => reply.contains("\r\n"))
  for line in replies[1..4] { _ = say("relay", line) }
  email = say("relay", replies[4])
  if answer != "" { _ = say("relay", answer) }
  close("relay")
  email
}

fn summary(email: Str) -> Text {
  "{header(email, "To").cut('@').0}: {header(email, "Subject")}"
}

fn header(email: Str, name: Str) -> Text {
  email.lines().filter_map(line => line.strip_prefix("{name}: ").map(it => Text(it))).first()
    else panic("no {name} in {email}")
}
