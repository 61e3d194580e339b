// What a screen and the manager's client see on the wire, up to and through a shutdown.
import fake_net { FakeNet, new_fake_network }
import system { FakeDisk, FakeEnv }
import tasks
import server/fakes { FakeSignal }
import ./main

const token = "the-managers-long-token"

const settings_given: Map<Text, Text> = Map.of_pairs([
  ("MANAGER_TOKENS", "mere:{token}"),
  ("READER_TOKENS", "wall:the-screens-long-token"),
])

with Env = FakeEnv { vars: settings_given },
  Fs, Disk = FakeDisk.new(),
  Network = new_fake_network(fake_net.no_faults),
  Net = FakeNet {},
  Signal = FakeSignal { at_ms: 10s.ms() }

// Sends one request after `delay`, and returns all that comes back before the connection ends.
fn send(delay: Duration, method: Str, path: Str, body: Str) -> Text {
  _ = tasks.sleep(delay)
  headers = "host: localhost\r\nauthorization: Bearer {token}\r\nconnection: close\r\n"
    + "content-type: application/json\r\ncontent-length: {body.size}\r\n"
  fakes.send_request(
    8080,
    "{method} /days/2027-03-01/{path} HTTP/1.1\r\n{headers}\r\n{body}",
    false,
    0,
  ).0
}

test "a screen is told of each entry, and its stream ends cleanly at a shutdown" {
  (exit_code, screen, added, counted) = tasks.all(
    () => main.main(),
    () => send(1s, "GET", "live", ""),
    () => send(2s, "POST", "stands", `{"stand":1,"shearer":"Tama"}`),
    () => send(3s, "POST", "stands/1/runs/1/count", `{"count":52}`),
  )

  expect exit_code == 0
  expect added.starts_with("HTTP/1.1 204") and counted.starts_with("HTTP/1.1 204")
  expect screen.contains("text/event-stream") and screen.count("event: changed\n") == 3
  expect screen.ends_with("\r\n0\r\n\r\n")  // the last chunk of a complete response
}
