// Runs the real server on a simulated network, disk and clock, and stops it or sets its clock.
import time
import server/scenarios { kill, start }
import ../../main

pub const manager_token = "the-managers-long-token"
pub const reader_token = "the-screens-long-token"

pub fn with_server(scene: fn()) { with_server_on([], scene) }

// `files` are on the disk before the server starts.
pub fn with_server_on(files: [(Str, [u8])], autostart: Bool = true, scene: fn()) {
  tokens = ["MANAGER_TOKENS=mere:{manager_token}", "READER_TOKENS=wall:{reader_token}"]
  scenarios.run(main.main, autostart, settings: tokens, files: files, scene)
}

pub type Stop = shutdown | crash | power_cut

pub fn restart_after(stop: Stop) {
  match stop {
    :shutdown => scenarios.send_sigterm()
    :crash => kill()
    :power_cut => scenarios.power_loss()
  }

  start([])
}

// Sets the server's clock to the start of a date.
pub fn set_clock(date: Str) {
  midnight = time.parse("{date}T00:00:00Z") else panic("that's a date")

  // It goes in two halves, since a scene's disk can't move its files' dates by over 292 years.
  scenarios.move_clock((midnight - Clock.now()) / 2)
  scenarios.move_clock(midnight - Clock.now())
}

// A scene's disk can't date its files after 2262.
pub type Year = Int where 1900 <= it <= 2250

pub fn set_year(to: Year?) {
  if to is some(year) { set_clock("{year}-01-01") }
}
