// The tally board of a shearing shed. NOTES.md lists the rules that must always hold.

import cores
import settings
import system
import server/config
import server/http
import server/saved_state
import ./access
import ./clocks
import ./entries
import ./day_sheet
import ./pay_sheet
import ./rates
import ./screens
import ./state { database }

fn add_routes(edit router: http.Router<Text>) {
  entries.add_routes(edit router)
  screens.add_routes(edit router)
  rates.add_routes(edit router)
  day_sheet.add_routes(edit router)
  pay_sheet.add_routes(edit router)
  router.health("/healthz", () => true)
}

fn main() {
  system.private_file_modes()  // so that this machine's other users can't read what it saves
  host = settings.host("HOST") else "127.0.0.1"
  port = settings.port("PORT") else 8080
  tokens = access.tokens_from_env()
  http_config = http.Config {
    max_body: 4_096,
    staff_role: access.manager_role,
    logged_params: ["date", "stand", "run"],
  }

  // Keys are kept for good (see clocks.stet), so any cap on them would one day shut a manager out.
  store_options = saved_state.Options {
    idempotency_key_ttl: forever,
    max_idempotency_keys_per_caller: system.no_limit,
  }

  // Check the settings first, since opening the data may upgrade it, and that can't be undone.
  http_config.validate(host)

  // Each provider sees just those before it, so only the store has the stopped clock.
  with clocks.MachineTime = clocks.Machine {},
      Clock = clocks.Stopped {},
      saved_state.Store = database.open(store_options),
      Clock = clocks.Running {} {
    cores.each(config.core_count(port), _ => {
      http.serve(
        host,
        port,
        http_config,
        request => tokens.sign_in(request),
        http.coded_errors,
        add_routes,
        store: database.upkeep(),
      )
    })
  }
}
