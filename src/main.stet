// Counts how many people complete the steps of a funnel. README.md describes the API, and NOTES.md
// lists the rules that must always hold.
import cores
import settings
import system
import server/config
import server/http
import server/saved_state
import server/saved_state_disk
import ./access
import ./breakdown
import ./definitions
import ./privacy
import ./reports
import ./state { database }
import ./tracking

fn add_routes(edit router: http.Router<Text>) {
  tracking.add_routes(edit router)
  definitions.add_routes(edit router)
  reports.add_routes(edit router)
  breakdown.add_routes(edit router)
  router.health("/healthz", () => true)
}

fn main() {
  system.private_file_modes()  // so that this machine's other users can't read what it saves
  host = settings.host("HOST") else "127.0.0.1"
  port = settings.port("PORT") else 8080
  tokens = access.Tokens.from_settings()
  http_config = http.Config { max_body: 65_536, logged_params: ["id"] }

  // Tokens have no quota. The keys are kept on disk, and each only for a day.
  store_options = saved_state.Options { max_idempotency_keys_per_caller: system.no_limit }

  // Check the settings first, since opening the data may upgrade it, and that can't be undone.
  http_config.validate(host)
  with saved_state.Store = saved_state_disk.open(database, store_options) {
    cores.each(config.core_count(port), _ => {
      http.serve(
        host,
        port,
        http_config,
        request => tokens.sign_in(request),
        http.coded_errors,
        add_routes,
        store: database.upkeep(),
      )
    })
  }
}
