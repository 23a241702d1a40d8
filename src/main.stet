// Brand Palette Rollover: a service that recolors a studio's logo libraries. NOTES.md has the rules
// that must always hold, and README.md says how each is checked.

import cores
import settings
import system
import server/auth
import server/config
import server/http
import server/members
import server/saved_state
import ./access { Role }
import ./owner_reset { Reset }
import ./routes/acceptances
import ./routes/accounts
import ./routes/downloads
import ./routes/libraries
import ./routes/previews
import ./routes/studio
import ./routes/touchups
import ./routes/variants
import ./state { database }

fn add_routes(edit router: http.Router<Text>) {
  accounts.add_routes(edit router)
  studio.add_routes(edit router)
  libraries.add_routes(edit router)
  variants.add_routes(edit router)
  touchups.add_routes(edit router)
  previews.add_routes(edit router)
  acceptances.add_routes(edit router)
  downloads.add_routes(edit router)
  router.health("/healthz", () => true)
}

fn sign_in(request: http.SignInRequest) -> auth.SignIn<Text> {
  members.identify_caller(request, database.members())
}

fn main() {
  system.private_file_modes()  // so that this machine's other users can't read what it saves
  host = settings.host("HOST") else "127.0.0.1"
  port = settings.port("PORT") else 8080
  http_config = http.Config { max_body: 65_536, logged_params: ["id"], staff_role: Role.owner.rank }

  // Check the settings first, since opening the data may upgrade it, and that can't be undone.
  http_config.validate(host)
  reset = Reset.from_settings()
  with saved_state.Store = database.open() {
    if reset is some(wanted) {
      wanted.apply()
    } else {
      members.add_admin_from_env("OWNER_NAME", "OWNER_PASSWORD", database, role: Role.owner.rank)
    }

    cores.each(config.core_count(port), _ => {
      http.serve(
        host,
        port,
        http_config,
        sign_in,
        http.coded_errors,
        add_routes,
        store: database.upkeep(),
      )
    })
  }
}
