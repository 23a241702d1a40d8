// A start with OWNER_RESET=yes, which replaces an owner's lost or stolen password. Whoever can
// start the server has its data already, so they needn't know the old one.
import settings
import server/account
import server/members
import server/rules
import ./access { Role }
import ./state { database }

pub type Reset { name: Text, password: settings.Secret }

// Returns none for an ordinary start.
pub fn Reset.from_settings() -> Reset? {
  if settings.text("OWNER_RESET") != "yes" { return none }
  name = settings.text("OWNER_NAME") else fail settings.invalid("OWNER_NAME", "it isn't set")

  // This refuses all that a first owner's password is refused for, such as a stray line break.
  // `members.hash_password` lets some of that through.
  _ = account.hash_env_password("OWNER_PASSWORD", account.PasswordRules {})
  password = settings.secret("OWNER_PASSWORD") else panic("it was just hashed")
  Reset { name: copy Str(name), password }
}

// It ends the owner's sessions too.
pub fn Reset.apply(self) {
  hash = members.hash_password(@password.expose(), database)
  database.change(rules.no_caller(), (_, tx) => {
    member = tx.members.by_name(@name)
    if member is some(owner) and owner.role == Role.owner.rank {
      tx.allow_when_full()
      members.set_password(edit tx, owner.id, hash, members.allowed_by_app(), database)
    } else {
      fail settings.invalid("OWNER_NAME", "it isn't an owner's name, so there's nothing to reset")
    }
  })
}
