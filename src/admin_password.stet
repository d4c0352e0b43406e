// Adds the admin whom the server's settings name, and keeps their password the same as the setting.
import settings
import server/account
import server/members
import server/rules
import ./access { Role }
import ./state { database }

// Call it before serving. If a new password can't be saved, this fails, so that the server never
// goes on taking the old one.
pub fn apply_settings() {
  members.add_admin_from_env("ADMIN_NAME", "ADMIN_PASSWORD", database, role: Role.admin.level)
  name = settings.text("ADMIN_NAME") else return
  member = database.members().any_by_name(name) else return
  if not access.is_admin(member.role) { return }

  (to_remember, to_set) = new_hashes(member.id) catch refusal {
    if refusal.cause is not :setting { fail refusal }
    Log.line(
      "the admin's password wasn't changed, since the new one is too weak or missing: {refusal}"
    )
    return
  } else return

  database.change(rules.no_caller(), (state, tx) => {
    tx.allow_when_full()
    members.set_password(edit tx, member.id, to_set, members.allowed_by_app(), database)
    state.admin_passwords.put(member.id, to_remember)
  })

  Log.line("the admin's password was set from ADMIN_PASSWORD, and any earlier tokens have ended")
}

// Returns none if the password hasn't changed. server/members won't compare one with its own hash,
// so we keep a second. Older data has none, so there any password counts as new.
fn new_hashes(admin: Str) -> (Text, members.PasswordHash)? {
  to_remember = match database.state().admin_passwords.get(admin) {
    some(last) =>
      try account.hash_env_password_if_changed("ADMIN_PASSWORD", account.PasswordRules {}, last)
    none => account.hash_env_password("ADMIN_PASSWORD", account.PasswordRules {})
  }

  password = settings.secret("ADMIN_PASSWORD") else panic("it was just hashed")
  (to_remember, members.hash_password(password.expose(), database))
}
