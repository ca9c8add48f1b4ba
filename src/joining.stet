// Which addresses may get an account. Whoever joins sees the whole office's map.
import calls
import ./mail_settings

// Mail to ann+2@ reaches ann@, so a tag would give one mailbox any number of accounts.
pub fn check_plain(email: Str) {
  if email.cut_last('@').0.has('+') {
    fail calls.invalid("Use the plain address, without a “+” tag.", field: "email")
  }
}

// For someone who has no invitation.
pub fn check_address(email: Str) {
  check_plain(email)
  domain = Env.get("OFFICE_DOMAIN") else {
    // Mail that's only printed reaches nobody but the person who runs the server.
    if mail_settings.prints_mail() { return }
    fail calls.forbidden("To join, ask an organizer to invite you.")
  }

  if email.trim().cut_last('@').1?.equals_no_case_ascii(domain) != true {
    fail calls.invalid(
      "Use your address at {domain}, or ask an organizer to invite you.",
      field: "email",
    )
  }
}
