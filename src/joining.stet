// Who may create an account with no invitation. Whoever joins sees the whole office's map.
import calls
import ./mail_settings

pub fn check_address(email: Str) {
  domain = Env.get("OFFICE_DOMAIN") else {
    // Mail that's only printed reaches nobody but the person who runs the server.
    if mail_settings.prints_mail() { return }
    fail calls.forbidden("To join, ask an organizer to invite you.")
  }

  if email.trim().cut_last('@').1?.equals_no_case_ascii(domain) != true {
    fail calls.invalid(
      "Use your address at {domain}, or ask an organizer to invite you.",
      field: "email",
    )
  }
}
