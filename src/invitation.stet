// The text that a new seller needs, if the operator has set one. It never leaves this module.
import settings
import sha256

const min_characters = 16

pub type Invitation { text: settings.Secret? }

pub fn Invitation.from_settings() -> Invitation {
  // `settings.secret` would take an empty value as unset, and so let anyone join.
  text = Env.get("INVITATION") else return Invitation { text: none }
  if text.char_count() < min_characters {
    fail settings.invalid("INVITATION", "must have at least {min_characters} characters")
  }

  Invitation { text: settings.Secret.of(text) }
}

pub fn Invitation.admits(self, sent: Str?) -> Bool {
  claim result
    == if @text is some(text) { sent is some(tried) and tried == text.expose() } else { true }

  text = @text else return true
  sent is some(tried) and sha256.constant_time_eq(tried, text.expose())
}
