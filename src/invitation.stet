// The text that a new seller needs, if the operator has set one. It never leaves this module.
import settings
import sha256

const min_characters = 16

pub type Invitation { text: settings.Secret? }

pub fn Invitation.from_settings() -> Invitation {
  text = settings.secret("INVITATION")

  // `secret` takes an empty value as unset, which would let anyone join.
  if settings.has("INVITATION") and (text?.expose().char_count() else 0) < min_characters {
    fail settings.invalid("INVITATION", "must have at least {min_characters} characters")
  }

  Invitation { text }
}

pub fn Invitation.admits(self, sent: Str?) -> Bool {
  claim result
    == if @text is some(text) { sent is some(tried) and tried == text.expose() } else { true }

  text = @text else return true
  sent is some(tried) and sha256.constant_time_eq(tried, text.expose())
}
