// The code that joining takes, if whoever runs the server has set one.
import settings
import sha256

const min_characters = 16

pub type JoinCode { secret: settings.Secret? }

pub fn from_settings() -> JoinCode {
  secret = settings.secret("JOIN_CODE")

  // `settings` takes an empty variable for an unset one, which would leave sign-up open.
  is_too_short = match secret {
    some(code) => code.expose().char_count() < min_characters
    none => Env.names().has("JOIN_CODE")
  }

  if is_too_short {
    fail settings.invalid("JOIN_CODE", "has to have at least {min_characters} characters")
  }

  JoinCode { secret }
}

pub fn JoinCode.admits(self, sent: Text?) -> Bool {
  claim if @secret is some(code) {
    result == (sent is some(text) and text.bytes == code.expose().bytes)
  } else {
    result
  }

  code = @secret else return true
  sent is some(text) and sha256.constant_time_eq(code.expose(), text)
}
