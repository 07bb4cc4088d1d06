// Who may connect. Each member's station has a token.
import net
import server/auth_throttle
import server/config
import ./callsigns { Callsign }

// Reads TOKENS, which looks like "K1ABC:token,W1RLY-1:token".
pub fn read_tokens() -> config.Tokens {
  tokens = config.tokens_from_env("TOKENS")
  if tokens.names().any(name => callsigns.parse(name) is none) {
    fail config.exit_error(2, "each name in TOKENS has to be a callsign, such as K1ABC-7")
  }

  tokens
}

pub type Admission = admitted(Callsign) | wrong_token | try_later

pub fn admit(socket: net.Conn, token: Str, tokens: config.Tokens) -> Admission {
  claim if result is :admitted(station) {
    any auth_throttle.verify_token_text(_, given, known) returned :valid(name) {
      given == token and identical(known, tokens) and callsigns.parse(name) == station
    }
  }

  match auth_throttle.verify_token_text(socket, token, tokens) {
    :valid(name) => :admitted(callsigns.parse(name) else panic("read_tokens checked each name"))
    :invalid => :wrong_token
    :try_later => :try_later
  }
}
