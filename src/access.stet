// Who a client is. The tokens are read at startup, so they can't change under an open connection.
import net
import server/auth_throttle
import server/config
import ./rejection { Rejection }
import ./values { Name }

pub type Client = editor(name: Name) | source(name: Name)

pub type Tokens { editors: config.Tokens, sources: config.Tokens }

pub fn read_tokens() -> Tokens {
  editors = config.tokens_from_env("EDITOR_TOKENS")
  sources = config.tokens_from_env("SOURCE_TOKENS")
  if editors.overlaps(sources) {
    fail config.exit_error(2, "a token is in both EDITOR_TOKENS and SOURCE_TOKENS")
  }

  if (editors.names() + sources.names()).any(name => Name.of(name) is none) {
    fail config.exit_error(
      2,
      "the name of an editor or a source has to be 1 to 32 of a-z, 0-9 and -",
    )
  }

  Tokens { editors, sources }
}

pub fn Tokens.identify(self, socket: net.Conn, token: Str) -> Client {
  // A client is whoever the token belongs to, in the list for their kind.
  claim if succeeds {
    any auth_throttle.verify_token_text(_, given, list) returned outcome {
      given == token and match result {
        :editor(name) => identical(list, @editors) and outcome is :valid(found) and found == name
        :source(name) => identical(list, @sources) and outcome is :valid(found) and found == name
      }
    }
  }

  if owner(@sources, socket, token) is some(name) { return :source(name) }
  :editor(owner(@editors, socket, token) else fail Rejection.auth)
}

fn owner(tokens: config.Tokens, socket: net.Conn, token: Str) -> Name? {
  match auth_throttle.verify_token_text(socket, token, tokens) {
    :valid(name) => Name.of(name) else panic("read_tokens has checked every name")
    :invalid => none
    :try_later => fail Rejection.busy
  }
}
