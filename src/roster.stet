// The array's antennas, and who may call.
import net
import settings
import server/auth_throttle
import server/config
import ./delay_line { Step }
import ./measurement { Antenna }
import ./protocol { Hello }
import ./rejection { Rejection }
import ./scaling
import ./state { Defaults }

// A fit's time grows with the cube of the number of antennas.
const max_antennas = 256

// An agent speaks for one antenna. An operator looks after the observations.
pub type Caller = agent(Antenna) | operator(Text)

pub fn Caller.name(self) -> Text {
  match self {
    :agent(antenna) => antenna
    :operator(name) => name
  }
}

pub fn Caller.own_antenna(self) -> Antenna {
  :agent(antenna) = self else fail Rejection.agents_only
  antenna
}

pub fn Caller.check_is_operator(self) {
  if self is not :operator(_) { fail Rejection.operators_only }
}

pub type Roster {
  pub readonly defaults: Defaults,
  pub readonly step: Step,
  agents: config.Tokens,
  operators: config.Tokens,
}

pub fn from_env(reference: Str, scale_word: Str, step_word: Str) -> Roster {
  agents = config.tokens_from_env("ANTENNA_TOKENS")
  names = Set.of(agents.names())
  if names.size > max_antennas {
    fail config.exit_error(2, "ANTENNA_TOKENS names more than {max_antennas} antennas")
  }

  if names.any(name => Antenna.of(name) is none) {
    fail config.exit_error(2, "a name in ANTENNA_TOKENS isn't 1 to 32 letters, digits, - or _")
  }

  if not agents.has(reference) {
    fail config.exit_error(2, "--reference isn't one of the antennas in ANTENNA_TOKENS")
  }

  scale = scaling.parse(scale_word)
    else fail config.exit_error(2, "--scale isn't auto, or 1 to 20 in steps of 0.1")

  step = delay_line.parse_step(step_word)
    else fail config.exit_error(2, "--step isn't 0.001 to 1000 ns, in whole picoseconds")

  operators = if settings.has("OPERATOR_TOKENS") {
    config.tokens_from_env("OPERATOR_TOKENS")
  } else {
    config.empty_tokens()
  }

  if operators.overlaps(agents) {
    fail config.exit_error(2, "OPERATOR_TOKENS and ANTENNA_TOKENS share a token")
  }

  Roster { defaults: Defaults { reference, scale }, step, agents, operators }
}

pub fn Roster.check_has(self, antenna: Antenna) {
  if not @agents.has(antenna) { fail Rejection.unknown_antenna }
}

// Returns none if the token is wrong, or the client's address has had too many tries.
pub fn Roster.sign_in(self, socket: net.Conn, hello: Hello) -> Caller? {
  match hello {
    :agent(token) => :agent(try owner_of(socket, token, @agents))
    :operator(token) => :operator(try owner_of(socket, token, @operators))
  }
}

fn owner_of(socket: net.Conn, token: Str, tokens: config.Tokens) -> Text? {
  :valid(name) = auth_throttle.verify_token_text(socket, token, tokens) else return none
  name
}
