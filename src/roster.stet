// The array's antennas, and who may call.
import net
import server/auth_throttle
import server/config
import ./measurement { Antenna }
import ./rejection { Rejection }

// A fit's time grows with the cube of the number of antennas.
const max_antennas = 256

pub type Roster { pub readonly default_reference: Antenna, agents: config.Tokens }

pub fn from_env(reference: Str) -> Roster {
  agents = config.tokens_from_env("ANTENNA_TOKENS")
  names = Set.of(agents.names())
  if names.size > max_antennas {
    fail config.exit_error(2, "ANTENNA_TOKENS names more than {max_antennas} antennas")
  }

  if names.any(name => Antenna.of(name) is none) {
    fail config.exit_error(2, "a name in ANTENNA_TOKENS isn't 1 to 32 letters, digits, - or _")
  }

  if not agents.has(reference) {
    fail config.exit_error(2, "--reference isn't one of the antennas in ANTENNA_TOKENS")
  }

  Roster { default_reference: reference, agents }
}

pub fn Roster.check_has(self, antenna: Antenna) {
  if not @agents.has(antenna) { fail Rejection.unknown_antenna }
}

// Returns none if the token is wrong, or the client's address has had too many tries.
pub fn Roster.sign_in(self, socket: net.Conn, token: Str) -> Antenna? {
  :valid(name) = auth_throttle.verify_token_text(socket, token, @agents) else return none
  Antenna.of(name) else panic("the names were checked at startup")
}
