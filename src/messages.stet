// What the server says to a player. Each line begins with a word that says what kind it is.

pub const welcome = "WELCOME to Fog Bridge Duel. Type play to begin, or help.\n"

pub const help = """
  HELP play          duel with the next player who asks
  HELP play CODE     duel with the player who gives the same word
  HELP quit          leave

  """

pub const waiting = "WAITING for another player.\n"
pub const goodbye = "BYE\n"
pub const not_a_command = "ERROR That isn't a command. Type help for the list.\n"
pub const already_playing = "ERROR You have already asked to play.\n"
