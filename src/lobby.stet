// The state that all connections share: who is waiting, the games in progress, and what each player
// has yet to be sent.
//
// This file has that state, and the claims that hold between any two changes to it. The changes are
// in the parts. A helper there takes the Lobby's tables and not the Lobby, since these claims don't
// hold partway through a change.
part lobby/starting, lobby/playing, lobby/ending, lobby/outboxes, lobby/specs

import shared_state { SharedState, Table, Tx, Visitor }
import tasks
import ./assessment { assess }
import ./flags { Settings }
import ./game { Game, Known, View }
import ./messages
import ./plot
import ./replay
import ./setup { Practice, follows }
import ./ship { Order }
import ./side { Side }

pub type PlayerId = distinct Int
type GameId = distinct Int

type Status = waiting(code: Text) | playing(GameId, Side) | finished

// `joined` is when they asked to play.
data Player { status: Status, joined: MonotonicTime, outbox: Outbox = Outbox {} }

// The players of a game. To learn what kind of game it is, ask for the game's own mode.
type Crew = pair(alpha: PlayerId, bravo: PlayerId) | student(PlayerId)

// Returns none for the ship that the server cons.
fn Crew.of(self, side: Side) -> PlayerId? {
  match self {
    :pair(alpha, bravo) => if side is :alpha { alpha } else { bravo }
    :student(id) => if side is :alpha { id } else { none }
  }
}

// `turn_began` is when the players were sent their latest radar reports.
data LiveGame { crew: Crew, game: Game, turn_began: MonotonicTime }

type Players = Table<PlayerId, Player>
type Games = Table<GameId, LiveGame>

pub shared port SharedLobby = SharedState<Lobby>

pub type Lobby {
  settings: Settings,
  players: Players = Table(),
  waiting: Table<Text, PlayerId> = Table(),  // by the code that they gave
  games: Games,
  next_id: Int = 0,
}
  // Every game here is in progress. A duel has two different players and a practice has one, and
  // each of them cons one ship in it.
  claim every game_id: GameId {
    if @games.get(game_id) is some(live) {
      Int(game_id) <= @next_id and live.game.ending is none and match live.crew {
        :pair(alpha, bravo) => live.game.mode is :duel
          and status_of(@players, alpha) == some(:playing(game_id, :alpha))
          and status_of(@players, bravo) == some(:playing(game_id, :bravo))
        :student(id) =>
          live.game.mode is :practice and status_of(@players, id) == some(:playing(game_id, :alpha))
      }
    }
  }

  // Each game is played by the server's settings.
  claim every game_id: GameId {
    if @games.get(game_id) is some(live) { follows(live.game, @settings) }
  }

  // Nobody is left out of the queue or of their game, or is cut off before they've finished.
  claim every id: PlayerId {
    if @players.get(id) is some(player) {
      Int(id) <= @next_id and match player.status {
        :waiting(code) => @waiting.get(code) == id and player.outbox.parting is none
        :playing(game_id, side) => @games.get(game_id) is some(live)
          and live.crew.of(side) == id
          and player.outbox.parting is none
        :finished => true
      }
    }
  }
  claim every code: Text {
    if @waiting.get(code) is some(id) { status_of(@players, id) == some(:waiting(code)) }
  }

  // Only an order or a `cpa` sends anything to a player whose game goes on.
  claim every method except [give_order, answer_cpa, take_outbox] {
    every id: PlayerId {
      if status_of(old @players, id) is some(:playing(_, _))
          and status_of(@players, id) is not some(:finished)
          and @players.has(id) {
        identical(@players.get(id), (old @players).get(id))
      }
    }
  }

  // Only an order changes a game that goes on.
  claim every method except [give_order] {
    every game_id: GameId {
      if (old @games).get(game_id) is some(was) and @games.get(game_id) is some(now) {
        identical(now, was)
      }
    }
  }

fn Lobby.visit_tables(edit self, edit visitor: Visitor) {
  @players.visit(edit visitor)
  @waiting.visit(edit visitor)
  @games.visit(edit visitor)
}

pub fn new(settings: Settings) -> SharedState<Lobby> {
  shared_state.new(Lobby { settings, games: Table() }, Lobby.visit_tables)
}

pub fn Lobby.is_waiting(self, id: PlayerId) -> Bool { @players.at(id).status is :waiting(_) }

pub fn Lobby.has_finished(self, id: PlayerId) -> Bool { @players.at(id).status is :finished }
