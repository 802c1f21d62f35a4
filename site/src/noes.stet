// Sends an owner's noes, and remembers each until it's known to have been saved.
import json { Json }
import storage
import ../../src/answers
import ../../src/model { Note }
import ../../src/polls { Board, Station }
import ./clock

// `revision` is the system's, as the screen had it.
data Press { poll_id: Text, system: Text, revision: Int, at: Moment }

data Unconfirmed { presses: List<Press> = [] }

Unconfirmed is Json

// This is kept on the device, since someone whose no doesn't go through may well reload.
live unconfirmed = storage.slot("unconfirmed-noes", Unconfirmed {}, area: :unsent)

// Each press is a call of its own, and only the board confirms it. If this were awaited, the page
// would drop a press while the last was unanswered, and then take the next for another try of that
// one, even if its no had been lifted since.
pub fn send(poll_id: Text, station: Station, note: Note) {
  remember(poll_id, station.name, station.revision)
  Server.answers.say_no(poll_id, station.name, note)
}

fn remember(poll_id: Text, system: Text, revision: Int) {
  press = Press { poll_id, system, revision, at: clock.estimated_time() }
  @unconfirmed.change(it => {
    it.presses.retain(other => not other.is_for(poll_id, system))
    it.presses.push(press)
  })
}

pub fn is_being_sent(poll_id: Str, system: Str) -> Bool {
  Server.answers.say_no.pending.any(call => call.args.id == poll_id and call.args.system == system)
}

pub fn has_failed(poll_id: Str, system: Str) -> Bool {
  @unconfirmed.value.presses.any(press => press.is_for(poll_id, system))
    and not is_being_sent(poll_id, system)
}

pub fn forget(poll_id: Str, system: Str) {
  @unconfirmed.change(it => it.presses.retain(press => not press.is_for(poll_id, system)))
}

// Forgets each press that an answer of the user's has followed, from whichever device.
pub fn forget_answered(board: Board) {
  for station in board.stations {
    if @unconfirmed.value.presses.any(
      it => it.is_for(board.id, station.name) and it.is_answered_by(station)
    ) {
      forget(board.id, station.name)
    }
  }
}

fn Press.is_for(self, poll_id: Str, system: Str) -> Bool {
  @poll_id == poll_id and @system == system
}

// A screen that's cut off may have missed a yes from before the press, which the no was to replace.
fn Press.is_answered_by(self, station: Station) -> Bool {
  saved_at = station.my_answer_at else return false
  station.revision > @revision and (station.answer is :no or saved_at > @at)
}
