// The answers on a board, for the page's code and for its claims.
import ../../share/launches { LaunchMinutes }
import ../../share/readiness { Answer }
import ../../src/polls { Station }

pub fn answers_of(stations: [Station]) -> List<Answer> { stations.map(station => station.answer) }

// These say what the page's claims mean by being ready, and by having time to launch. They don't
// call the code that they check.
pub spec fn are_all_ready(stations: [Station], moment: Moment) -> Bool {
  stations.size > 0
    and every it in stations { it.answer is :yes(span) and span.from <= moment < span.until }
}

pub spec fn allows_go(stations: [Station], minutes: LaunchMinutes, moment: Moment) -> Bool {
  stations.size > 0 and every it in stations {
    it.answer is :yes(span) and span.from <= moment and moment + 1m * minutes < span.until
  }
}

// Whether everyone is ready from `now` right up to `end`, and no longer.
pub spec fn are_ready_until(stations: [Station], now: Moment, end: Moment) -> Bool {
  every moment: Moment {
    if now <= moment { are_all_ready(stations, moment) == (moment < end) }
  }
}
