// The first screen, which has the open polls and then the closed ones.
import icons { Icon }
import ../../share/direction { isolated }
import ../../share/wording
import ../../src/account
import ../../src/polls { Board }
import ./clock
import ./layout { Shell }
import ./past_polls { PastPolls }
import ./timeline { look_of }
import ./verdict

view HomeScreen() at "/" in Shell {
  live boards = await Server.polls.list()
  live is_staff = await Server.account.is_staff()
  live open = @boards.filter(board => board.closing is none)

  <header>
    <hgroup>
      <h1>"Launch polls"</h1>
      <p>"Every yes runs out. A launch needs them all to hold at once."</p>
    </hgroup>
    if @is_staff {
      <a class="button primary" href="/new-poll"><Icon name={icons.plus}/>"Open a poll"</a>
    }
  </header>
  if @open.is_empty() {
    <div class="empty">
      <Icon name={icons.balloon}/>
      <h2>"No poll is open"</h2>
      <p>
        if @is_staff {
          "Invite the people who own the systems from "
          <a href="/people">"the team's page"</a>
          ", and open a poll for each launch attempt."
        } else {
          "When a flight director opens one, it will appear here."
        }
      </p>
    </div>
  } else {
    <div class="cards">
      for board in @open { <PollCard board={board}/> }
    </div>
  }
  if @open.size < @boards.size { <PastPolls boards={@boards}/> }
}

// The user's own systems that have no answer, one that has run out, or someone else's.
fn owed_answers(board: Board, now: Moment) -> List<Text> {
  // An owner is left alone only while an answer that they gave themselves is in force.
  claim every name: Text {
    result.has(name) == (any it in board.stations {
      it.name == name
        and it.is_mine
        and not (it.left_by is none
          and (it.answer is :no or (it.answer is :yes(span) and now < span.until)))
    })
  }

  board.stations
    .filter(
      it => it.is_mine
        and (it.left_by is not none or it.answer.standing_at(now) is :unanswered | :ran_out)
    )
    .map(it => it.name)
}

view PollCard(board: Board) {
  live outcome = verdict.of_board(board, clock.now, clock.is_live)
  live owed = owed_answers(board, clock.now)

  <article class="poll tone-{@outcome.tone_when(clock.is_live).name}">
    <hgroup>
      <h2><a href="/polls/{board.id}">{board.title}</a></h2>
      <p>"Directed by {isolated(board.director)}"</p>
    </hgroup>
    <p class="headline" class.stale={not clock.is_live}>{@outcome.headline}</p>
    if @outcome.countdown is some(countdown) {
      <p class="left number" class.stale={not clock.is_live}>
        "{countdown.label} {wording.countdown(countdown.until - clock.now)}"
      </p>
    }
    if @outcome.is_go and board.go is some(go) {
      for words in verdict.describe_launch(go.at, go.due_end, clock.now) {
        <p class="left number">{words}</p>
      }
    }
    if @outcome.alarm is some(alarm) { <p class="alert danger">{alarm}</p> }
    <ul class.stale={not clock.is_live}>
      for station in board.stations {
        (label, tone) = look_of(station.answer.standing_at(clock.now), station.is_struck)
        <li class="pill tone-{tone.name}">
          "{isolated(station.name)}: {label}"
          if station.is_struck { " when its owner was disabled" }
        </li>
      }
    </ul>
    if not @owed.is_empty() {
      <p class="alert primary">
        "Your answer is needed for {wording.listed(@owed.map(isolated))}."
      </p>
    }
  </article>
}
