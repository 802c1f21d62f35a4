// One poll's board.
import ../../src/polls
import ./clock
import ./layout { Shell }
import ./timeline { Timeline }
import ./verdict
import ./verdict_panel { VerdictPanel }

view PollScreen(id: Text) at "/polls/{id}" in Shell {
  live board = await Server.polls.board(id)

  <title>{@board.title}</title>
  <header>
    <hgroup>
      <h1>{@board.title}</h1>
      <p>"Directed by {@board.director}"</p>
    </hgroup>
  </header>
  if not @board.briefing.is_blank() { <p class="briefing">{@board.briefing}</p> }
  <VerdictPanel verdict={verdict.of_stations(@board.stations, clock.now)}/>
  <Timeline stations={@board.stations} now={clock.now}/>
}
