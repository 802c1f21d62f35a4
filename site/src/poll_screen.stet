// One poll's board.
import ../../src/polls
import ./answer_card { AnswerCard }
import ./clock
import ./go_button { GoButton }
import ./layout { Shell }
import ./timeline { Timeline }
import ./verdict
import ./verdict_panel { VerdictPanel }

view PollScreen(id: Text) at "/polls/{id}" in Shell {
  live board = await Server.polls.board(id)
  live outcome = verdict.of_board(@board, clock.now)
  live mine = @board.stations.filter(station => station.is_mine)

  <title>{@board.title}</title>
  <header>
    <hgroup>
      <h1>{@board.title}</h1>
      <p>"Directed by {@board.director}"</p>
    </hgroup>
  </header>
  if not @board.briefing.is_blank() { <p class="briefing">{@board.briefing}</p> }
  <VerdictPanel verdict={@outcome}>
    if @board.is_mine and not @outcome.is_go { <GoButton board={@board}/> }
  </VerdictPanel>
  if not @mine.is_empty() {
    <div class="cards">
      for station in @mine { <AnswerCard board={@board} station={station}/> }
    </div>
  }
  <Timeline stations={@board.stations} now={clock.now}/>
}
