// One poll's board.
import ../../share/direction { isolated }
import ../../share/wording
import ../../src/polls { Board }
import ./answer_card { AnswerCard, LostNoes, ReasonForm }
import ./clock { ConnectionWarning }
import ./crew_dialogs { HandOverDialog }
import ./director_tools { DirectorTools }
import ./go_button { GoButton }
import ./go_state
import ./launch_length { LaunchLength }
import ./layout { Shell }
import ./log_table { LogTable }
import ./noes
import ./timeline { Timeline }
import ./verdict
import ./verdict_panel { VerdictPanel }
import ../../src/poll_log

view PollScreen(id: Text, edit log_before: Int? = none) at "/polls/{id}" in Shell {
  live board = await Server.polls.board(id)
  live lines = await Server.poll_log.lines(id, before: @log_before)
  live mine = @board.stations.filter(station => station.is_mine and @board.closing is none)

  task watch_answers {
    restart on @board

    noes.forget_answered(@board)
  }

  <title>{@board.title}</title>
  <div class="board">
    // Nothing in here changes size with the answers or the time, so a No button stays put.
    <div class="top" class.has-cards={not @mine.is_empty()}>
      <Heading board={@board}/>
      if not @mine.is_empty() {
        <div class="cards">
          for station in @mine { <AnswerCard board={@board} station={station}/> }
        </div>
      }
    </div>
    <ConnectionWarning/>
    if @board.closing is some(closing) {
      <VerdictPanel verdict={verdict.of_board(@board, closing.at, clock.is_live)}/>
      <LostNoes board={@board}/>
      <Briefing text={@board.briefing}/>
      <LaunchLength board={@board}/>
      <Timeline board={@board} now={closing.at} now_label="Closed"/>
    } else {
      <OpenBoard board={@board}/>
    }
  </div>
  <LogTable lines={@lines} before={edit @log_before}/>
}

view Heading(board: Board) {
  <header>
    <hgroup>
      <h1>{board.title}</h1>
      <p>
        "Directed by {isolated(board.director)} · opened {wording.clock(board.opened_at, clock.now)}"
      </p>
    </hgroup>
    if board.may_direct and board.closing is none { <DirectorTools board={board}/> }
  </header>
}

view Briefing(text: Str) {
  if not text.is_blank() { <p class="briefing">{text}</p> }
}

view OpenBoard(board: Board) {
  var handing_over: Text? = none
  live outcome = verdict.of_board(board, clock.now, clock.is_live)
  live needs_go = not go_state.stands(board, clock.now)

  <VerdictPanel verdict={@outcome}>
    if board.is_mine and @needs_go { <GoButton board={board}/> }
  </VerdictPanel>
  <LostNoes board={board}/>
  for station in board.stations if station.is_mine and station.answer is :no {
    <ReasonForm id={board.id} station={station}/>
  }
  for station in board.stations if station.moved_by is some(mover) {
    <p class="alert warning moved" role="status">
      "{isolated(mover)} moved {isolated(station.name)} from you, and {isolated(station.owner)} has it now."
    </p>
  }
  <Briefing text={board.briefing}/>
  <LaunchLength board={board}/>
  <Timeline board={board} now={clock.now} on.hand_over={@handing_over = value}/>
  if board.stations.first_where(it => it.name == @handing_over) is some(station) {
    <HandOverDialog
      key={station.name}
      id={board.id}
      station={station}
      on.close={@handing_over = none}
    />
  }
}
