// The first screen, which lists the polls.
import icons { Icon }
import ../../src/polls
import ./layout { Shell }
import ../../src/account

view HomeScreen() at "/" in Shell {
  live boards = await Server.polls.list()
  live is_staff = await Server.account.is_staff()

  <header>
    <h1>"Launch polls"</h1>
    if @is_staff {
      <a class="button primary" href="/new-poll"><Icon name={icons.plus}/>"Open a poll"</a>
    }
  </header>
  if @boards.is_empty() { <div class="empty"><h2>"No poll is open"</h2></div> }
  <ul class="list">
    for board in @boards { <li><a href="/polls/{board.id}">{board.title}</a></li> }
  </ul>
}
