// The first screen, which lists the polls.
import ../../src/polls
import ./layout { Shell }

view HomeScreen() at "/" in Shell {
  live summaries = await Server.polls.list()

  <h1>"Launch polls"</h1>
  if @summaries.is_empty() { <div class="empty"><h2>"No poll is open"</h2></div> }
  <ul class="list">
    for poll in @summaries { <li>"{poll.title} ({poll.director})"</li> }
  </ul>
}
