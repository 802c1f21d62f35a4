// The form with which a flight director opens a poll.
import icons { Icon }
import router
import ../../share/launches { LaunchMinutes }
import ../../share/wording
import ../../src/polls { Board }
import ../../src/setup { Teammate }
import ./launch_length { LengthField }
import ./layout { Field, Shell }
import ../../src/account

const usual_systems: List<Text> = ["Batteries", "Cooling", "Pointing", "Weather"]

// The first values of one row of the form.
data Row { key id: Int, name: Text = "", owner_id: Text = "" }

// A team usually tries several times, so a new poll starts with the last one's systems and owners.
fn first_rows(latest: Board?) -> List<Row> {
  board =
    latest else return List.filled_by(usual_systems.size, id => Row { id, name: usual_systems[id] })
  List.filled_by(board.stations.size, id => {
    Row { id, name: board.stations[id].name, owner_id: board.stations[id].owner_id }
  })
}

view NewPollScreen() at "/new-poll" in Shell {
  live teammates = await Server.setup.teammates()
  live boards = await Server.polls.list()
  live is_staff = await Server.account.is_staff()
  live open_titles = @boards.filter(board => board.closing is none).map(board => board.title)

  <title>"Open a poll"</title>
  <hgroup>
    <h1>"Open a poll"</h1>
    <p>"Each owner will be asked when their system will be ready, and for how long."</p>
  </hgroup>
  if not @is_staff {
    <p class="alert">"Only a flight director can open a poll."</p>
  } else if not @open_titles.is_empty() {
    <p class="alert">{wording.close_first(@open_titles)}</p>
    <p><a href="/">"Go to the polls"</a></p>
  } else {
    <NewPollForm
      start={first_rows(@boards.first())}
      launch_minutes={@boards.first()?.launch_minutes else 0}
      teammates={@teammates}
    />
  }
}

view NewPollForm(start: List<Row>, launch_minutes: LaunchMinutes, teammates: List<Teammate>) {
  var rows = start
  var next_id: Int = start.size

  fn add_row() {
    @rows.push(Row { id: @next_id })
    @next_id += 1
  }

  // allow(unchecked-edit): The last poll only suggests these values, and isn't changed.
  <form
    class="card new-poll"
    key={1}
    on.submit={
      id = await Server.setup.open(form)
      router.push("/polls/{id}")
    }
  >
    <Field label="Title" name="title" placeholder="Flight 742, second attempt" autofocus/>
    <label>
      "Briefing (optional)"
      <textarea
        name="briefing"
        placeholder="What the team should know before they answer"
      ></textarea>
    </label>
    <LengthField offered={launch_minutes}/>
    <fieldset name="systems">
      <legend>"Systems"</legend>
      for i, row in @rows {
        <div class="system-row">
          <div>
            <input name="systems[{row.id}].name" aria-label="System {i + 1}" value={row.name}/>
          </div>
          <div>
            <select
              name="systems[{row.id}].owner_id"
              aria-label="Owner {i + 1}"
              value={row.owner_id}
              required
            >
              <TeammateOptions teammates={teammates}/>
            </select>
          </div>
          <button
            type="button"
            class="ghost icon"
            aria-label="Remove system {i + 1}"
            on.click={@rows.retain(other => other.id != row.id)}
          >
            <Icon name={icons.x}/>
          </button>
        </div>
      }
      <div>
        <button type="button" class="small" on.click={add_row()}>
          <Icon name={icons.plus}/>"Add a system"
        </button>
      </div>
      <small class="muted">
        "Once the poll is open, a system can't be dropped. If an owner isn't listed, "
        <a href="/people">"invite them"</a> "."
      </small>
    </fieldset>
    <footer>
      <button type="button" on.click={router.push("/")}>"Cancel"</button>
      <button class="primary">"Open the poll"</button>
    </footer>
  </form>
}

pub view TeammateOptions(teammates: [Teammate]) {
  <option value="">"Choose an owner"</option>
  for teammate in teammates { <option value={teammate.id}>{teammate.name}</option> }
}
