// Draws each system's span on one axis, with the stretch that they share or the gap between them.
import icons { Icon }
import ../../share/direction { isolated }
import ../../share/go_ends { GoEnd }
import ../../share/readiness { Standing }
import ../../share/spans { Span }
import ../../share/wording
import ../../src/polls { Board, RecordedGo, Station }
import ./axis { Axis, Zoom, tick_label }
import ./board_answers { answers_of }
import ./go_state
import ./tones { Tone }
import ./verdict

pub table look_of(standing: Standing, is_struck: Bool) -> (Str, Tone) {
  :unanswered | true  => ("Yes ended", :warning)
  :unanswered | false => ("No answer", :neutral)
  :no         | _     => ("No", :danger)
  :not_yet    | _     => ("Not yet", :primary)
  :ready      | _     => ("Ready", :success)
  :ran_out    | _     => ("Ran out", :warning)
}

// What's drawn down through all of the rows.
type Band = window(Span) | so_far(Span) | gap(from: Moment, until: Moment) | nothing

fn band_of(stations: [Station]) -> Band {
  answers = answers_of(stations)
  if readiness.window(answers) is some(window) { return :window(window) }
  if readiness.overlap_so_far(answers) is some(overlap) { return :so_far(overlap) }
  given = answers.filter_map(answer => answer.span())
  first_end = given.map(span => span.until).min() else return :nothing
  last_start = given.map(span => span.from).max() else return :nothing
  :gap(first_end, last_start)
}

// A closed poll is a record of its launch. An open one has to leave room for what's to come.
fn marks_to_fit(board: Board) -> List<Moment> {
  if board.closing is not none and board.go is some(go) { [go.at, go.due_end] } else { [] }
}

pub view Timeline(board: Board, now: Moment, now_label: Str = "Now", on.hand_over: Text) {
  var zoom = Zoom.fit
  live axis = Axis(
    board.stations.filter_map(station => station.answer.span()),
    now,
    @zoom,
    marks: marks_to_fit(board),
  )
  live band = band_of(board.stations)
  live deadline = go_state.deadline(board, now)
  live go_tone: Tone = if go_state.stands(board, now) { :primary } else { :neutral }

  <section class="card timeline" aria-label="Timeline">
    <div class="line ruler">
      <div class="segmented" role="group" aria-label="Zoom">
        for choice in Zoom.all {
          <button class="small" aria-pressed={choice == @zoom} on.click={@zoom = choice}>
            {choice.label}
          </button>
        }
      </div>
      <Ruler axis={@axis} now={now} now_label={now_label}/>
    </div>
    <div class="lines">
      <Backdrop axis={@axis} band={@band} now={now}>
        if @deadline is some(deadline) {
          <Mark class="mark deadline-mark tone-warning" axis={@axis} at={deadline}/>
        }
        if board.go is some(go) {
          <Mark class="mark go-mark tone-{@go_tone.name}" axis={@axis} at={go.at}/>
        }
      </Backdrop>
      <ul>
        for station in board.stations {
          <StationLine
            station={station}
            axis={@axis}
            band={@band}
            now={now}
            on.hand_over={on.hand_over(station.name)}
          />
        }
      </ul>
      <SharedLine axis={@axis} band={@band} now={now}/>
      if @deadline is some(deadline) {
        <DeadlineLine deadline={deadline} axis={@axis} now={now}/>
      }
      if board.go is some(go) {
        <LaunchLine
          go={go}
          end={go_state.how_it_ended(board, now)}
          tone={@go_tone}
          axis={@axis}
          now={now}
        />
      }
    </div>
  </section>
}

view Ruler(axis: Axis, now: Moment, now_label: Str) {
  <div class="track" aria-hidden="true">
    for tick in axis.ticks() key tick {
      <span class="tick number" style.left="{axis.percent(tick)}%">{tick_label(tick)}</span>
    }
    <span class="now-label" style.left="{axis.percent(now)}%">{now_label}</span>
  </div>
}

// `children` are the marks.
view Backdrop(axis: Axis, band: Band, now: Moment, children: view()) {
  <div class="backdrop" aria-hidden="true">
    for tick in axis.ticks() key tick {
      <div class="rule" style.left="{axis.percent(tick)}%"></div>
    }
    match band {
      :window(span) => <Stretch
        class="band tone-success"
        axis={axis}
        from={span.from}
        until={span.until}
      />
      :gap(from, until) => <Stretch
        class="band gap tone-warning"
        axis={axis}
        from={from}
        until={until}
      />
      else => {}
    }
    children()
    <div class="past" style.width="{axis.percent(now)}%"></div>
  </div>
}

view StationLine(station: Station, axis: Axis, band: Band, now: Moment, on.hand_over) {
  live look = look_of(station.answer.standing_at(now), station.is_struck)

  <li class="line station tone-{@look.1.name}">
    <div class="who">
      <h3>{station.name}</h3>
      <span class="pill standing">{@look.0}</span>
      if station.may_hand_over {
        <button
          class="ghost small hand-over"
          aria-label="Hand over {station.name}"
          on.click={on.hand_over()}
        >
          "Hand over"
        </button>
      }
      <p>
        <span class="owner">{isolated(station.owner)}</span>
        if station.answer is :yes(span) {
          " · " <span class="times">{wording.from_to(span, now)}</span>
        }
      </p>
      if not station.note.is_blank() { <q>{station.note}</q> }
    </div>
    <div class="track">
      match station.answer {
        :yes(span) => <Bar span={span} axis={axis} band={band}/>
        :no => <div class="bar refusal"><Icon name={icons.octagon_x}/>"Not ready"</div>
        :unanswered if station.is_struck => <div class="bar blank">
          "Yes ended when its owner was disabled"
        </div>
        :unanswered => <div class="bar blank">"Waiting for {isolated(station.owner)}"</div>
      }
    </div>
  </li>
}

view Bar(span: Span, axis: Axis, band: Band) {
  if axis.shows(span) {
    <Stretch
      class="bar span"
      class.cut-start={span.from < axis.span.from}
      class.cut-end={span.until > axis.span.until}
      class.ends-early={band is :gap(_, last_start) and span.until <= last_start}
      class.starts-late={band is :gap(first_end, _) and first_end <= span.from}
      axis={axis}
      from={span.from}
      until={span.until}
    />
  } else {
    <OffAxis is_earlier={span.until <= axis.span.from}/>
  }
}

view OffAxis(is_earlier: Bool) {
  if is_earlier {
    <div class="bar off-axis"><Icon name={icons.arrow_left}/>"Earlier"</div>
  } else {
    <div class="bar off-axis later">"Later" <Icon name={icons.arrow_right}/></div>
  }
}

view SharedLine(axis: Axis, band: Band, now: Moment) {
  <div class="line shared">
    <div class="who">
      <h3>"All at once"</h3>
      <p>
        match band {
          :window(span) => "{wording.from_to(span, now)} · {wording.length(span.length())}"
          :so_far(span) => "No window. Yeses share {wording.from_to(span, now)}"
          :gap(from, until) if from == until => "The spans only touch"
          :gap(from, until) => "A gap of {wording.length(until - from)}"
          :nothing => "No yeses yet"
        }
      </p>
    </div>
    <div class="track">
      match band {
        :window(span) => <Stretch
          class="bar span tone-success"
          axis={axis}
          from={span.from}
          until={span.until}
        />
        :so_far(span) => <Stretch
          class="bar blank"
          axis={axis}
          from={span.from}
          until={span.until}
        />
        :gap(from, until) => <Stretch
          class="bar missing tone-warning"
          axis={axis}
          from={from}
          until={until}
        />
        :nothing => {}
      }
    </div>
  </div>
}

view DeadlineLine(deadline: Moment, axis: Axis, now: Moment) {
  <div class="line timing deadline">
    <div class="who">
      <h3>"Deadline"</h3>
      <p>"Record a go before {wording.clock(deadline, now)}"</p>
    </div>
    <div class="track">
      if deadline <= axis.span.until {
        <Mark class="pin tone-warning" axis={axis} at={deadline}/>
      } else {
        <OffAxis is_earlier={false}/>
      }
    </div>
  </div>
}

view LaunchLine(go: RecordedGo, end: GoEnd?, tone: Tone, axis: Axis, now: Moment) {
  <div class="line timing launch tone-{tone.name}">
    <div class="who">
      <h3>"Last go"</h3>
      <p>
        "At {wording.clock_to_the_second(go.at, now)}"
        if go.due_end > go.at {
          " · launch up to {wording.clock_to_the_second(go.due_end, now)}"
        }
      </p>
      if end is some(known) { <p>"It {verdict.describe_end(go, known)}"</p> }
    </div>
    <div class="track">
      if go.due_end <= axis.span.from {
        <OffAxis is_earlier={true}/>
      } else {
        if go.due_end > go.at {
          <Stretch
            class="bar span"
            class.cut-start={go.at < axis.span.from}
            class.cut-end={go.due_end > axis.span.until}
            axis={axis}
            from={go.at}
            until={go.due_end}
          />
        }
        <Mark class="pin" axis={axis} at={go.at}/>
      }
    </div>
  </div>
}

view Mark(axis: Axis, at: Moment, ...div) {
  if axis.span.from <= at <= axis.span.until { <div style.left="{axis.percent(at)}%" ...></div> }
}

view Stretch(axis: Axis, from: Moment, until: Moment, ...div) {
  if from < axis.span.until and axis.span.from < until {
    <div
      style.left="{axis.percent(from)}%"
      style.width="{axis.percent(until) - axis.percent(from)}%"
      ...
    ></div>
  }
}
