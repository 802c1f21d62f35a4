// Draws each system's span on one axis, with the stretch that they share or the gap between them.
import icons { Icon }
import ../../share/readiness { Standing }
import ../../share/spans { Span }
import ../../share/wording
import ../../src/polls { Station }
import ./axis { Axis, Zoom, tick_label }
import ./verdict { Tone, answers_of }

pub table look_of(standing: Standing) -> (Str, Tone) {
  :unanswered => ("No answer", :neutral)
  :no         => ("No", :danger)
  :not_yet    => ("Not yet", :primary)
  :ready      => ("Ready", :success)
  :ran_out    => ("Ran out", :warning)
}

// What's drawn down through all of the rows.
type Band = window(Span) | so_far(Span) | gap(from: Moment, until: Moment) | nothing

fn band_of(stations: [Station]) -> Band {
  answers = answers_of(stations)
  if readiness.window(answers) is some(window) { return :window(window) }
  if readiness.overlap_so_far(answers) is some(overlap) { return :so_far(overlap) }
  given = answers.filter_map(answer => answer.span())
  first_end = given.map(span => span.until).min() else return :nothing
  last_start = given.map(span => span.from).max() else return :nothing
  :gap(first_end, last_start)
}

pub view Timeline(
  stations: List<Station>,
  now: Moment,
  now_label: Str = "Now",
  on.hand_over: Text,
) {
  var zoom = Zoom.fit
  live axis = Axis(stations.filter_map(station => station.answer.span()), now, @zoom)
  live band = band_of(stations)

  <section class="card timeline" aria-label="Timeline">
    <div class="line ruler">
      <div class="segmented" role="group" aria-label="Zoom">
        for choice in Zoom.all {
          <button class="small" aria-pressed={choice == @zoom} on.click={@zoom = choice}>
            {choice.label}
          </button>
        }
      </div>
      <Ruler axis={@axis} now={now} now_label={now_label}/>
    </div>
    <div class="lines">
      <Backdrop axis={@axis} band={@band} now={now}/>
      <ul>
        for station in stations {
          <StationLine
            station={station}
            axis={@axis}
            band={@band}
            now={now}
            on.hand_over={on.hand_over(station.name)}
          />
        }
      </ul>
      <SharedLine axis={@axis} band={@band} now={now}/>
    </div>
  </section>
}

view Ruler(axis: Axis, now: Moment, now_label: Str) {
  <div class="track" aria-hidden="true">
    for tick in axis.ticks() key tick {
      <span class="tick number" style.left="{axis.percent(tick)}%">{tick_label(tick)}</span>
    }
    <span class="now-label" style.left="{axis.percent(now)}%">{now_label}</span>
  </div>
}

view Backdrop(axis: Axis, band: Band, now: Moment) {
  <div class="backdrop" aria-hidden="true">
    for tick in axis.ticks() key tick {
      <div class="rule" style.left="{axis.percent(tick)}%"></div>
    }
    match band {
      :window(span) => <Stretch
        class="band tone-success"
        axis={axis}
        from={span.from}
        until={span.until}
      />
      :gap(from, until) => <Stretch
        class="band gap tone-warning"
        axis={axis}
        from={from}
        until={until}
      />
      else => {}
    }
    <div class="past" style.width="{axis.percent(now)}%"></div>
  </div>
}

view StationLine(station: Station, axis: Axis, band: Band, now: Moment, on.hand_over) {
  live look = look_of(station.answer.standing_at(now))

  <li class="line station tone-{@look.1.name}">
    <div class="who">
      <h3>{station.name}</h3>
      <span class="pill standing">{@look.0}</span>
      if station.may_hand_over {
        <button
          class="ghost small hand-over"
          aria-label="Hand over {station.name}"
          on.click={on.hand_over()}
        >
          "Hand over"
        </button>
      }
      <p>
        {station.owner}
        if station.answer is :yes(span) { " · {wording.from_to(span, now)}" }
      </p>
      if not station.note.is_blank() { <q>{station.note}</q> }
    </div>
    <div class="track">
      match station.answer {
        :yes(span) => <Bar span={span} axis={axis} band={band}/>
        :no => <div class="bar refusal"><Icon name={icons.octagon_x}/>"Not ready"</div>
        :unanswered => <div class="bar blank">"Waiting for {station.owner}"</div>
      }
    </div>
  </li>
}

view Bar(span: Span, axis: Axis, band: Band) {
  if axis.shows(span) {
    <Stretch
      class="bar span"
      class.cut-start={span.from < axis.span.from}
      class.cut-end={span.until > axis.span.until}
      class.ends-early={band is :gap(_, last_start) and span.until <= last_start}
      class.starts-late={band is :gap(first_end, _) and first_end <= span.from}
      axis={axis}
      from={span.from}
      until={span.until}
    />
  } else if span.until <= axis.span.from {
    <div class="bar off-axis"><Icon name={icons.arrow_left}/>"Earlier"</div>
  } else {
    <div class="bar off-axis later">"Later" <Icon name={icons.arrow_right}/></div>
  }
}

view SharedLine(axis: Axis, band: Band, now: Moment) {
  <div class="line shared">
    <div class="who">
      <h3>"All at once"</h3>
      <p>
        match band {
          :window(span) => "{wording.from_to(span, now)} · {wording.length(span.length())}"
          :so_far(span) => "No window. Yeses share {wording.from_to(span, now)}"
          :gap(from, until) if from == until => "The spans only touch"
          :gap(from, until) => "A gap of {wording.length(until - from)}"
          :nothing => "No yeses yet"
        }
      </p>
    </div>
    <div class="track">
      match band {
        :window(span) => <Stretch
          class="bar span tone-success"
          axis={axis}
          from={span.from}
          until={span.until}
        />
        :so_far(span) => <Stretch
          class="bar blank"
          axis={axis}
          from={span.from}
          until={span.until}
        />
        :gap(from, until) => <Stretch
          class="bar missing tone-warning"
          axis={axis}
          from={from}
          until={until}
        />
        :nothing => {}
      }
    </div>
  </div>
}

view Stretch(axis: Axis, from: Moment, until: Moment, ...div) {
  if from < axis.span.until and axis.span.from < until {
    <div
      style.left="{axis.percent(from)}%"
      style.width="{axis.percent(until) - axis.percent(from)}%"
      ...
    ></div>
  }
}
