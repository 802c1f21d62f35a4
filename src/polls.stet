// What the page is told about the polls.
import server/backend { Now, User }
import ../share/go_ends { GoEnd }
import ../share/launches { LaunchMinutes }
import ../share/readiness { Answer }
import ../share/spans { Span }
import ./access
import ./account
import ./model { Outcome, Poll, System }
import ./state { State }

// The yes that Undo would put back, if it's pressed before `until`.
pub data UndoOffer { yes: Span, until: Moment }

// One system's line on a board.
pub data Station {
  key name: Text,
  owner: Text,
  owner_id: Text,
  is_mine: Bool,
  may_hand_over: Bool,
  answer: Answer,
  is_struck: Bool,  // whether it has none because its owner was disabled, which ended their yes
  my_answer_at: Moment?,  // when that was saved, if the user gave it
  left_by: Text?,  // who gave the answer, if that was an earlier owner
  moved_by: Text?,  // who moved it from the user, while it's someone else's and the poll is open
  undo: UndoOffer?,  // only for its owner, while the poll is open
  note: Text,
  revision: Int,
}

pub data RecordedGo {
  at: Moment,
  due_end: Moment,
  director: Text,
  is_withdrawn: Bool,
  saved_end: GoEnd? = none,
}

pub data Ending { outcome: Outcome, note: Text, at: Moment, go_end: GoEnd? }

// A poll, as one user sees it.
pub data Board {
  key id: Text,
  title: Text,
  briefing: Text,
  director: Text,
  opened_at: Moment,
  as_of: Moment,  // when the server read it, or for a closed poll, when that last changed
  revision: Int,
  launch_minutes: LaunchMinutes,
  stations: List<Station>,
  go: RecordedGo?,
  closing: Ending?,
  is_mine: Bool,
  may_direct: Bool,
}

export query list(user: User, db: State, now: Now) -> List<Board> {
  claim succeeds and every it in result {
    db.polls.row(it.id) is some(poll) and it.is_true_to(poll, user, now)
  }

  // This is how an owner finds a poll, so one that was left out would never hear their no.
  claim succeeds and every id: Text {
    if db.polls.row(id) is some(poll) and poll.closing is none {
      any it in result { it.id == id }
    }
  }

  access.polls_newest_first(db, user).map(((id, poll)) => shown(db, user, id, poll, now))
}

export query board(user: User, db: State, now: Now, id: Text) -> Board {
  claim if db.polls.row(id) is some(poll) {
    succeeds and result.id == id and result.is_true_to(poll, user, now)
  }

  shown(db, user, id, access.poll(db, user, id), now)
}

// Whether a board has, just as it's saved, all that a screen needs to call a go or a hold, and to
// give each owner their buttons.
spec fn Board.is_true_to(self, poll: Poll, user: User, now: Moment) -> Bool {
  @stations.map(it => (it.name, it.answer, it.revision, it.is_mine, it.left_by is not none))
      == poll.systems.map(
        (name, it) => (
          name,
          it.reply?.answer else Answer.unanswered,
          it.revision,
          it.owner_id == user.id,
          it.reply is some(reply) and reply.author_id != it.owner_id,
        )
      )
    and @stations.map(it => it.undo) == poll.systems.map((_, it) => undo_for(user, poll, it))
    and @go?.is_withdrawn == poll.go?.is_withdrawn
    and (if poll.go is some(go) {
      @go?.due_end
        == go.at + 1m * (if go.is_withdrawn { go.launch_minutes } else { poll.launch_minutes })
    })
    and @go?.saved_end
      == if poll.go is some(go) and go.is_withdrawn {
        some(go.end else GoEnd.withdrawn(none))
      } else {
        none
      }
    and @closing?.outcome == poll.closing?.outcome
    and @closing?.go_end == poll.closing?.go_end
    and @revision == poll.revision
    and @launch_minutes == poll.launch_minutes
    and (poll.closing is not none or @as_of == now)
}

spec fn undo_for(user: User, poll: Poll, system: System) -> UndoOffer? {
  if system.owner_id != user.id or poll.closing is not none { return none }
  replaced = try system.replaced
  UndoOffer { yes: replaced.span, until: min(replaced.no_at + 5m, replaced.span.until) }
}

fn shown(db: State, user: User, id: Str, poll: Poll, now: Moment) -> Board {
  claim result.id == id and result.is_true_to(poll, user, now)

  Board {
    id,
    title: poll.title,
    briefing: poll.briefing,
    director: account.name_of(db, poll.director_id),
    opened_at: poll.opened_at,
    as_of: poll.closing?.at else now,
    revision: poll.revision,
    launch_minutes: poll.launch_minutes,
    stations: poll.systems.map((name, system) => station(db, user, id, poll, name, system)),
    go: poll.go.map(go => RecordedGo {
      at: go.at,
      due_end: poll.due_end_of(go),
      director: account.name_of(db, go.director_id),
      is_withdrawn: go.is_withdrawn,
      saved_end: go.saved_end(),
    }),
    closing: poll.closing.map(it => Ending {
      outcome: it.outcome,
      note: it.note,
      at: it.at,
      go_end: it.go_end,
    }),
    is_mine: access.directs(user, poll),
    may_direct: access.may_direct(user),
  }
}

fn station(db: State, user: User, id: Str, poll: Poll, name: Str, system: System) -> Station {
  author_id = system.reply?.author_id else system.owner_id
  is_mine = access.owns(user, system)
  mover_id = if is_mine or poll.closing is not none {
    none
  } else {
    access.replaced_by(db, user, id, name)
  }

  Station {
    name,
    owner: account.name_of(db, system.owner_id),
    owner_id: system.owner_id,
    is_mine,
    may_hand_over: access.may_hand_over(user, poll, system),
    answer: system.answer(),
    is_struck: system.is_struck,
    my_answer_at: if access.is_self(user, author_id) { system.reply?.at } else { none },
    left_by: if author_id != system.owner_id { account.name_of(db, author_id) } else { none },
    moved_by: mover_id.map(it => account.name_of(db, it)),
    undo: if is_mine and poll.closing is none and system.replaced is some(replaced) {
      UndoOffer { yes: replaced.span, until: replaced.undo_ends() }
    } else {
      none
    },
    note: system.reply?.note else "",
    revision: system.revision,
  }
}
