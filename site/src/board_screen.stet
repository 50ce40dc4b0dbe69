// The first screen: what's asked of this person, and what else their teams have been told.
import icons { Icon }
import locale
import ../../share/limit { weekly_limit }
import ../../share/weeks
import ../../share/weeks { Week }
import ../../src/board { Board, Card }
import ./lamps { Lamps }
import ./layout { Shell }

view BoardScreen(week: Week? = none) at "/" in Shell {
  live board = await Server.board.mine(week)

  <title>"Your board"</title>
  <header>
    <hgroup>
      <h1>"Namaste, {@board.my_name}"</h1>
      <p>
        match @board.waiting.size {
          0 => "You have nothing to acknowledge."
          1 => "One notice is waiting for you to acknowledge it."
          else => "{@board.waiting.size} notices are waiting for you to acknowledge them."
        }
      </p>
    </hgroup>
  </header>
  <div class="board">
    <WeekPanel board={@board}/>
    <div class="notices">
      <Pile name="waiting" heading="To acknowledge" cards={@board.waiting} board={@board}/>
      <Pile name="later" heading="To acknowledge later" cards={@board.later} board={@board}/>
      <Pile name="settled" heading="Nothing more to do" cards={@board.settled} board={@board}/>
      <Pile name="optional" heading="Optional reading" cards={@board.optional} board={@board}/>
      if @board.waiting.is_empty()
          and @board.later.is_empty()
          and @board.settled.is_empty()
          and @board.optional.is_empty() {
        <QuietWeek board={@board}/>
      }
    </div>
  </div>
}

view WeekPanel(board: Board) {
  live when = weeks.phrase(board.week, board.this_week)

  <aside class="card">
    <div class="turner">
      <a class="button ghost icon" href="/?week={max(board.week - 1, 0)}" aria-label="Earlier week">
        <Icon name={icons.chevron_left}/>
      </a>
      <h2>{weeks.dates(board.week)}</h2>
      if board.week < board.this_week {
        <a class="button ghost icon" href="/?week={board.week + 1}" aria-label="Later week">
          <Icon name={icons.chevron_right}/>
        </a>
      }
    </div>
    <Lamps count={board.load} class="large"/>
    <p class="tally">
      if board.load > weekly_limit {
        "{board.load} required notices {@when}, by the coordinator's exception"
      } else {
        "{board.load} of {weekly_limit} required notices {@when}"
      }
    </p>
    if not board.my_teams.is_empty() {
      <p class="my-teams wide-only">
        for team in board.my_teams { <a class="badge" href="/teams/{team.id}">{team.name}</a> }
      </p>
    }
  </aside>
}

view QuietWeek(board: Board) {
  <div class="empty card">
    <Icon name={icons.flower}/>
    if board.my_teams.is_empty() {
      <p>"You aren't on a team yet, so there's nothing on your board."</p>
      <a class="button primary" href="/teams">"See the teams"</a>
    } else {
      <p>"There are no notices for you {weeks.phrase(board.week, board.this_week)}."</p>
    }
  </div>
}

view Pile(name: Literal, heading: Str, cards: [Card], board: Board) {
  if cards.is_empty() { return }

  <div class="pile {name}">
    <h2>{heading}</h2>
    for card in cards { <NoticeCard card={card} board={board}/> }
  </div>
}

view NoticeCard(card: Card, board: Board) {
  <article class="card" class.urgent={card.is_urgent} class.withdrawn={card.asked is :withdrawn}>
    <div class="row">
      <h3>{card.title}</h3>
      if card.is_urgent { <span class="badge danger">"Urgent"</span> }
      if card.week != board.week and card.asked is not :later {
        <span class="badge warning">"From {weeks.dates(card.week)}"</span>
      }
    </div>
    <p class="byline muted">"{card.author}, to {locale.list(card.teams)}"</p>
    if not card.body.is_blank() { <p class="message">{card.body}</p> }
    match card.asked {
      :waiting => {
        <button
          class="primary"
          aria-label="Acknowledge {card.title}"
          on.click={await Server.board.acknowledge(card.id)}
        >
          <Icon name={icons.check}/>"Acknowledge"
        </button>
      }
      :later => <p class="status">
        "You'll be asked to acknowledge this in the week of {weeks.day_label(weeks.monday(card.week))}."
      </p>
      :acknowledged(at) => <p class="status success">
        "You acknowledged this on {locale.date_time(at)}"
      </p>
      :withdrawn => <p class="status">"This notice has been withdrawn."</p>
      :own => <p class="status">"You posted this."</p>
      :nothing => {}
    }
  </article>
}
