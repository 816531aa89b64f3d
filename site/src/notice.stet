// The paper beside the slot: a notice while the night lasts, and a receipt when it's over.
import icons { Icon }
import widgets/shortcuts { KeyCaps }
import ./bests
import ./chalk
import ./films { film }
import ./game { Game, count_of, tape_count }
import ./night { Night }
import ./recall_view { HeardSoFar }
import ./scores { amount_owed, fee_for_a_coin, fee_for_a_take_back, fee_for_a_tape }
import ./session

pub view Paper() {
  <aside aria-label="Tonight">
    <div class="papers">
      if session.visit.phase != :looking { <HeardSoFar/> }
      <div class="sheet" class.receipt={session.visit.phase == :looking} aria-live="polite">
        if session.visit.phase == :looking {
          <Receipt
            night={session.visit.night}
            game={session.visit.game}
            has_taken_back={session.visit.taken_back is not none}
          />
        } else {
          <Notice night={session.visit.night}/>
        }
      </div>
    </div>
    <NightPicker/>
  </aside>
}

view Notice(night: Night) {
  <h2>"{night.label} night"</h2>
  <p class="rumor">{night.rumor}</p>
  <p><b>"Get all twenty tapes in before the pile blocks the flap."</b></p>
  <ul>
    <li>
      <Icon name={icons.hand_grab}/>
      <span>
        "Drag the tape sideways to tilt it that way, and down to shove it further. Let go to post it."
      </span>
    </li>
    <li>
      <Icon name={icons.headphones}/>
      <span>
        "Listen, on headphones if you can. Steel rings, cases clack, and a longer silence is a deeper hole."
      </span>
    </li>
    <li>
      <Icon name={icons.coins}/>
      <span>
        "Drop a coin to try your aim without changing the pile. It costs ${fee_for_a_coin}."
      </span>
    </li>
    <li>
      <Icon name={icons.repeat}/>
      <span>"Each tape and coin goes on a list. Choose one to hear it again, for free."</span>
    </li>
    <li>
      <Icon name={icons.undo_2}/>
      <span>
        "Once in each try, you can take the latest tape back. It costs ${fee_for_a_take_back}."
      </span>
    </li>
    <li>
      <Icon name={icons.pencil_line}/>
      <span>
        "Chalk on the wall where you think the top of the pile is. "
        if not chalk.drawn.is_empty() {
          <button class="link wipe" on.click={chalk.wipe()}>"Wipe it off"</button>
        }
      </span>
    </li>
  </ul>
  <p class="keys">
    <span><KeyCaps keys="left"/><KeyCaps keys="right"/>"tilt"</span>
    <span><KeyCaps keys="up"/><KeyCaps keys="down"/>"shove"</span>
    <span><KeyCaps keys="space"/>"post"</span>
    <span><KeyCaps keys="d"/>"coin"</span>
    <span><KeyCaps keys="r"/>"hear again"</span>
    <span><KeyCaps keys="u"/>"take back"</span>
    <span><KeyCaps keys="c"/>"chalk"</span>
  </p>
}

fn verdict(game: Game) -> Text {
  number = game.jammed_by() else return "Every tape is back, and the flap swings free."
  title = film(number).title
  if game.in_hand == 0 {
    "Every tape is back. {title} is blocking the flap, but that's the next customer's problem."
  } else {
    "{title} came to rest against the flap."
  }
}

view Receipt(night: Night, game: Game, has_taken_back: Bool) {
  live coins = count_of(:coin, game.drops)

  <h2>
    if game.in_hand == 0 { "All returned" } else { "Slot jammed" }
  </h2>
  <p class="verdict">{verdict(game)}</p>
  <dl>
    <div><dt>"Returned"</dt><dd>"{game.in_bin()} of {tape_count}"</dd></div>
    <div><dt>"Late"</dt><dd>"{game.in_hand} × ${fee_for_a_tape}"</dd></div>
    if @coins > 0 {
      <div><dt>"Coins"</dt><dd>"{@coins} × ${fee_for_a_coin}"</dd></div>
    }
    if has_taken_back {
      <div><dt>"Taken back"</dt><dd>"${fee_for_a_take_back}"</dd></div>
    }
    <div class="total">
      <dt>"You owe"</dt><dd>"${amount_owed(game.in_hand, @coins, has_taken_back)}"</dd>
    </div>
  </dl>
  if not chalk.drawn.is_empty() {
    <p class="chalk-score">
      match chalk.drawn.average_miss(game.pile) {
        some(miss) => "On average, your chalk was {miss.to_fixed(1)} cm out."
        none => "Chalk at least half way across to have your line marked."
      }
    </p>
  }
  <div class="choices">
    <button on.click={session.choose_night(night)}>"Try again"</button>
    if night.next() is some(next) {
      <button on.click={session.choose_night(next)}>"On to {next.label}"</button>
    }
  </div>
}

view NightPicker() {
  <nav aria-label="Nights">
    for night in Night.all {
      best = bests.scores.best_on(night)
      <button
        class="plain night"
        class.cleared={best == tape_count}
        aria-label={
          if best is some(count) { "{night.label}, best {count}" } else { "{night.label}" }
        }
        aria-current={night == session.visit.night}
        on.click={session.choose_night(night)}
      >
        <span>{night.label.first_bytes(3)}</span>
        <b>
          if best is some(count) { "{count}" } else { "–" }
        </b>
      </button>
    }
  </nav>
}
