// The day's agenda, on which each vote's result is written as it's called.
import ../game
import ../rules/votes { Item, Vote }
import ../wording

pub view Agenda() {
  live day = game.today.day
  live best = @day.best_worth()

  <section class="agenda sheet-of-paper" aria-label="Agenda">
    <header>
      <hgroup>
        <p class="eyebrow">"Agenda for day {game.number}"</p>
        <h2>{@day.title}</h2>
      </hgroup>
      <p class="score"><strong>{wording.signed(game.today.worth())}</strong> " of {@best}"</p>
    </header>
    <ol>
      for index, item in @day.agenda {
        <AgendaItem index={index} item={item} vote={game.called.get(index)}/>
      }
    </ol>
    if game.number == 1 { <FirstDayAdvice/> }
  </section>
}

view FirstDayAdvice() {
  <aside>
    <h3>"Your first day?"</h3>
    <p>
      "The "
      <b class="sketch">"purple bars"</b>
      " in your notes show whose arms would go up if you yawned now."
    </p>
    <p>
      "Wait until enough of them cross a " <b class="useful">"green column"</b> ", and then yawn."
    </p>
    <p>
      "Keep them off the " <b class="ridiculous">"red one"</b> ". The geese must not get a navy."
    </p>
  </aside>
}

view AgendaItem(index: Int, item: Item, vote: Vote?) {
  motion = item.motion

  <li
    class={wording.tone(motion.phrase.worth)}
    class.passed={vote?.is_passed == true}
    class.failed={vote?.is_passed == false}
    class.next={index == game.called.size}
  >
    <span class="item-number">"{index + 1}"</span>
    <div>
      <p class="motion">{wording.lead_in(item, game.today)} <b>{motion.phrase.words}</b></p>
      <p class="terms">
        if motion.kind != :clause {
          <em>"Amends {wording.clause_number(item, game.today)} · "</em>
        }
        if vote is some(result) {
          <span class="outcome">{wording.outcome(result, game.today)}</span>
        } else {
          {wording.requirement(item)}
        }
      </p>
    </div>
    <span class="worth">{wording.signed(motion.phrase.worth)}</span>
  </li>
}
