// The words above the hall: the morning's memo, and then whatever the chair is saying.
import ../game
import ../wording

// A ruling stays up for this many beats, and then the chair reads out the next item.
const ruling_beats = 3

pub view Speech() {
  <div class="speech" role="status">
    if game.phase == :briefing {
      <p class="memo"><b>"Memo from the senior clerk: "</b> {game.today.day.briefing}</p>
    } else if game.phase == :paused {
      <p class="bubble">"A short recess. Nobody move."</p>
    } else if game.called.last() is some(vote)
        and game.today.room.beat < vote.item.beat + ruling_beats {
      <p class="bubble ruling" class.carried={vote.is_passed}>{wording.ruling(vote)}</p>
    } else if game.today.day.agenda.get(game.called.size) is some(item) {
      <p class="bubble {wording.tone(item.motion.phrase.worth)}">
        "Item {game.called.size + 1}. {wording.lead_in(item, game.today)}"
        <b>{item.motion.phrase.words}</b>
        ". Those in favor…?"
      </p>
    } else {
      <p class="bubble">"A most lively debate. We are adjourned."</p>
    }
  </div>
}
