// How to play.
import widgets/shortcuts
import ../desk/controls
import ../hall/people { Diplomat }
import ../rules/room { Mood }

table caption(mood: Mood) -> Str {
  :alert      => "Alert. Will catch a yawn from anyone in view."
  :drowsy     => "Caught it, and is fighting it for a few beats."
  :stretching => "Stretching. Each arm counts as a vote."
  :immune     => "Immune until the tea is finished."
}

pub view Handbook() {
  <div class="handbook">
    <p>
      "You're the junior clerk, and all you can do is yawn. A yawn travels along the dotted lines "
      "of sight, and each delegate takes it at their own speed."
    </p>
    <div class="moods">
      for mood in Mood.all {
        <figure>
          <svg viewBox="-60 -125 120 135" aria-hidden="true">
            <Diplomat nation={:san_siesta} mood={mood} gaze={1.0} is_reading={false}/>
          </svg>
          <figcaption>{caption(mood)}</figcaption>
        </figure>
      }
    </div>
    <p>
      "Your notes show the whole day, with a column for each vote. The purple sketch is what would "
      "happen if you yawned now. A count lights up if its motion would pass: you want the green "
      "ones lit, and the red ones dark. While the clock is stopped, point at the notes or use the "
      "arrow keys to try a later beat."
    </p>
    <p>
      <b>"Pencil in a plan. "</b>
      "In the briefing or a recess, click the chart, press Y or use “Pencil in” to mark the sketch's "
      "beat, and do it again to rub the mark out. A click rubs out a faded mark too. A tap only moves "
      "the sketch, and the arrows under the notes move it a beat at a time. Each day keeps its marks "
      "until you rub them out."
    </p>
    <p>
      "Your plan is the yawns you've released, and then the marks to come. The notes draw it in gray "
      "and count it under “As planned”, and the sketch adds one more yawn if there's room. A mark "
      "never yawns for you. It fades once it's used or missed, and is crossed out if it directly "
      "follows a yawn, or you'd have none left for it."
    </p>
    <p>
      <b>"Wind the clock. "</b>
      "Back returns to two beats before a yawn or a mark, gives back your yawns from then on, and "
      "undoes the later votes. Skip goes on to two beats before the plan's next mark, or to the "
      "adjournment if there's none. Neither costs stars, and going back never takes a finished "
      "attempt out of your treaty."
    </p>
    <p>
      "A treaty is worth what its final words are. An amendment that says “instead” replaces its "
      "clause's words and worth, and any other adds to them. If you're stuck, Hint marks when the "
      "senior clerk would yawn."
    </p>
    <p>
      "An amendment belongs to the item on its own day's agenda. If that item failed, it changes "
      "nothing, even if the treaty has the same clause from an earlier day."
    </p>
    <p>
      "If a day passes an article that the treaty already has, word for word, it earns its points "
      "again, but the earlier article just gets a note such as “(Reaffirmed on day 12.)”"
    </p>
    <shortcuts.Sheet commands={controls.commands}/>
  </div>
}
