// The whole treaty, which has a chapter for each day on which anything new was agreed.
import ../rules/nations { Nation }
import ../rules/sitting { Sitting }
import ../rules/treaty { Article }
import ../wording

pub const title = "The Treaty of the Long Afternoon"
pub const preamble = "We, the undersigned nations, being wide awake throughout, agree as follows."

// An article as it's written out, with the numbers of the later days that passed it again.
pub data Entry { text: Text, reaffirmed_on: List<Int> }

// Articles are numbered straight through the treaty, and a chapter's start at `first_number`.
pub data Chapter { key day: Int, title: Text, first_number: Int, entries: List<Entry> }

pub fn Chapter.heading(self) -> Text { "Day {@day}: {@title}" }

// Articles are compared as they read once they're amended. To go by the bare clause would lose one
// day's amendments, or lend them to a day that didn't pass them.
pub fn gather(sittings: [Sitting]) -> List<Chapter> {
  claim every at in 0..result.size {
    result[at].first_number == 1 + result[..at].sum(it => it.entries.size)
      and not result[at].entries.is_empty()
  }

  agreed = sittings.map(played => played.articles().map(it => it.text()))
  var chapters = List<Chapter>(), written = Set<Text>(), first_number = 1
  for at, texts in agreed {
    invariant first_number == 1 + chapters.sum(it => it.entries.size)

    day = at + 1
    var entries = List<Entry>()
    for text in texts {
      if written.has(text) { continue }
      written.add(text)
      entries.push(Entry { text, reaffirmed_on: later_days_with(text, day, agreed) })
    }

    if entries.is_empty() { continue }
    chapters.push(Chapter { day, title: sittings[at].day.title, first_number, entries })
    first_number += entries.size
  }

  chapters
}

fn later_days_with(text: Text, day: Int, agreed: [List<Text>]) -> List<Int> {
  var days = List<Int>()
  for later in day + 1..=agreed.size {
    if agreed[later - 1].has(text) { days.push(later) }
  }

  days
}

// A clause earns its points on each day that it passes, though it's written out only once.
pub fn worth(sittings: [Sitting]) -> Int { sittings.sum(it => it.worth()) }

// Each change that was made to a clause's words, once, however many days made it.
pub fn amended(sittings: [Sitting]) -> List<Article> {
  var changed = List<Article>()
  for article in sittings.flat_map(it => it.articles()) {
    if article.text() != article.original_text() { changed.push_unique(article) }
  }

  changed
}

// The nations that were at the table when any article was agreed or reaffirmed.
pub fn signatories(sittings: [Sitting]) -> List<Nation> {
  fruitful = sittings.filter(it => not it.articles().is_empty())
  Nation.all.filter(
    nation => fruitful.any(it => it.day.delegates.any(seat => seat.nation == nation))
  )
}

pub fn plain_text(sittings: [Sitting]) -> Text {
  var text = "{title}\n\n{preamble}\n"
  for chapter in gather(sittings) {
    text.add("\n{chapter.heading()}\n")
    for at, entry in chapter.entries {
      text.add("{chapter.first_number + at}. {entry.text}")
      if wording.reaffirmation(entry.reaffirmed_on) is some(note) { text.add(" {note}") }
      text.add("\n")
    }
  }

  text + "\nSigned by {signatories(sittings).map(it => it.title).join(", ")}.\n"
}
