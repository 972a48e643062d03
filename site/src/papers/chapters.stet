// The whole treaty, which has a chapter for each day on which anything new was agreed.
import ../rules/nations { Nation }
import ../rules/sitting { Sitting }
import ../rules/treaty { Article }
import ../wording

pub const title = "The Treaty of the Long Afternoon"
pub const preamble = "We, the undersigned nations, being wide awake throughout, agree as follows."

// An article as it's written out, with the numbers of the later days that passed it again.
pub data WrittenArticle { text: Text, reaffirmed_on: List<Int> }

// Articles are numbered straight through the treaty, and a chapter's start at `first_number`.
pub data Chapter { key day: Int, title: Text, first_number: Int, articles: List<WrittenArticle> }

pub fn Chapter.heading(self) -> Text { "Day {@day}: {@title}" }

// These texts in their order, without any that has come before.
spec fn once_each(texts: [Text]) -> [Text] {
  claim every text: Text { result.has(text) == texts.has(text) }
  claim every later in 0..result.size {
    every earlier in 0..later { result[earlier] != result[later] }
  }

  last = texts.last() else return []
  before = once_each(texts[..texts.size - 1])
  if before.has(last) { before } else { before + [last] }
}

// The article was first passed on this day, and its note has just the later days that passed it.
// `agreed` has each day's articles.
spec fn belongs_under(article: WrittenArticle, day: Int, agreed: [List<Text>]) -> Bool {
  1 <= day <= agreed.size
    and agreed[day - 1].has(article.text)
    and (every earlier in agreed[..day - 1] { not earlier.has(article.text) })
    and article.reaffirmed_on
      == range_list(day + 1, agreed.size + 1).filter(later => agreed[later - 1].has(article.text))
}

// Articles are compared as they read once they're amended. To go by the bare clause would lose one
// day's amendments, or lend them to a day that didn't pass them.
pub fn gather(sittings: [Sitting]) -> List<Chapter> {
  spec passed = sittings.map(played => played.articles().map(it => it.text()))

  // Nothing is said twice, and the articles are in the order that they were first passed.
  claim result.flat_map(it => it.articles).map(it => it.text)
    == once_each(passed.flat_map(it => it))
  claim every chapter in result {
    every article in chapter.articles { belongs_under(article, chapter.day, passed) }
  }

  claim every at in 1..result.size { result[at - 1].day < result[at].day }
  claim every at in 0..result.size {
    result[at].first_number == 1 + result[..at].sum(it => it.articles.size)
      and not result[at].articles.is_empty()
  }

  // No day loses an article, or any of the words that it was amended to have.
  claim every played in sittings {
    every article in played.articles() {
      result.flat_map(it => it.articles).any(it => it.text == article.text())
    }
  }

  agreed = sittings.map(played => played.articles().map(it => it.text()))
  var chapters = List<Chapter>(), written = List<Text>()
  for at, played in sittings {
    invariant written == once_each(agreed[..at].flat_map(it => it))
    invariant written == chapters.flat_map(it => it.articles).map(it => it.text)
    invariant written.size == chapters.sum(it => it.articles.size)
    invariant every chapter in chapters { chapter.day <= at }

    (day, first_number) = (at + 1, written.size + 1)
    articles = write_new_articles(day, agreed, edit written)
    if articles.is_empty() { continue }
    chapters.push(Chapter { day, title: played.day.title, first_number, articles })
  }

  prove every texts in agreed {
    every text in texts { written.has(text) }
  }

  prove every at in 0..sittings.size {
    every article in sittings[at].articles() { agreed[at].has(article.text()) }
  }

  chapters
}

// Returns the day's articles that haven't been written yet, and adds them to `written`.
fn write_new_articles(
  day: Int,
  agreed: [List<Text>],
  edit written: List<Text>,
) -> List<WrittenArticle> {
  proved require 1 <= day <= agreed.size
    and written == once_each(agreed[..day - 1].flat_map(it => it))
  claim written == once_each(agreed[..day].flat_map(it => it))
  claim written == old written + result.map(it => it.text)
  claim every article in result { belongs_under(article, day, agreed) }

  var articles = List<WrittenArticle>()
  for at, text in agreed[day - 1] {
    invariant written == once_each(agreed[..day - 1].flat_map(it => it) + agreed[day - 1][..at])

    if written.has(text) { continue }
    written.push(text)
    articles.push(WrittenArticle { text, reaffirmed_on: later_days_with(text, day, agreed) })
  }

  articles
}

fn later_days_with(text: Text, day: Int, agreed: [List<Text>]) -> List<Int> {
  proved require 1 <= day <= agreed.size
  claim result == range_list(day + 1, agreed.size + 1).filter(later => agreed[later - 1].has(text))

  var days = List<Int>()
  for later in day + 1..=agreed.size {
    if agreed[later - 1].has(text) { days.push(later) }
  }

  days
}

// A clause earns its points on each day that it passes, though it's written out only once.
pub fn worth(sittings: [Sitting]) -> Int {
  claim result == sittings.flat_map(it => it.articles()).sum(it => it.worth())

  sittings.sum(it => it.worth())
}

// Each change that was made to a clause's words, once, however many days made it.
pub fn amended(sittings: [Sitting]) -> List<Article> {
  var changed = List<Article>()
  for article in sittings.flat_map(it => it.articles()) {
    if article.text() != article.original_text() { changed.push_unique(article) }
  }

  changed
}

// The nations that were at the table when any article was agreed or reaffirmed.
pub fn signatories(sittings: [Sitting]) -> List<Nation> {
  fruitful = sittings.filter(it => not it.articles().is_empty())
  Nation.all.filter(
    nation => fruitful.any(it => it.day.delegates.any(seat => seat.nation == nation))
  )
}

pub fn plain_text(sittings: [Sitting]) -> Text {
  var text = "{title}\n\n{preamble}\n"
  for chapter in gather(sittings) {
    text.add("\n{chapter.heading()}\n")
    for at, article in chapter.articles {
      text.add("{chapter.first_number + at}. {article.text}")
      if wording.reaffirmation(article.reaffirmed_on) is some(note) { text.add(" {note}") }
      text.add("\n")
    }
  }

  text + "\nSigned by {signatories(sittings).map(it => it.title).join(", ")}.\n"
}
