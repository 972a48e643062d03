// The whole treaty, which has a chapter for each day on which anything was agreed.
import ../rules/nations { Nation }
import ../rules/sitting { Sitting }
import ../rules/treaty { Article }

pub const title = "The Treaty of the Long Afternoon"
pub const preamble = "We, the undersigned nations, being wide awake throughout, agree as follows."

// Articles are numbered straight through the treaty, and a chapter's start at `first_number`.
pub data Chapter { key heading: Text, first_number: Int, articles: List<Article> }

pub fn gather(sittings: [Sitting]) -> List<Chapter> {
  claim result.flat_map(it => it.articles) == sittings.flat_map(it => it.articles())
  claim every at in 0..result.size {
    result[at].first_number == 1 + result[..at].sum(it => it.articles.size)
      and not result[at].articles.is_empty()
  }

  var chapters = List<Chapter>(), first_number = 1
  for at, played in sittings {
    invariant first_number == 1 + chapters.sum(it => it.articles.size)

    articles = played.articles()
    if articles.is_empty() { continue }
    chapters.push(Chapter { heading: "Day {at + 1}: {played.day.title}", first_number, articles })
    first_number += articles.size
  }

  chapters
}

// The nations that were at the table when any article was agreed.
pub fn signatories(sittings: [Sitting]) -> List<Nation> {
  fruitful = sittings.filter(it => not it.articles().is_empty())
  Nation.all.filter(
    nation => fruitful.any(it => it.day.delegates.any(seat => seat.nation == nation))
  )
}

pub fn plain_text(sittings: [Sitting]) -> Text {
  var text = "{title}\n\n{preamble}\n"
  for chapter in gather(sittings) {
    text.add("\n{chapter.heading}\n")
    for at, article in chapter.articles {
      text.add("{chapter.first_number + at}. {article.text()}\n")
    }
  }

  text + "\nSigned by {signatories(sittings).map(it => it.title).join(", ")}.\n"
}
