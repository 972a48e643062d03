// What can be voted on, and the treaty that the passed motions add up to.

// Words that are useful have a worth above zero, and ridiculous ones have a worth below it.
pub data Phrase { words: Text, worth: Int }

// There are two kinds of amendment. A rewording replaces all that follows a clause's subject, and a
// rider adds to the end of it.
pub type Kind = clause | rewording | rider

// The subject is a clause's opening words, such as "Ships in distress shall be". An amendment
// names its clause by having the same subject.
pub data Motion { kind: Kind, subject: Text, phrase: Phrase }

pub fn clause(subject: Str, words: Str, worth: Int) -> Motion {
  Motion { kind: :clause, subject, phrase: Phrase { words, worth } }
}

pub fn Motion.rewording(self, words: Str, worth: Int) -> Motion {
  Motion { kind: :rewording, subject: @subject, phrase: Phrase { words, worth } }
}

pub fn Motion.rider(self, words: Str, worth: Int) -> Motion {
  Motion { kind: :rider, subject: @subject, phrase: Phrase { words, worth } }
}

// A clause as it stands in the treaty. `original` is what it said before any amendment.
pub data Article { subject: Text, original: Phrase, terms: List<Phrase> }

pub fn Article.worth(self) -> Int { @terms.sum(phrase => phrase.worth) }

pub fn Article.words(self) -> Text { "{@subject} {@terms.map(it => it.words).join(", ")}" }

pub fn Article.text(self) -> Text { "{@words()}." }

pub fn Article.original_text(self) -> Text { "{@subject} {@original.words}." }

// What a clause says once the motions in `later` have passed, worked out from the last one back.
spec fn terms_after(first: Motion, later: [Motion]) -> [Phrase] {
  last = later.last() else return [first.phrase]
  before = terms_after(first, later[..later.size - 1])
  if last.subject != first.subject { return before }
  match last.kind {
    :clause => before
    :rewording => [last.phrase]
    :rider => before + [last.phrase]
  }
}

fn amend(first: Motion, later: [Motion]) -> Article {
  claim result.subject == first.subject and result.original == first.phrase
  claim result.terms == terms_after(first, later)

  // An article is never left blank, and never has words that nobody voted to put in it.
  claim result.terms.size > 0
  claim every phrase in result.terms {
    phrase == first.phrase or later.any(it => it.subject == first.subject and it.phrase == phrase)
  }

  // Nothing but a later rewording can take away the words of an amendment that passed.
  claim every at in 0..later.size {
    if later[at].kind != :clause and later[at].subject == first.subject {
      result.terms.has(later[at].phrase)
        or later[at + 1..].any(it => it.kind == :rewording and it.subject == first.subject)
    }
  }

  var terms: List<Phrase> = [first.phrase]
  for motion in later {
    if motion.kind == :clause or motion.subject != first.subject { continue }
    if motion.kind == :rewording { terms.clear() }
    terms.push(motion.phrase)
  }

  Article { subject: first.subject, original: first.phrase, terms }
}

spec fn count_clauses(motions: [Motion]) -> Int { motions.count(it => it.kind == :clause) }

// The treaty has an article for each passed clause, in order, with the amendments that passed after
// it. An amendment to a clause that didn't pass has no effect.
pub spec fn is_treaty_of(articles: [Article], passed: [Motion]) -> Bool {
  articles.size == count_clauses(passed) and every at in 0..passed.size {
    if passed[at].kind == :clause {
      articles.get(count_clauses(passed[..at])) is some(article)
        and article.subject == passed[at].subject
        and article.original == passed[at].phrase
        and article.terms == terms_after(passed[at], passed[at + 1..])
    }
  }
}

pub fn draft(passed: [Motion]) -> List<Article> {
  claim is_treaty_of(result, passed)
  claim every article in result {
    every phrase in article.terms {
      passed.any(it => it.subject == article.subject and it.phrase == phrase)
    }
  }

  var articles = List<Article>()
  for at, motion in passed {
    if motion.kind == :clause { articles.push(amend(motion, passed[at + 1..])) }
  }

  articles
}

pub fn worth(articles: [Article]) -> Int { articles.sum(article => article.worth()) }
