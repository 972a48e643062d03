// The treaty, as the clerk takes it home.
import browser
import icons { Icon }
import extra/diff_view
import extra/prose_diff { Paragraph }
import widgets/tabs
import ../hall/costumes { Flag }
import ../progress
import ../rules/treaty { Article }
import ../wording
import ./chapters

table Edition | label: Str {
  fair_copy   | "Fair copy"
  amendments  | "Amendments"
}

live contents = chapters.gather(progress.best_sittings)
live article_count = @contents.sum(it => it.articles.size)

fn download() {
  Files.download(File([chapters.plain_text(progress.best_sittings)], "treaty.txt"))
}

pub view Treaty() {
  var edition = Edition.fair_copy

  if @contents.is_empty() {
    <p class="blank">"The parchment is still blank. Clauses are added at their day's last vote."</p>
    return
  }
  <div class="toolbar">
    <tabs.Tabs
      id="edition"
      aria-label="Edition"
      items={Edition.all}
      selected={@edition}
      on.select={@edition = value}
    >
      view label(choice) { {choice.label} }
    </tabs.Tabs>
    <button class="primary" on.click={download()}>
      <Icon name={icons.download}/>"Take it home"
    </button>
  </div>
  <tabs.Panel id="edition">
    match @edition {
      :fair_copy => <FairCopy/>
      :amendments => <Amendments/>
    }
  </tabs.Panel>
}

view FairCopy() {
  <article class="parchment">
    <h3>{chapters.title}</h3>
    <p class="preamble">{chapters.preamble}</p>
    for chapter in @contents {
      <h4 class="eyebrow">{chapter.heading()}</h4>
      <ol start={chapter.first_number}>
        for at, article in chapter.articles key at {
          <li>
            {article.text}
            if wording.reaffirmation(article.reaffirmed_on) is some(note) {
              " " <small class="reaffirmed">{note}</small>
            }
          </li>
        }
      </ol>
    }
    <ul class="signatures" aria-label="Signed by">
      for nation in chapters.signatories(progress.best_sittings) {
        <li><Flag nation={nation}/>{nation.title}</li>
      }
    </ul>
    <Seal/>
    <p class="eyebrow summary">
      "{@article_count.with_noun("article", "articles")}, "
      "worth {wording.signed(chapters.worth(progress.best_sittings))} to the world"
    </p>
  </article>
}

view Seal() {
  <svg class="seal" viewBox="-40 -36 80 96" aria-hidden="true">
    <path d="M-18 10-28 56-16 50-8 59 0 14 8 59 16 50 28 56 18 10Z" fill="#35527a"/>
    <circle
      r="30"
      fill="#b8323f"
      stroke="#b8323f"
      stroke-width="10"
      stroke-dasharray="0 11.78"
      stroke-linecap="round"
    />
    <g fill="none" stroke="#7c1c29" stroke-width="2.5" stroke-linecap="round">
      <circle r="24"/>
      <path d="M-14-11-6-8-14-5M14-11 6-8 14-5"/>
      <ellipse cy="8" rx="6" ry="9" fill="#7c1c29"/>
    </g>
  </svg>
}

fn paragraphs(text_of: fn(Article) -> Text) -> List<Paragraph> {
  amended = chapters.amended(progress.best_sittings)
  amended.map(it => Paragraph { spans: [prose_diff.Span { text: text_of(it) }] })
}

view Amendments() {
  live before = paragraphs(it => it.original_text())
  live after = paragraphs(it => it.text())

  if @before.is_empty() {
    <p class="blank">"Every article stands just as it was first passed."</p>
  } else {
    <diff_view.Prose before={@before} after={@after} whole_text={true}/>
  }
}
