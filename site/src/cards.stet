// The cards that lie beside the pad.
import ./drafting
import ./editor { Editor }
import ./play/clues { Finding }
import ./report { Entry, Word }
import ./rules/desk
import ./rules/press { Flat }
import ./sharing { Sharing }

pub view CaseCard() {
  case = report.findings else return

  <section class="case" aria-label="Recovered notes">
    <h2>{case.title}</h2>
    <p class="setting">{case.setting}</p>
    if drafting.shown is some(writing) { <Editor key={drafting.page_number} writing={writing}/> }
    <ol>
      for k, entry in case.entries key k { <EntryRow entry={entry}/> }
    </ol>
    <p class="verdict" role="status">{case.verdict}</p>
    <Sharing/>
  </section>
}

view EntryRow(entry: Entry) {
  <li class={entry.kind.name}>
    <span class="transcript">
      for k, word in entry.words key k { <Transcribed word={word}/> " " }
    </span>
    <small>"{entry.sheets_above.with_noun("page", "pages")} up"</small>
  </li>
}

// A word that hasn't been read is a blank of about its length.
view Transcribed(word: Word) {
  if blank_label(word.finding) is some(label) {
    <span
      class="blank"
      class.damaged={word.finding is :damaged}
      class.lost={word.finding is :lost}
      role="img"
      aria-label={label}
      style.width="{min(word.text.size, 14)}ch"
    ></span>
  } else {
    <span class="read">{word.text}</span>
  }
}

// What a screen reader hears in place of a word.
table blank_label(finding: Finding) -> Str? {
  :read    => none
  :hidden  => "unread"
  :damaged => "damaged"
  :lost    => "crushed"
}

table bluntness(flat: Flat) -> Str {
  1..=3  => "sharp"
  4..=11 => "wearing down"
  else   => "worn flat"
}

pub view LoupeCard() {
  <section class="loupe">
    <h2>
      "Under the tip"
      if report.pencil_flat is some(flat) { <small>"The pencil is {bluntness(flat)}"</small> }
    </h2>
    <canvas
      id="loupe"
      role="img"
      aria-label="A slice through the paper. The fibers that touch the tool are orange."
    ></canvas>
  </section>
}

pub view Ledger() {
  <section class="ledger" aria-label="Where the graphite is">
    <h2>"Where the graphite is"</h2>
    <div class="shares">
      for holding in report.holdings {
        <span
          class="on-{holding.holder.name}"
          style.width="{F64(holding.units) * 100.0 / F64(desk.supply)}%"
        ></span>
      }
    </div>
    <dl>
      for holding in report.holdings {
        <div>
          <dt><span class="on-{holding.holder.name}"></span>{holding.holder.label}</dt>
          <dd>{holding.units.with_commas()}</dd>
        </div>
      }
    </dl>
  </section>
}
