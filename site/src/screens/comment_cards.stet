import icons { Icon }
import ../art/patchwork { Patchwork }
import ../art/rosette { Rosette }
import ../desk
import ../frame { Frame }
import ../parts/critique_dialog { CritiqueDialog }
import ../rules/cards { Card, cards_for }
import ../rules/critiques { Aspect, Critique, Mark }
import ../rules/entries { Entry }

view CommentCards() at "/cards" in Frame {
  var editing: Entry? = none
  live all_cards = cards_for(desk.show)

  <title>"Cards · {desk.show.name()}"</title>
  <main class="flow">
    <header class="screen-only">
      <hgroup><h1>"Comment cards"</h1><p>{summary(@all_cards)}</p></hgroup>
      <button class="primary" disabled={@all_cards.is_empty()} on.click={Window.print()}>
        <Icon name={icons.printer}/>"Print the cards"
      </button>
    </header>
    if not desk.is_finished {
      <p class="alert warning screen-only">
        "Judging isn't finished, so the ribbons on these cards may still change."
      </p>
    }
    if @all_cards.is_empty() {
      <p class="empty">"Each quilt gets its card as soon as it's entered."</p>
    }
    <div class="cards">
      for card in @all_cards key card.entry.number {
        <CommentCard card={card} on.edit={@editing = card.entry}/>
      }
    </div>
    if @editing is some(opened_on) and desk.show.latest(opened_on) is some(entry) {
      <CritiqueDialog entry={entry} on.close={@editing = none}/>
    }
  </main>
}

fn summary(all_cards: [Card]) -> Text {
  makers = Set.of(all_cards.map(card => card.entry.maker.identity)).size
  blank = all_cards.count(card => card.entry.critique.comment.is_blank())
  total = "{all_cards.size.with_noun("card", "cards")} for {makers.with_noun("maker", "makers")}"
  if blank == 0 { total } else { "{total} · {blank} without a comment" }
}

view CommentCard(card: Card, on.edit) {
  entry = card.entry

  <div class="panel comment-card" data-number={entry.number}>
    <div class="top">
      <Patchwork look={entry.look} across={2}/>
      <div class="names">
        <p class="eyebrow">"No. {entry.number} · {desk.schedule.class_name(entry.class)}"</p>
        <h2>{entry.title}</h2>
        <p class="maker">{entry.maker.name}</p>
      </div>
      <button
        class="ghost icon screen-only"
        aria-label="Edit card {entry.number}"
        on.click={on.edit()}
      >
        <Icon name={icons.pencil}/>
      </button>
    </div>
    if entry.disqualification is some(reason) {
      <p class="disqualified"><b>"Disqualified. "</b>{reason}</p>
    }
    if not card.ribbons.is_empty() {
      <ul class="bare won">
        for ribbon in card.ribbons key ribbon {
          <li><Rosette ribbon={ribbon}/><b>{desk.schedule.short_name(ribbon)}</b></li>
        }
      </ul>
    }
    <Marks critique={entry.critique}/>
    <p class="comment">{entry.critique.comment}</p>
    <div class="signature">
      <span>{desk.show.name()}</span>
      if not desk.show.judge.is_blank() { <span>"{desk.show.judge}, judge"</span> }
    </div>
  </div>
}

// Every choice is printed, so that a card left blank can be filled in by hand.
view Marks(critique: Critique) {
  <dl class="marks">
    for aspect in Aspect.all {
      <dt>{aspect.label}</dt>
      for mark in Mark.all {
        is_given = critique.marks.get(aspect) == mark
        <dd class={aspect.name} class.given={is_given} aria-hidden={not is_given}>{mark.label}</dd>
      }
    }
  </dl>
}
