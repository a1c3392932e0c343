// A card for each generation of the followed line. The traits that are forming make a staircase.
import icons { Icon }
import widgets/floating
import widgets/menus
import ../keeper/marking
import ../keeper/tending
import ../life/mark { Mark }
import ../words/readings { Reading, TraitReading, reading_of, role_of, trait_name }
import ./jars { KeepButton }

pub view Generations() {
  live light = tending.pond.followed_care().light
  live cards = tending.pond.line().map(globe => reading_of(globe, @light))

  for card in @cards { <Card card={card}/> }
}

view Card(card: Reading) {
  <article class="generation {card.stage.name}">
    <header>
      <h2><span class="role">{role_of(card.stage)}</span>" "{card.name}</h2>
      if card.stage == :swimmer { <KeepButton/> }
    </header>
    <dl>
      for shown in card.traits { <TraitCell shown={shown}/> }
    </dl>
    if card.stage == :swimmer {
      <Room/>
      <MarkChoice/>
    }
  </article>
}

view TraitCell(shown: TraitReading) {
  <div class="trait {shown.progress.name} of-{shown.stage.name}">
    <dt>
      {trait_name(shown.stage)}
      if shown.progress == :fixed {
        <Icon name={icons.lock}/><span class="sr-only">", fixed"</span>
      }
    </dt>
    <dd class="amount">{shown.amount}</dd>
    <dd class="bar" aria-hidden="true"><span style.width="{shown.percent}%"></span></dd>
    <dd class="note">{shown.note}</dd>
  </div>
}

view Room() {
  live filled = tending.pond.followed().globe.percent_full()

  <div class="room">
    <p>"Her daughters fill " <strong>"{@filled}%"</strong> " of her room. Past 100, she opens."</p>
    <div class="gauge" aria-hidden="true">
      <div class="bar"><span style.width="{@filled}%"></span></div>
      if tending.mark is some(mark) { <div class="notch" style.left="{mark.percent}%"></div> }
    </div>
  </div>
}

fn label_of(choice: Mark?) -> Text { choice.map(mark => "{mark.percent}% full") else "Never" }

// A plain <select> takes each choice that the arrow keys pass over, which could keep her. Stet's
// Select opens at any letter, so P and H would stop working just after a mark is set.
view MarkChoice() {
  live mother_id = tending.pond.followed().globe.id

  // A pick that was meant for her mustn't keep the next mother.
  task close_as_she_goes {
    restart on @mother_id

    menus.close_menu()
  }

  <div class="mark-choice">
    <span id="mark-label">"Keep her at"</span>
    // A phone that's held sideways has no room for the whole list above or below.
    <menus.Menu
      id="mark"
      class="small"
      aria-labelledby="mark-label mark"
      popup_label="Keep her at"
      placement={floating.Placement { side: :left }}
    >
      view label() {
        {label_of(tending.mark)}<Icon name={icons.chevron_down}/>
      }
      <MarkItem choice={none}/>
      for mark in Mark.all { <MarkItem choice={mark}/> }
    </menus.Menu>
  </div>
}

view MarkItem(choice: Mark?) {
  live is_chosen = choice == tending.mark

  <menus.RadioItem checked={@is_chosen} autofocus={@is_chosen} on.click={marking.set_mark(choice)}>
    {label_of(choice)}
  </menus.RadioItem>
}
