// A card for each generation of the watched line. The traits that are forming make a staircase.
import icons { Icon }
import ../keeper
import ../words/readings { Reading, TraitReading, crowding, reading_of, role_of, trait_name }
import ./jars { KeepButton }

pub view Generations() {
  live light = keeper.pond.watched_care().light
  live cards = keeper.pond.line().map(globe => reading_of(globe, @light))

  for card in @cards { <Card card={card}/> }
}

view Card(card: Reading) {
  <article class="generation {card.stage.name}">
    <header>
      <h2><span class="role">{role_of(card.stage)}</span>" "{card.name}</h2>
      if card.stage == :swimmer { <KeepButton/> }
    </header>
    <dl>
      for shown in card.traits { <TraitCell shown={shown}/> }
    </dl>
    if card.stage == :swimmer { <Room/> }
  </article>
}

view TraitCell(shown: TraitReading) {
  <div class="trait {shown.progress.name} of-{shown.stage.name}">
    <dt>
      {trait_name(shown.stage)}
      if shown.progress == :fixed {
        <Icon name={icons.lock}/><span class="sr-only">", fixed"</span>
      }
    </dt>
    <dd class="amount">{shown.amount}</dd>
    <dd class="bar" aria-hidden="true"><span style.width="{shown.percent}%"></span></dd>
    <dd class="note">{shown.note}</dd>
  </div>
}

view Room() {
  live filled = crowding(keeper.pond.watched().globe)

  <div class="room">
    <p>"Her daughters fill " <strong>"{@filled}%"</strong> " of her room. Past 100, she opens."</p>
    <div class="bar" aria-hidden="true"><span style.width="{@filled}%"></span></div>
  </div>
}
