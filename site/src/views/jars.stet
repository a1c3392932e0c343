// The shelf of jars.
import browser
import icons { Icon }
import widgets/dialog
import ../keeper/shelving
import ../keeper/tending
import ../life/care { Stage }
import ../life/globe { Globe }
import ../paint/portraits { paint_portrait }
import ../shelf/comparing { is_best }
import ../shelf/jar { Jar }
import ../words/names { name_of }
import ../words/readings { best_words, named_amount, traits_so_far }

pub view KeepButton() {
  <button class="small" aria-keyshortcuts="J" on.click={shelving.keep_followed()}>
    "Keep in a jar"
  </button>
}

pub view Jars() {
  live name = name_of(tending.pond.followed().globe.id)

  <div class="intake">
    <p class="hint">
      "You’re following {@name}."
      <br/>
      if tending.shelf.count(jar => jar is not none) >= 2 {
        <Icon class="star" name={icons.star}/>" marks the best on the shelf."
      } else {
        "In a jar, time stands still."
      }
    </p>
    <KeepButton/>
  </div>
  <div class="shelf">
    for place, jar in tending.shelf key place {
      <Place jar={jar} number={place + 1}/>
    }
  </div>
}

view Place(jar: Jar?, number: Int) {
  // The next family in this place starts folded.
  var unfolded_seal: Size? = none
  live is_unfolded = jar is not none and jar?.seal == @unfolded_seal

  // The focus comes here when a button goes with its family.
  <article class="jar" tabindex="-1" aria-label="Jar {number}">
    if jar is some(taken) {
      <Contents key={taken.seal} jar={taken} number={number}/>
      <button
        class="ghost small"
        aria-label="Unfold jar {number}"
        aria-expanded={@is_unfolded}
        on.click={@unfolded_seal = if @is_unfolded { none } else { taken.seal }}
      >
        "Unfold" <Icon name={if @is_unfolded { icons.chevron_up } else { icons.chevron_down }}/>
      </button>
    } else {
      <Glass number={number}/>
      <p class="vacancy">"Empty"</p>
    }
  </article>
  if @is_unfolded and jar is some(taken) { <Brood mother={taken.swimmer.globe} number={number}/> }
}

// A jar on its stretch of the plank.
view Glass(number: Int, children: view()) {
  <div class="stand">
    <div class="glass">children()</div>
    <span class="plate" aria-hidden="true">"{number}"</span>
  </div>
}

view Contents(jar: Jar, number: Int) {
  mother = jar.swimmer.globe
  name = name_of(mother.id)

  <Glass number={number}>
    <canvas
      width="390"
      height="390"
      role="img"
      aria-label="{name}, with her {mother.young.size} daughters inside"
      on.mount={paint_portrait(element, jar.swimmer)}
    ></canvas>
  </Glass>
  <h2>{name}</h2>
  <ul class="figures">
    for stage in Stage.all { <Figure mother={mother} stage={stage}/> }
    <li>"{mother.percent_full()}% full"</li>
  </ul>
  <button
    class="small"
    aria-label="Put back {name}, jar {number}"
    on.click={shelving.put_back(jar)}
  >
    "Put back"
  </button>
  <button
    class="ghost small"
    aria-label="Pour away {name}, jar {number}"
    on.click={await ask_to_pour(jar, number)}
  >
    "Pour away"
  </button>
}

view Figure(mother: Globe, stage: Stage) {
  live has_star = is_best(mother, stage, tending.shelf)

  <li class="of-{stage.name}" class.best={@has_star}>
    if @has_star { <Icon class="star" name={icons.star}/> }
    {named_amount(mother, stage)}
    if @has_star { <span class="sr-only">", {best_words(stage)}"</span> }
  </li>
}

view Brood(mother: Globe, number: Int) {
  <section class="brood">
    <h3>"Inside {name_of(mother.id)}, jar {number}"</h3>
    <ul>
      for daughter in mother.young key daughter.id {
        <li>
          <p class="daughter"><Unborn globe={daughter}/></p>
          <ul class="granddaughters">
            for granddaughter in daughter.young key granddaughter.id {
              <li><Unborn globe={granddaughter}/></li>
            }
          </ul>
        </li>
      }
    </ul>
  </section>
}

view Unborn(globe: Globe) {
  {name_of(globe.id)}" "<span class="traits">{traits_so_far(globe)}</span>
}

fn ask_to_pour(take jar: Jar, number: Int) {
  name = name_of(jar.swimmer.globe.id)
  if await dialog.confirm(
    "Pour {name} away?",
    detail: "Jar {number} is emptied. She and all her unborn are gone for good.",
    accept: "Pour her away",
    is_destructive: true,
  ) {
    shelving.pour_away(jar)
  }
}
