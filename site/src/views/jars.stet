// The shelf of jars.
import browser
import widgets/dialog
import ../keeper
import ../life/care { Stage }
import ../paint/portraits { paint_portrait }
import ../shelf/jar { Jar }
import ../words/names { name_of }
import ../words/readings { crowding, named_amount }

pub view KeepButton() {
  <button class="small" aria-keyshortcuts="J" on.click={keeper.keep_watched()}>
    "Keep in a jar"
  </button>
}

pub view Jars() {
  live name = name_of(keeper.pond.watched().globe.id)

  <div class="intake">
    <p class="hint">"You’re following {@name}. In a jar, time stands still."</p>
    <KeepButton/>
  </div>
  <div class="shelf">
    for place, jar in keeper.shelf key place {
      // The focus comes here when a button goes with its family.
      <article class="jar" tabindex="-1" aria-label="Jar {place + 1}">
        if jar is some(taken) {
          <Contents key={taken.seal} jar={taken} number={place + 1}/>
        } else {
          <Glass number={place + 1}/>
          <p class="vacancy">"Empty"</p>
        }
      </article>
    }
  </div>
}

// A jar on its stretch of the plank.
view Glass(number: Int, children: view()) {
  <div class="stand">
    <div class="glass">children()</div>
    <span class="plate" aria-hidden="true">"{number}"</span>
  </div>
}

view Contents(jar: Jar, number: Int) {
  mother = jar.swimmer.globe
  name = name_of(mother.id)

  <Glass number={number}>
    <canvas
      width="390"
      height="390"
      role="img"
      aria-label="{name}, with her {mother.young.size} daughters inside"
      on.mount={paint_portrait(element, jar.swimmer)}
    ></canvas>
  </Glass>
  <h2>{name}</h2>
  <ul class="figures">
    for stage in Stage.all {
      <li class="of-{stage.name}">{named_amount(mother, stage)}</li>
    }
    <li>"{crowding(mother)}% full"</li>
  </ul>
  <button class="small" aria-label="Put back {name}, jar {number}" on.click={keeper.put_back(jar)}>
    "Put back"
  </button>
  <button
    class="ghost small"
    aria-label="Pour away {name}, jar {number}"
    on.click={await ask_to_pour(jar, number)}
  >
    "Pour away"
  </button>
}

fn ask_to_pour(take jar: Jar, number: Int) {
  name = name_of(jar.swimmer.globe.id)
  if await dialog.confirm(
    "Pour {name} away?",
    detail: "Jar {number} is emptied. She and all her unborn are gone for good.",
    accept: "Pour her away",
    is_destructive: true,
  ) {
    keeper.pour_away(jar)
  }
}
