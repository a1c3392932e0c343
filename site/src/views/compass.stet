// A map of light against food, which shows where today's care lies and which trait that favors.
import ../keeper/tending
import ../words/readings { describe_care, favored_stage, forecast }

pub view Compass() {
  live care = tending.pond.followed_care()
  live favored = favored_stage(@care)
  live words = forecast(@care, tending.pond.line())

  // Close up, the lamp may be out of sight, and then nothing else shows why a bright one is no
  // help.
  live is_in_shade = tending.pond.water.is_in_shade(tending.pond.followed().position)

  <section class="compass" aria-label="Today’s care">
    <div class="map" aria-hidden="true">
      <span class="corner of-granddaughter">"Buds"</span>
      <span class="corner of-daughter">"Size"</span>
      <span class="corner of-swimmer">"Strength"</span>
      <span
        class="marker"
        style.left="{6.0 + 0.88 * F64(@care.light)}%"
        style.bottom="{6.0 + 0.88 * F64(@care.food)}%"
      ></span>
      <span class="axis across">"light →"</span>
      <span class="axis up">"food →"</span>
    </div>
    <div class="report of-{@favored.map(stage => stage.name) else "nobody"}">
      <h2>{describe_care(@care)}</h2>
      <p class="levels">
        "Light "
        <b class="light-level">"{@care.light}%"</b>
        " · Food "
        <b class="food-level">"{@care.food}%"</b>
      </p>
      <p class="forecast">{@words}</p>
      if @is_in_shade { <p class="shade">"They’re far from the lamp."</p> }
    </div>
  </section>
}
