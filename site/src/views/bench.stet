// The keeper's papers, beside the eyepiece.
import widgets/tabs
import ./compass { Compass }
import ./diary { Diary }
import ./family { Family }
import ./field_notes { FieldNotes }
import ./generations { Generations }
import ./help { Help }
import ./jars { Jars }

table Paper | title: Str {
  line      | "Traits"
  family    | "Family"
  notes     | "Field notes"
  diary     | "Diary"
  jars      | "Jars"
}

pub view Bench() {
  var paper = Paper.line

  <aside class="bench">
    <header>
      <hgroup>
        <h1>"Daughters Inside Daughters"</h1>
        <p>"One afternoon’s care shapes three generations."</p>
      </hgroup>
      <Help/>
    </header>
    <Compass/>
    <tabs.Tabs
      id="papers"
      aria-label="Papers"
      items={Paper.all}
      selected={@paper}
      on.select={@paper = value}
    >
      view label(tab) { <span>{tab.title}</span> }
    </tabs.Tabs>
    <tabs.Panel id="papers" class="paper">
      match @paper {
        :line => <Generations/>
        :family => <Family/>
        :notes => <FieldNotes/>
        :diary => <Diary/>
        :jars => <Jars/>
      }
    </tabs.Panel>
  </aside>
}
