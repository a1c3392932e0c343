// Everyone in the drop, as a tree to choose from.
import extra/tree_view { Item }
import ../keeper/eyepiece
import ../keeper/shelving
import ../keeper/tending
import ../keeper/tools
import ../keys
import ../life/globe { Globe }
import ../pond/pond { Pond }
import ../words/names { name_of }
import ../words/readings { traits_so_far }

// Swimmers keep their order when another is chosen. Only the followed one is opened up.
fn items_of(pond: Pond) -> List<Item> {
  followed_id = pond.followed().globe.id
  items = pond.swimmers.map(
    swimmer => (swimmer.globe.id, item_of(swimmer.globe, swimmer.globe.id == followed_id))
  )
  items.sorted_by(((id, _)) => id).map(((_, item)) => item)
}

fn item_of(globe: Globe, with_young: Bool) -> Item {
  Item {
    id: "{globe.id}",
    label: name_of(globe.id),
    detail: traits_so_far(globe),
    children: if with_young { globe.young.map(child => item_of(child, true)) } else { [] },
  }
}

fn choose(id: Str) {
  tools.look_at(id.to_int() else panic("a row's id is a number"))
}

pub view Family() {
  live items = items_of(tending.pond)
  live selected = "{tending.pond.line()[max(0, eyepiece.camera.level() - 1)].id}"
  live mother_id = "{tending.pond.followed().globe.id}"
  var open_ids = List<Text>()

  // Left to itself, the tree would keep her row closed, as it was while she was a daughter.
  task open_the_mother {
    restart on @mother_id

    if not @open_ids.has(@mother_id) { @open_ids.push(@mother_id) }
  }

  <p class="hint">
    "Sisters differ a little. Choose whom to follow, and the camera stays with her."
  </p>
  <tree_view.Tree
    class="family"
    items={@items}
    label="Everyone in the drop"
    selected={@selected}
    open={@open_ids}
    selects_branches={true}
    on.open={@open_ids = value}
    on.select={choose(value)}
    on.keydown={keys.press_in_tree(event)}
  >
    view text(row) {
      <span>{row.label}</span>" "<span class="traits">{row.detail}</span>
    }
  </tree_view.Tree>
  <button class="small" on.click={await shelving.ask_for_fresh_drop()}>"Draw a fresh drop"</button>
}
