import icons { Icon }
import ../keeper/tending
import ../notebook/goals { Goal }
import ../words/names { name_of }

pub view FieldNotes() {
  <p class="hint tally">"{tending.notebook.finds.size} of {Goal.all.size} seen"</p>
  <ul class="goals">
    for goal in Goal.all {
      find = tending.notebook.find_of(goal)
      <li class.found={find is not none}>
        <Icon name={if find is none { icons.circle_dashed } else { icons.circle_check }}/>
        <div>
          <h2>
            {goal.title}
            if find is some(found) { <span>" · seen with {name_of(found.globe_id)}"</span> }
          </h2>
          <p class="hint">{goal.how}</p>
        </div>
      </li>
    }
  </ul>
}

// The next thing to try, over the picture.
pub view Suggestion() {
  live advice: Text? = if tending.is_paused {
    "Paused. Nothing grows until you resume."
  } else {
    tending.notebook.next_goal().map(goal => goal.how)
  }

  if @advice is some(advice) { <p class="suggestion" role="status">{advice}</p> }
}
