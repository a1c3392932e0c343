// What the keeper has seen so far.
import fields
import json { Json }
import ../pond/pond { Pond }
import ../pond/swimmer { Swimmer }
import ../words/names { name_of }
import ./goals { Goal }

const longest_diary = 100

// A goal, and the mother who was being followed when it was met.
pub data Find { goal: Goal, globe_id: Size }
pub Find is Json

// A followed mother, as she was when she opened.
pub data Entry { number: Size, name: Text, buds: Int, cells: Int, strength: Int }
pub Entry is Json
pub Entry is fields.Fields

pub data Notebook { finds: List<Find> = [], diary: List<Entry> = [] }
pub Notebook is Json

pub fn Notebook.find_of(self, goal: Goal) -> Find? { @finds.first_where(find => find.goal == goal) }

pub fn Notebook.next_goal(self) -> Goal? { Goal.all.first_where(goal => @find_of(goal) is none) }

// The goals that are met now, and never were before.
pub fn Notebook.new_finds(self, pond: Pond, level: Int) -> List<Find> {
  met = Goal.all.filter(goal => @find_of(goal) is none and goal.is_met(pond, level))
  met.map(goal => Find { goal, globe_id: pond.followed().globe.id })
}

// Writes her in the diary, and returns the finds that came of her last moments. An incomer is one
// who was born or found in another drop.
pub fn Notebook.record(
  edit self,
  opened: Swimmer,
  is_incomer: Bool = false,
) -> ignorable List<Find> {
  // A mother in the diary has the field notes that she earned, and no others.
  claim every goal: Goal {
    @finds.any(find => find.goal == goal)
      == ((old @finds).any(find => find.goal == goal)
        or goal.is_met_by(opened)
        or (goal == :heirloom and is_incomer))
  }

  mother = opened.globe
  @diary.push(Entry {
    number: (@diary.last()?.number else 0) + 1,
    name: name_of(mother.id),
    buds: mother.bud_count(),
    cells: mother.cell_count(),
    strength: mother.power(),
  })

  if @diary.size > longest_diary { _ = @diary.remove(0) }
  met = Goal.all.filter(goal => {
    @find_of(goal) is none and if goal == :heirloom { is_incomer } else { goal.is_met_by(opened) }
  })

  earned = met.map(goal => Find { goal, globe_id: mother.id })
  @finds.extend(earned)
  earned
}
