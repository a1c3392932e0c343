// What the keeper has seen so far.
import fields
import json { Json }
import ../pond/swimmer { Swimmer }
import ../words/names { name_of }
import ./goals { Goal, Occasion }

const longest_diary = 100

// A goal, and the mother who was being followed when it was met.
pub data Find { goal: Goal, globe_id: Size }
pub Find is Json

// A followed mother, as she was when she opened.
pub data Entry { number: Size, name: Text, buds: Int, cells: Int, strength: Int }
pub Entry is Json
pub Entry is fields.Fields

pub data Notebook { finds: List<Find> = [], diary: List<Entry> = [] }
pub Notebook is Json

pub fn Notebook.find_of(self, goal: Goal) -> Find? { @finds.first_where(find => find.goal == goal) }

pub fn Notebook.next_goal(self) -> Goal? { Goal.all.first_where(goal => @find_of(goal) is none) }

// The goals that are met on this occasion, and never were before.
pub fn Notebook.newly_met(self, occasion: Occasion) -> List<Goal> {
  Goal.all.filter(goal => @find_of(goal) is none and goal.is_met(occasion))
}

// Every field note is earned here. Returns the finds that were written.
pub fn Notebook.earn(edit self, occasion: Occasion) -> ignorable List<Find> {
  claim every goal: Goal {
    has_note(self, goal) == (has_note(old self, goal) or goal.is_met(occasion))
  }

  earned = @newly_met(occasion).map(goal => Find { goal, globe_id: occasion.mother().globe.id })
  @finds.extend(earned)
  earned
}

// Writes her in the diary, and returns the finds that came of her last moments.
pub fn Notebook.record(
  edit self,
  opened: Swimmer,
  is_incomer: Bool = false,
) -> ignorable List<Find> {
  // A mother in the diary has the field notes that she earned, and no others.
  claim every goal: Goal {
    has_note(self, goal) == (has_note(old self, goal) or goal.is_met(:opened(opened, is_incomer)))
  }

  claim has_note(self, :heirloom) == (has_note(old self, :heirloom) or is_incomer)

  mother = opened.globe
  @diary.push(Entry {
    number: (@diary.last()?.number else 0) + 1,
    name: name_of(mother.id),
    buds: mother.bud_count(),
    cells: mother.cell_count(),
    strength: mother.power(),
  })

  if @diary.size > longest_diary { _ = @diary.remove(0) }
  @earn(:opened(opened, is_incomer))
}

spec fn has_note(notebook: Notebook, goal: Goal) -> Bool {
  notebook.finds.any(find => find.goal == goal)
}
