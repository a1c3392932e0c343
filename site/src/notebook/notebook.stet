// What the keeper has seen so far.
import json { Json }
import ../pond/pond { Pond }
import ./goals { Goal }

// A goal, and the mother who was being watched when it was met.
pub data Find { goal: Goal, globe_id: Size }
pub Find is Json

pub data Notebook { finds: List<Find> = [] }
pub Notebook is Json

pub fn Notebook.find_of(self, goal: Goal) -> Find? { @finds.first_where(find => find.goal == goal) }

pub fn Notebook.next_goal(self) -> Goal? { Goal.all.first_where(goal => @find_of(goal) is none) }

// The goals that are met now, and never were before.
pub fn Notebook.new_finds(self, pond: Pond, level: Int) -> List<Find> {
  met = Goal.all.filter(goal => @find_of(goal) is none and goal.is_met(pond, level))
  met.map(goal => Find { goal, globe_id: pond.watched().globe.id })
}
