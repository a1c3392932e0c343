// Which mothers on the shelf stand out.
import ../life/care { Stage }
import ../life/globe { Globe }
import ./jar { Shelf }

// Whether her trait of this stage is as good as any on the shelf. One jar alone has no rival.
pub fn is_best(mother: Globe, stage: Stage, shelf: Shelf) -> Bool {
  figures = shelf.filter_map(jar => jar.map(it => figure_of(it.swimmer.globe, stage)))
  figures.size >= 2 and figures.max() == figure_of(mother, stage)
}

// Mothers are compared by the figures that are shown, so two that read the same are a tie.
fn figure_of(mother: Globe, stage: Stage) -> Int {
  match stage {
    :granddaughter => mother.bud_count()
    :daughter => mother.cell_count()
    :swimmer => mother.power()
  }
}
