// The colors of each generation.
import ../life/care { Stage }
import ../pond/geometry { mix }
import ./brush { Tint }

// The younger a globe is, the more tightly her cells are packed, and so the denser she looks.
pub data Look { jelly: Tint, cell: Tint, density: F64 }

pub const bud_look = Look { jelly: Tint(255, 126, 164), cell: Tint(255, 226, 232), density: 0.72 }

const granddaughter_look = Look {
  jelly: Tint(140, 214, 50),
  cell: Tint(228, 255, 140),
  density: 0.22,
}

const daughter_look = Look { jelly: Tint(60, 205, 90), cell: Tint(178, 250, 128), density: 0.16 }
const swimmer_look = Look { jelly: Tint(64, 214, 150), cell: Tint(168, 250, 170), density: 0.05 }

// As `settled` goes from 0 to 1 after an opening, each takes on the look of her new stage.
pub fn look_of(stage: Stage, settled: F64 = 1.0) -> Look {
  (was, now) = match stage {
    :granddaughter => (bud_look, granddaughter_look)
    :daughter => (granddaughter_look, daughter_look)
    :swimmer => (daughter_look, swimmer_look)
  }

  Look {
    jelly: was.jelly + (now.jelly - was.jelly) * settled,
    cell: was.cell + (now.cell - was.cell) * settled,
    density: mix(was.density, now.density, settled),
  }
}
