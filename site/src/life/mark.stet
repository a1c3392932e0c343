// How full a mother is to be when she's kept.
import ./globe { Globe, swelling_parts }
import ./promises { is_brimming, percent_full }

pub table Mark   | percent: Int {
  three_quarters | 75
  nine_tenths    | 90
  full           | 100
}

// She'd hardly ever be exactly full, and in the moment that takes her past that she opens. So she
// has also reached her mark once that moment could be the next.
pub fn Mark.is_reached_by(self, mother: Globe) -> Bool {
  // It's never late, and only 100% is ever early.
  claim if percent_full(mother) >= @percent or is_brimming(mother) { result }
  claim if result { percent_full(mother) >= min(@percent, 99) }

  (bulk, room) = (mother.brood_bulk(), mother.room())
  bulk * 100 >= room * @percent or bulk + bulk / swelling_parts > room
}
