// A family in a jar. A Jar has no method that changes it, so time stands still there.
import json { Json }
import ../life/globe { Globe }
import ../life/promises { is_outgrown }
import ../pond/swimmer { Swimmer }

pub const jar_count = 6

pub type Shelf = [Jar?; jar_count]

pub const empty_shelf: Shelf = [none; jar_count]

pub type Jar {
  pub readonly swimmer: Swimmer,
  // The granddaughter that the keeper had chosen.
  pub readonly favorite_id: Size,
  // It's new at each keeping, so a family that has been out and back is in a different Jar.
  pub readonly seal: Size,
  // If a saved jar and the saved drop disagree about an id, this tells which of them is damaged.
  checksum: Size,
}
  claim not is_outgrown(@swimmer.globe)
  claim @checksum == checksum_of(@swimmer.globe)

pub Jar is Json

pub fn Jar.new(take swimmer: Swimmer, favorite_id: Size, seal: Size) -> Jar {
  proved require not is_outgrown(swimmer.globe)

  checksum = checksum_of(swimmer.globe)
  Jar { swimmer, favorite_id, seal, checksum }
}

fn checksum_of(globe: Globe) -> Size {
  (globe.id + globe.young.sum(child => checksum_of(child))) % 999_999_937
}

pub fn swimmers_on(shelf: Shelf) -> List<Swimmer> {
  shelf.filter_map(jar => jar.map(it => it.swimmer))
}
