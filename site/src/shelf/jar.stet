// A family in a jar. A Jar has no method that changes it, so time stands still there.
import json { Json }
import ../life/globe { Globe }
import ../life/promises { is_outgrown }
import ../pond/roster { copies_in }
import ../pond/swimmer { Swimmer }
import ./whereabouts { copies_on }

pub const jar_count = 6

pub type Shelf = [Jar?; jar_count]

pub const empty_shelf: Shelf = [none; jar_count]

pub type Jar {
  pub readonly swimmer: Swimmer,
  // The granddaughter that the keeper had chosen.
  pub readonly favorite_id: Size,
  // It's new at each keeping, so a family that has been out and back is in a different Jar.
  pub readonly seal: Size,
  // If a saved jar and the saved drop disagree about an id, this tells which of them is damaged.
  checksum: Size,
}
  claim not is_outgrown(@swimmer.globe)
  claim @checksum == checksum_of(@swimmer.globe)

pub Jar is Json

pub fn Jar.new(take swimmer: Swimmer, favorite_id: Size, seal: Size) -> Jar {
  proved require not is_outgrown(swimmer.globe)

  checksum = checksum_of(swimmer.globe)
  Jar { swimmer, favorite_id, seal, checksum }
}

const checksum_modulus = 999_999_937

fn checksum_of(mother: Globe) -> Size {
  var sum: Size = mother.id % checksum_modulus
  for daughter in mother.young {
    sum = (sum + daughter.id) % checksum_modulus
    for granddaughter in daughter.young { sum = (sum + granddaughter.id) % checksum_modulus }
  }

  sum
}

pub fn swimmers_on(shelf: Shelf) -> List<Swimmer> {
  claim every id: Int { copies_in(result, id) == copies_on(shelf, id) }

  var swimmers = List<Swimmer>()
  for at, jar in shelf {
    invariant every id: Int { copies_in(swimmers, id) == copies_on(shelf[..at], id) }

    if jar is some(taken) { swimmers.push(taken.swimmer) }
  }

  swimmers
}
