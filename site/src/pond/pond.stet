// The drop and everyone in it, as time passes.
import json { Json }
import ../life/care { Care, Percent }
import ../life/globe { Globe }
import ../life/mark { Mark }
import ../life/promises {
  adds_fresh_ids, copies_among, copies_within, fills_slowly, is_brimming, is_held_at, is_outgrown,
}
import ./anatomy
import ./berth
import ./geometry { Circle, Vector }
import ./roster {
  accounts_for_all, are_ids_sound, copies_in, has_each_once, has_same_globes, keeps_following,
  keeps_those_put_back, put_back_among,
}
import ./sightings { keeps_sightings }
import ./swimmer { Swimmer, jostle }
import ./water { Water }

// Globes swim smoothly, but feed and grow in moments of this length.
const moment_seconds = 0.1

// Above this many, swimmers start to leave the drop for the wider pond.
pub const comfortable_count = 12

// A crowd thins out over a few seconds, and not all at once. Each second, it loses one for every
// three that it has too many, rounded up.
const moments_between_thinnings = 10
const excess_per_leaver = 3

pub type Fate = opened | left

// A swimmer who's no longer in the drop, as she last was, and the pond's time when she went.
pub data Departure { swimmer: Swimmer, fate: Fate, seconds: F64, was_followed: Bool = false }

pub type Pond {
  pub water: Water = Water(),
  // The first is the one whose family the keeper follows.
  pub readonly swimmers: List<Swimmer> where it.size > 0,
  // The globe that the keeper last chose. The followed line runs through her.
  favorite_id: Size = 0,
  // This drop has given out the ids from the one to just before the other.
  first_id: Size = 0,
  pub readonly next_id: Size,
  pub readonly seconds: F64 = 0.0,
  since_moment: F64 = 0.0,
  moments: Size = 0,
}
  // No opening is ever held back.
  claim every swimmer in @swimmers { not is_outgrown(swimmer.globe) }
  // Nobody is in two places, and an id is never given twice.
  claim has_each_once(@swimmers, @next_id)
  // However long it runs, no globe moves to another parent or changes a trait that was fixed. Of
  // one who's let in, only whoever held her meanwhile can say that.
  claim every method except [let_in] {
    @next_id >= old @next_id and keeps_sightings(old @swimmers, @swimmers, old @next_id)
  }

pub Pond is Json

// A pond as it's saved. Saved text may have been damaged, so this keeps none of a Pond's claims.
pub data SavedPond {
  water: Water = Water(),
  swimmers: List<Swimmer> where it.size > 0,
  favorite_id: Size = 0,
  first_id: Size = 0,
  next_id: Size,
  seconds: F64 = 0.0,
  since_moment: F64 = 0.0,
  moments: Size = 0,
}

pub SavedPond is Json

pub Pond is StandIn {
  fn stand_in(self) -> SavedPond {
    Pond { water, swimmers, favorite_id, first_id, next_id, seconds, since_moment, moments } = self
    SavedPond { water, swimmers, favorite_id, first_id, next_id, seconds, since_moment, moments }
  }

  rejection = "must have each globe once, and no mother who should have opened"

  fn from_stand_in(take saved: SavedPond) -> Pond? {
    SavedPond { water, swimmers, favorite_id, first_id, next_id, seconds, since_moment, moments } =
      take saved
    if not are_ids_sound(swimmers, next_id) { return none }
    if swimmers.any(swimmer => swimmer.globe.is_outgrown()) { return none }
    Pond { water, swimmers, favorite_id, first_id, next_id, seconds, since_moment, moments }
  }
}

// Those checks refuse no pond that the page can have, and no field is lost on the way.
pub proof fn is_restored_whole(pond: Pond) {
  claim if Pond.from_stand_in(pond.stand_in()) returns restored { identical(restored, some(pond)) }
}

// A fresh drop has four wild swimmers. `first_id` decides their names and their knacks.
pub fn Pond.new(first_id: Size = 0) -> Pond {
  claim accounts_for_all([], result.swimmers, [], first_id, result.next_id)
  claim result.next_id >= first_id

  var next_id = first_id
  swimmers: List<Swimmer> = [
    wild_swimmer(34, 60, 230, Vector { x: -250.0, y: 60.0 }, edit next_id),
    wild_swimmer(70, 35, 90, Vector { x: 190.0, y: -260.0 }, edit next_id),
    wild_swimmer(0, 10, 170, Vector { x: -560.0, y: -190.0 }, edit next_id),
    wild_swimmer(20, 85, 30, Vector { x: 380.0, y: 420.0 }, edit next_id),
  ]
  Pond { swimmers, first_id, next_id }
}

// She has already lived for `moments`, so that the four don't all open together.
fn wild_swimmer(
  buds: Percent,
  size: Percent,
  moments: Int,
  at: Vector,
  edit next_id: Size,
) -> Swimmer {
  claim not is_outgrown(result.globe)
  claim adds_fresh_ids([], [result.globe], old next_id, next_id)

  var wild = Swimmer.wild(Globe.wild(buds, size, edit next_id), at)
  for _ in 0..moments { wild.globe.live_a_moment(65, 52) }
  if wild.globe.is_outgrown() { panic("her head start is too long") }
  wild
}

pub fn Pond.followed(self) -> read Swimmer { @swimmers[0] }

pub fn Pond.followed_care(self) -> Care {
  Care { light: @water.light_at(@followed().position), food: @followed().globe.food() }
}

// Whether she was born or found in an earlier drop. That's when her granddaughters got their ids.
// Her own won't tell, since she may have come here unborn.
pub fn Pond.is_incomer(self, swimmer: Swimmer) -> Bool {
  swimmer.globe.young[0].young[0].id < @first_id
}

// Which daughter of the followed swimmer is on the followed line, and which of that one's young.
pub fn Pond.path(self) -> (Int, Int) {
  mother = @followed().globe
  daughter = daughter_toward(mother, @favorite_id)
  (daughter, mother.young[daughter].young.find_where(child => child.id == @favorite_id) else 0)
}

// The followed swimmer, daughter and granddaughter.
pub fn Pond.line(self) -> [Globe; 3] {
  mother = @followed().globe
  (i, j) = @path()
  [mother, mother.young[i], mother.young[i].young[j]]
}

pub fn Pond.line_circles(self) -> [Circle; 3] {
  mother = @followed()
  (i, j) = @path()
  daughter = anatomy.child_circle(mother.globe, mother.circle(), i, @seconds)
  [mother.circle(), daughter, anatomy.child_circle(mother.globe.young[i], daughter, j, @seconds)]
}

// Which of her daughters is this globe, or holds her. That's the first if none does.
fn daughter_toward(mother: Globe, id: Int) -> Int {
  mother.young.find_where(child => holds(child, id)) else 0
}

fn holds(globe: Globe, id: Int) -> Bool {
  globe.id == id or globe.young.any(child => holds(child, id))
}

// Makes the followed line run through this globe, and returns her place in it. That's none if she's
// no longer in the drop.
pub fn Pond.follow(edit self, id: Size) -> Int? {
  claim is_permutation(@swimmers, old @swimmers)

  if @line().all(globe => globe.id != id) {
    @swimmers.swap(0, try @swimmers.find_where(swimmer => holds(swimmer.globe, id)))
    @favorite_id = id
  }

  @line().find_where(globe => globe.id == id)
}

// Takes out the followed swimmer. Whoever was nearest to her is followed next.
pub fn Pond.take_out(edit self) -> Swimmer {
  require @swimmers.size > 1
  claim identical(result, (old @swimmers)[0]) and @next_id == old @next_id
  claim is_permutation(@swimmers, (old @swimmers)[1..])

  taken = @swimmers.remove(0)
  distances = @swimmers.map(swimmer => swimmer.position.distance_to(taken.position))
  var nearest = 0
  for i, distance in distances {
    if distance < distances[nearest] { nearest = i }
  }

  @swimmers.swap(0, nearest)
  taken
}

// She appears by the lamp, and the followed line runs through her to the globe with `favorite_id`.
pub fn Pond.let_in(edit self, take newcomer: Swimmer, favorite_id: Size) {
  proved require not is_outgrown(newcomer.globe)
  proved require every id: Int {
    copies_in(@swimmers, id) + copies_within(newcomer.globe, id) <= Int(id < @next_id)
  }

  claim identical(@swimmers[0], Swimmer {
    ..newcomer,
    position: @swimmers[0].position,
    was_put_back: true,
  })

  claim identical(@swimmers[1..], old @swimmers) and @next_id == old @next_id

  others = @swimmers.map(swimmer => swimmer.circle())
  position = berth.near(@water.lamp, newcomer.circle().radius, others)
  @swimmers.insert(0, Swimmer { ..newcomer, position, was_put_back: true })
  @favorite_id = favorite_id
}

// Lets time pass, and returns those who opened or left meanwhile. It stops short if the followed
// swimmer reaches the mark.
pub fn Pond.advance(edit self, seconds: F64, until: Mark? = none) -> ignorable List<Departure> {
  claim accounts_for_all(old @swimmers, @swimmers, result, old @next_id, @next_id)
  claim every gone in result { (gone.fate == :opened) == is_outgrown(gone.swimmer.globe) }

  // The one who's followed never swims off, nor does one who was put back, and a crowd thins no
  // further than comfort.
  claim keeps_following(old @swimmers, @swimmers, result)
  claim keeps_those_put_back(old @swimmers, @swimmers, result)
  claim @swimmers.size >= min(old @swimmers.size, comfortable_count)
  claim @swimmers.size >= comfortable_count or every gone in result { gone.fate != :left }
  claim if until is some(mark) {
    is_held_at(mark.percent, (old @swimmers)[0].globe, @swimmers[0].globe)
  }

  var departures = List<Departure>()
  steps = (seconds / moment_seconds).ceil().to_int_clamped(1, 100_000)
  for _ in 0..steps {
    invariant @next_id >= old @next_id

    // The count balances after every step, and so after any number of them.
    invariant accounts_for_all(old @swimmers, @swimmers, departures, old @next_id, @next_id)

    if until is some(mark) and mark.is_reached_by(@followed().globe) { break }
    @drift(seconds / F64(steps))
    if @since_moment >= moment_seconds {
      @since_moment -= moment_seconds
      departures.append(@live_a_moment())
    }
  }

  departures
}

fn Pond.drift(edit self, seconds: F64) {
  claim @next_id == old @next_id and has_same_globes(old @swimmers, @swimmers)
  claim every id: Int { copies_in(@swimmers, id) == copies_in(old @swimmers, id) }
  claim keeps_those_put_back(old @swimmers, @swimmers, [])

  @seconds += seconds

  // A saved drop may hold any number here, and one far below zero would stop all life.
  @since_moment = (@since_moment + seconds).clamp(0.0, 1.0)
  @water.dissolve(seconds)
  for edit swimmer in @swimmers { swimmer.swim(@water, seconds) }
  jostle(edit @swimmers, seconds)
  for edit swimmer in @swimmers { swimmer.keep_in_drop() }
}

// Everyone has her turn, and then a crowd may thin. These are `advance`'s claims, for one moment.
fn Pond.live_a_moment(edit self) -> List<Departure> {
  claim accounts_for_all(old @swimmers, @swimmers, result, old @next_id, @next_id)
  claim every gone in result { (gone.fate == :opened) == is_outgrown(gone.swimmer.globe) }
  claim keeps_following(old @swimmers, @swimmers, result)
  claim keeps_those_put_back(old @swimmers, @swimmers, result)
  claim @swimmers.size >= min(old @swimmers.size, comfortable_count)
  claim @swimmers.size >= comfortable_count or every gone in result { gone.fate != :left }
  claim if not is_brimming((old @swimmers)[0].globe) {
    fills_slowly((old @swimmers)[0].globe, @swimmers[0].globe)
  }

  var departures = List<Departure>()
  @moments += 1
  for i in 0..@swimmers.size {
    // The followed swimmer's turn is first, and no later one touches her.
    invariant if i == 0 { identical(@swimmers, old @swimmers) }

    if @give_turn(i) is some(mother) {
      departures.push(Departure {
        swimmer: mother,
        fate: :opened,
        seconds: @seconds,
        was_followed: i == 0,
      })
    }
  }

  if @moments % moments_between_thinnings == 0 { departures.append(@thin_crowd()) }
  departures
}

// One swimmer feeds. If that leaves her outgrown, she opens and is returned.
fn Pond.give_turn(edit self, index: Int) -> Swimmer? {
  // Only she can open, and only if she's outgrown.
  claim if result is some(mother) { is_outgrown(mother.globe) }
  claim if result is some(mother) { mother.globe.id == (old @swimmers)[index].globe.id }

  // The followed swimmer stays first until she opens, and another's turn doesn't touch her.
  claim @followed().globe.id == (old @swimmers)[0].globe.id or (index == 0 and result is not none)
  claim if index > 0 { identical(@swimmers[0], (old @swimmers)[0]) }

  // In her own turn she fills only a little, which is how a mark can stop time before she opens.
  claim if index == 0 and not is_brimming((old @swimmers)[0].globe) {
    fills_slowly((old @swimmers)[0].globe, @swimmers[0].globe)
  }

  // The list never shrinks, so those whose turns are still to come are all there.
  claim @swimmers.size >= old @swimmers.size

  // Nobody goes but the mother, and nobody comes but one globe for each id that's given out.
  claim every id: Int {
    copies_in(@swimmers, id) + Int(result?.globe.id == id)
      == copies_in(old @swimmers, id) + Int(old @next_id <= id < @next_id)
  }

  // One who was put back is still recorded so until she opens, and her daughters aren't.
  claim every id: Int {
    put_back_among(@swimmers, id) + Int(result?.globe.id == id and result?.was_put_back == true)
      == put_back_among(old @swimmers, id)
  }

  feed(edit @swimmers[index], @water)
  newborns = try open_if_outgrown(@swimmers[index], edit @next_id, @seconds)
  mother = copy @swimmers[index]
  heir = if index == 0 { daughter_toward(mother.globe, @favorite_id) } else { 0 }
  replace_with_daughters(edit @swimmers, index, newborns, heir)
  mother
}

// Her family lives a moment, in the light and the water of her place.
fn feed(edit swimmer: Swimmer, water: Water) {
  at = swimmer.position
  spec was = swimmer.globe
  swimmer.globe.live_a_moment(water.light_at(at), water.richness_at(at))
  proof sightings.kept_in_a_moment(was, swimmer.globe)
}

// The swimmers that her daughters become, in the order that they lay in her.
fn open_if_outgrown(mother: Swimmer, edit next_id: Size, seconds: F64) -> List<Swimmer>? {
  freed = try mother.globe.release(edit next_id)
  proof sightings.kept_in_an_opening(mother.globe, freed, old next_id)
  var newborns = List<Swimmer>()
  for i, globe in freed {
    invariant every id: Int { copies_in(newborns, id) == copies_among(freed[..i], id) }
    invariant every j in 0..i { identical(newborns[j].globe, freed[j]) }
    invariant every id: Int { put_back_among(newborns, id) == 0 }

    newborns.push(mother.bear(globe, i, seconds))
  }

  newborns
}

// The heir takes her mother's place in the list, so if that's the first, she's now followed. Her
// sisters go at the end, where they get no turn until the next moment.
fn replace_with_daughters(
  edit swimmers: List<Swimmer>,
  index: Int,
  take daughters: List<Swimmer>,
  heir: Int,
) {
  swimmers[index] = daughters.remove(heir)
  swimmers.append(daughters)
}

// Some of those beyond the comfortable count swim off, and are returned.
fn Pond.thin_crowd(edit self) -> List<Departure> {
  // Whole families leave, and nothing else happens.
  claim @next_id == old @next_id
    and every gone in result { gone.fate == :left and not is_outgrown(gone.swimmer.globe) }
  claim accounts_for_all(old @swimmers, @swimmers, result, @next_id, @next_id)

  // The followed swimmer stays, as do those who were put back, and enough others for comfort.
  claim identical(@swimmers[0], (old @swimmers)[0])
  claim keeps_those_put_back(old @swimmers, @swimmers, result)
  claim @swimmers.size >= comfortable_count
    or (result.is_empty() and @swimmers.size == old @swimmers.size)

  var departures = List<Departure>()
  for _ in 0..(@swimmers.size - comfortable_count).ceil_div(excess_per_leaver) {
    index = @straggler() else break
    straggler = @swimmers.remove(index)
    departures.push(Departure { swimmer: straggler, fate: :left, seconds: @seconds })
  }

  departures
}

// The swimmer who's furthest from the lamp, of those who may leave. It's none if nobody may.
fn Pond.straggler(self) -> Int? {
  claim if result is some(index) { index > 0 and not @swimmers[index].was_put_back }

  var furthest: Int? = none, distance = -1.0
  for i, swimmer in @swimmers {
    is_followed = i == 0
    if is_followed or swimmer.is_sister_of(@followed()) or swimmer.was_put_back { continue }
    away = swimmer.position.distance_to(@water.lamp)
    if away > distance { (furthest, distance) = (i, away) }
  }

  furthest
}
