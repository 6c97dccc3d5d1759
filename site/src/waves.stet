// How one race's field is divided into waves, and when each wave crosses the start line.
import json { Json }
import ./runner { seconds_per_tick }
import ./track { Course }

pub const most_waves = 6
pub const least_size = 1000
pub const latest_gun = 120
pub const ticks_per_minute = 60 / seconds_per_tick

// Minutes since the roads were closed.
pub type Gun = Int where 0 <= it <= latest_gun

pub type WaveSize = Int where least_size <= it <= 60_000

pub data Wave { size: WaveSize, gun: Gun }

// The list is in order of seeding, so its first wave has the fastest runners, whenever it starts.
pub type Waves { pub readonly entrants: WaveSize, pub readonly list: List<Wave> }
  claim 1 <= @list.size <= most_waves
  // However the waves are changed, they have a place for every entrant and no more.
  claim @list.sum(wave => wave.size) == @entrants

pub Waves is Json

pub fn Waves.mass_start(entrants: WaveSize) -> Waves {
  Waves { entrants, list: [Wave { size: entrants, gun: 0 }] }
}

pub fn Waves.set_gun(edit self, index: Size, gun: Gun) {
  require index < @list.size
  claim @entrants == old @entrants

  @list[index].gun = gun
}

// Trades runners with the next wave, or with the one before if it's the last. It gets as near to
// `size` as it can without leaving that neighbor too small.
pub fn Waves.resize(edit self, index: Size, size: WaveSize) {
  require index < @list.size
  claim @entrants == old @entrants

  if @list.size == 1 { return }
  neighbor = @neighbor(index)
  both = @list[index].size + @list[neighbor].size
  @list[index].size = min(size, both - least_size)
  @list[neighbor].size = both - @list[index].size
}

// The most runners that `resize` would give a wave.
pub fn Waves.largest(self, index: Size) -> Int {
  if @list.size == 1 { return @entrants }
  @list[index].size + @list[@neighbor(index)].size - least_size
}

fn Waves.neighbor(self, index: Size) -> Int {
  if index + 1 < @list.size { index + 1 } else { index - 1 }
}

pub fn Waves.can_split(self, index: Size) -> Bool {
  @list.size < most_waves and @list[index].size >= 2 * least_size
}

// Makes a new wave of this one's slower half, to start ten minutes after it.
pub fn Waves.split(edit self, index: Size) {
  require index < @list.size
  claim @entrants == old @entrants

  if not @can_split(index) { return }
  Wave { size, gun } = @list[index]
  slower = size / (2 * least_size) * least_size
  @list[index].size = size - slower
  @list.insert(index + 1, Wave { size: slower, gun: min(gun + 10, latest_gun) })
}

// Gives a wave's runners to its neighbor.
pub fn Waves.remove(edit self, index: Size) {
  require index < @list.size
  claim @entrants == old @entrants

  if @list.size == 1 { return }
  @list[@neighbor(index)].size += @list[index].size
  _ = @list.remove(index)
}

// The ticks in which a wave crosses the line, which don't include `to`.
pub data Slot { wave: Size, from: Int, to: Int }

// The tick at which the runner at `place` in the slot's wave, counting from 0, is due at the line.
pub fn Slot.due(self, place: Size, per_minute: Int) -> Int {
  require per_minute > 0

  // It's `place ÷ per_minute` minutes after the wave goes, rounded down to a whole tick.
  claim (result - @from) * per_minute <= place * 30 < (result - @from + 1) * per_minute

  // The wave's first minute has its first `per_minute` runners, the next has the next, and so on.
  claim result >= @from and (result - @from) / ticks_per_minute == place / per_minute

  // Nobody is due after the end of a slot that's long enough for them.
  claim if (@to - @from) * per_minute > place * ticks_per_minute { result < @to }

  @from + place * ticks_per_minute / per_minute
}

// A wave never comes to the line in a rush. No tick has more of its runners than a thirtieth of a
// minute's, rounded up, and nobody is due before someone who stands in front of them.
pub proof fn line_is_never_rushed(slot: Slot, front: Size, back: Size, per_minute: Int) {
  require per_minute > 0 and front <= back and slot.from <= u32.max_value()
  claim slot.due(front, per_minute) <= slot.due(back, per_minute)
  claim if back - front >= per_minute.ceil_div(30) {
    slot.due(front, per_minute) < slot.due(back, per_minute)
  }
}

// The gun for a wave that has been dragged by `ticks` along the timeline. The wave was drawn at the
// tick when it `goes`, which is after its `gun` if it has to wait for the line.
pub fn gun_after_drag(gun: Gun, goes: Int, ticks: Int) -> Gun {
  require goes >= gun * ticks_per_minute

  // A gun never moves against the drag, and less than half a minute doesn't move it at all.
  claim if ticks < 15 { result <= gun }
  claim if ticks > -15 { result >= gun }

  // A wave that's dragged later, or to before its gun, gets the minute where it's dropped.
  spec dropped = (goes + ticks).clamp(0, 120 * 30)
  claim if ticks >= 15 or dropped < gun * 30 { (result * 30 - dropped).abs() <= 15 }
  claim if ticks < 15 and dropped >= gun * 30 { result == gun }

  half_minute = ticks_per_minute / 2
  nearest = ((goes + ticks + half_minute) / ticks_per_minute).clamp(0, latest_gun)
  if ticks >= half_minute { nearest } else { min(nearest, gun) }
}

// Each wave's turn at a line that lets `per_minute` runners through, from the earliest to the
// latest. A wave goes at its gun, or as soon after that as the wave in front has cleared the line.
pub fn Waves.slots(self, per_minute: Int) -> List<Slot> {
  require per_minute > 0
  claim @is_timetable(result, per_minute)

  var slots = List<Slot>()
  order = List.filled_by(@list.size, k => k).sorted_by(k => @list[k].gun)
  for done, index in order {
    invariant slots.map(slot => slot.wave) == order[..done]

    wave = @list[index]
    from = max(wave.gun * ticks_per_minute, slots.last()?.to else 0)
    ticks = (wave.size * ticks_per_minute).ceil_div(per_minute)
    slots.push(Slot { wave: index, from, to: from + ticks })
  }

  slots
}

// The one right answer for `slots`. Each wave goes as soon as its gun and the wave in front allow,
// and takes size ÷ `per_minute` minutes, rounded up to a whole tick. A minute has 30 ticks.
pub spec fn Waves.is_timetable(self, slots: [Slot], per_minute: Int) -> Bool {
  is_permutation(slots.map(slot => slot.wave), range_list(0, @list.size))
    and every k, slot in slots {
      wave = @list[slot.wave]
      ticks = slot.to - slot.from
      slot.from == max(wave.gun * 30, if k == 0 { 0 } else { slots[k - 1].to })
        and (ticks - 1) * per_minute < wave.size * 30 <= ticks * per_minute
        and (k == 0 or @goes_before(slots[k - 1].wave, slot.wave))
    }
}

// Of two waves with the same gun, the one that's seeded faster goes first.
spec fn Waves.goes_before(self, a: Size, b: Size) -> Bool {
  @list[a].gun < @list[b].gun or (@list[a].gun == @list[b].gun and a < b)
}

// How far through the field, from 0 to 100, a wave's middle runner is seeded.
pub fn Waves.percentile(self, index: Size) -> Int {
  (@list[..index].sum(wave => wave.size) + @list[index].size / 2) * 100 / @entrants
}

pub const wave_ids = 2 * most_waves

// It tells a wave from every other, in either race.
pub type WaveId = Int where 0 <= it < wave_ids

pub fn id_of(course: Course, index: Size) -> WaveId {
  require index < most_waves
  claim result / 6 == Int(course) and result % 6 == index

  WaveId(Int(course) * most_waves + index)
}

pub fn letter(index: Size) -> Text { "{Char(u8('A' + index))}" }
