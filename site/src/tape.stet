// The show's last two minutes, to look back over, to replay and to carry on from.
import ./scene { Scene }
import ./timing { tenth_before, ticks_a_tenth }
import ./watch { ticks_a_second }

// How many tenths of a second she can go back.
const span = 1200

// The same scene always steps the same way, so few need keeping. `stills` has one for each whole
// second and one for each moment at which she changed something, by their times. A scene is kept
// only as the clock leaves it, so it includes all the changes that were made at it.
pub type Tape {
  pub readonly shown: Scene,

  // The present is set aside here while she looks back.
  set_aside: Scene? = none,

  // Whether she has changed the present since its tick.
  is_changed: Bool = false,
  stills: Map<Int, Scene> = Map(),

  // The earliest moment that she can go back to.
  pub readonly first_tenth: Int = 0,
}

pub fn Tape.new(take opening: Scene) -> Tape {
  require opening.time == 0

  Tape { shown: opening }
}

pub fn Tape.is_looking_back(self) -> Bool { @set_aside is not none }

pub fn Tape.present(self) -> read Scene {
  if @set_aside is some(present) { present } else { @shown }
}

// This tenth stands for the present itself, which may be a few ticks later.
pub fn Tape.last_tenth(self) -> Int { tenth_before(@present().time) }

fn second_before(time: Int) -> Int { time - time % ticks_a_second }

// Moves on by a tick, whether that's live or a replay.
pub fn Tape.advance(edit self) {
  if @shown.is_waiting {
    @shown.move_ring()
  } else if not @is_looking_back() {
    @record()
  } else if @shown.time + 1 < @present().time {
    replay(edit @shown, @stills)
  } else {
    @return_to_present()
  }
}

fn Tape.record(edit self) {
  is_whole_second = @shown.time % ticks_a_second == 0
  if is_whole_second or @is_changed { @stills[@shown.time] = @shown }
  @is_changed = false
  @shown.step()
  @first_tenth = max(@first_tenth, tenth_before(@shown.time) - span)
  if is_whole_second {
    oldest = second_before(@first_tenth * ticks_a_tenth)
    @stills.retain((time, _) => time >= oldest)
  }
}

fn replay(edit scene: Scene, stills: Map<Int, Scene>) {
  if stills.get(scene.time + 1) is some(still) { scene = still } else { scene.step() }
}

fn Tape.return_to_present(edit self) {
  if @set_aside.take() is some(present) { @shown = present }
}

// Shows the moment on the tape that's nearest to this one.
pub fn Tape.go_to(edit self, tenth: Int) {
  @return_to_present()
  nearest = max(tenth, @first_tenth)
  if nearest >= @last_tenth() { return }
  time = nearest * ticks_a_tenth
  var scene = @stills.get(second_before(time)) else panic("each second has a still")
  while scene.time < time { replay(edit scene, @stills) }
  @set_aside = replace(edit @shown, scene)
}

// Puts a changed scene in place of the one that's shown, and makes it the present.
pub fn Tape.amend(edit self, take changed: Scene) {
  require changed.time == @shown.time

  if @is_looking_back() { @stills.retain((time, _) => time < changed.time) }
  @set_aside = none
  @is_changed = true
  @shown = changed
}
