import test_tabs { wait }
import ./cast { Volunteer }
import ./chain { Length }
import ./cord { Knot, Tension }
import ./experiments { Experiment }
import ./helpers { clock, open_page, sway }

type Place = Int where -22 <= it <= 22
type Tempo = Int where 50 <= it <= 160

type Change =
  | aim(Volunteer)
  | chain(Knot, Length)
  | tighten(Tension)
  | lead(Place)
  | sway(Tempo)
  | let_go
  | wake

fn changed(take scene: Scene, change: Change) -> Scene {
  match change {
    :aim(who) => scene.choose(who)
    :chain(knot, length) => scene.set_length(knot, length)
    :tighten(tension) => scene.set_tension(tension)
    :lead(place) => scene.set_grip(:led(F64(place)))
    :sway(tempo) => scene.set_grip(:steady(tempo))
    :let_go => scene.set_grip(:open)
    :wake => scene.wake_chosen()
  }

  scene
}

// Scenes have a part that's only for proofs, so `==` can't compare them whole.
fn expect_same(a: Scene, b: Scene) {
  expect (a.time, a.chosen, a.tempo, a.experiment) == (b.time, b.chosen, b.tempo, b.experiment)
  expect a.guide_phase == b.guide_phase and a.motion == b.motion
  expect a.show.cord == b.show.cord and a.show.sleepers == b.show.sleepers
  expect a.show.hand.grip == b.show.hand.grip and a.show.hand.offset == b.show.hand.offset
  expect a.show.hand.trace == b.show.hand.trace
  expect Volunteer.all.all(who => a.show.mind_of(who) == b.show.mind_of(who))
}

// The model keeps no scenes. It notes what she did and when, and acts it all out from the start.
data Diary { changes: List<(Int, Change)> = [], present: Int = 0, shown: Int = 0, latest: Int = 0 }

fn Diary.act_out(self, take scene: Scene) -> Scene {
  for (time, change) in @changes.filter(((time, _)) => time <= @shown) {
    while scene.time < time { scene.step() }
    scene = changed(scene, change)
  }

  while scene.time < @shown { scene.step() }
  scene
}

// Each time that someone's eyes close, up to the present.
fn Diary.nods(self, take scene: Scene) -> List<(Volunteer, Int)> {
  var nods = List<(Volunteer, Int)>()
  for now in 0..@present {
    for (time, change) in @changes {
      if time == now { scene = changed(scene, change) }
    }

    were_asleep = Volunteer.all.map(who => scene.show.mind_of(who).is_asleep())
    scene.step()
    for seat, who in Volunteer.all {
      if scene.show.mind_of(who).is_asleep() and not were_asleep[seat] { nods.push((who, now + 1)) }
    }
  }

  nods
}

type Ticks = Int where 0 <= it <= 300
type Tenths = Int where -2 <= it <= 30
type Step = run(Ticks) | back(Tenths) | change(Change)

fn opening(experiment: Experiment) -> Scene {
  var scene = Scene()
  scene.begin(experiment)
  scene
}

fn follow_diary(experiment: Experiment, steps: [Step], long_run: Int = 0) {
  var tape = Tape(opening(experiment)), diary = Diary {}
  for step in steps {
    match step {
      :run(ticks) => {
        for _ in 0..ticks + long_run { tape.advance() }
        diary.shown += ticks + long_run
        diary.present = max(diary.present, diary.shown)
        diary.latest = max(diary.latest, diary.present)
      }
      :back(tenths) => {
        wanted = diary.present / 24 - tenths - long_run / 6
        tape.go_to(wanted)
        reached = max(wanted, max(diary.latest / 24 - 1200, 0))
        diary.shown = if reached >= diary.present / 24 { diary.present } else { reached * 24 }
      }
      :change(change) => {
        tape.amend(changed(tape.shown, change))
        diary.changes.retain(((time, _)) => time <= diary.shown)
        diary.changes.push((diary.shown, change))
        diary.present = diary.shown
      }
    }

    expect_same(tape.shown, diary.act_out(opening(experiment)))
    expect tape.is_looking_back() == (diary.shown < diary.present)
    expect tape.first_tenth == max(diary.latest / 24 - 1200, 0)
    expect tape.last_tenth() == diary.present / 24
    expect tape.marks.map(nod => (nod.who, nod.time))
      == diary.nods(opening(experiment)).filter(((_, time)) => time > (tape.first_tenth - 1) * 24)
  }
}

test "a tape shows what acting out her changes from the start would" (
  experiment: Experiment,
  steps: [Step; 12],
) {
  set_time_limit(2m)
  follow_diary(experiment, steps)
}

// Each run is over half a minute, and each look goes back two minutes and more.
test "so does one that has forgotten its start, right up to its oldest moment" {
  set_time_limit(2m)
  steps: List<Step> = [
    :run(0), :change(:tighten(2)), :run(7), :change(:lead(9)), :run(100), :change(:sway(81)),
    :run(11), :run(250), :back(-2), :back(0), :back(30), :run(0), :change(:let_go), :back(0),
    :change(:chain(4, 30)), :back(0), :run(5), :back(0), :run(300),
  ]

  follow_diary(:two_rhythms, steps, long_run: 30 * 240)
}

// Each run is 25 seconds or so, and each look goes back about 100.
test "wakings are replayed, and each nod is kept until it's dropped or too old" {
  set_time_limit(2m)
  steps: List<Step> = [
    :run(7), :change(:wake), :change(:aim(:ada)), :change(:wake), :run(0), :change(:wake), :run(0),
    :back(0), :run(100), :change(:aim(:leon)), :change(:wake), :run(0), :change(:wake), :run(0),
    :run(0), :run(0), :run(0), :back(30), :change(:wake), :run(0),
  ]

  follow_diary(:all_alike, steps, long_run: 25 * 240)
}

test "catching the watch and letting go at one moment is replayed, though her hold ends as it was" {
  follow_diary(:back_and_forth, [
    :run(100), :change(:lead(3)), :change(:let_go), :run(100), :back(6), :run(100),
  ])
}

test "a tape keeps at most a scene for each tick of 122 seconds, however much she changes" {
  set_time_limit(2m)
  var tape = Tape(opening(:all_alike))
  for _ in 0..130 * 240 {
    tape.amend(changed(tape.shown, :lead(-9)))
    tape.amend(changed(tape.shown, :lead(9)))
    tape.advance()
    expect tape.stills.size <= 122 * 240
  }
}

test "memory doesn't grow once the slider is full" with test_tabs {
  set_time_limit(5m)
  tab = open_page()
  tab.set_frame_rate(4)
  tab.click("Fast")
  tab.click("All alike")
  var sizes = List<Int>()
  for seconds in [150, 60] {
    for round in 0..seconds / 10 {
      tab.type("Tightness", "{5 + round % 2}")
      wait(2.5s)
    }

    sizes.push(tab.memory())
  }

  // A minute's scenes take some 300 KB.
  expect clock(tab) > 200.0 and sizes[1] - sizes[0] < 30_000
}
