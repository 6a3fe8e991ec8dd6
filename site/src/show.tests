import ./experiments
import ./prediction { predict }
import ./spectrum { analyze }
import ./watch { ticks_a_second }

fn run(edit show: Show, seconds: Int) {
  for _ in 0..seconds * ticks_a_second { show.step() }
}

fn sleepers(show: Show) -> List<Volunteer> {
  Volunteer.all.filter(who => show.mind_of(who).is_asleep())
}

fn predicted(show: Show) -> Volunteer? { predict(analyze(show.hand.trace), show.cord).sleeper() }

fn swayed_at(rhythm: chain.Rhythm, seconds: Int) -> Show {
  var show = Show()
  show.set_grip(:steady(rhythm))
  run(edit show, seconds)
  show
}

test "each volunteer's own rhythm predicts them, and puts them alone to sleep" {
  who = Volunteer.all[each(0..seats)]
  show = swayed_at(chain.rhythm(who.first_length), 30)
  expect predicted(show) == who
  expect sleepers(show) == [who]
}

// Edith's chain prefers 80.7 swings a minute, and Leon's 86.3.
test "a rhythm that no chain has predicts the nearest" {
  expect predicted(swayed_at(83, 9)) == :edith
  expect predicted(swayed_at(84, 9)) == :leon
  expect predicted(swayed_at(40, 9)) == :jonah
  expect predicted(swayed_at(400, 9)) == :felix
}

test "a real sway that's slower than 40 predicts nobody" {
  for rhythm in 30..40 { expect predicted(swayed_at(rhythm, 9)) is none }
}

// Jerks the hand from side to side for eight seconds, as the arrow keys do.
fn jerked_at(swings_a_minute: Int) -> Show {
  var show = Show()
  for i in 0..8 * ticks_a_second {
    swing = i * swings_a_minute / (60 * ticks_a_second)
    show.set_grip(:led(if swing % 2 == 0 { -14.0 } else { 14.0 }))
    show.step()
  }

  show
}

// These limits come from what fingers can do, and not from what the spectrum measures.
test "any jerking of up to 19 a second is found at its own rhythm" {
  for rhythm in 60..=19 * 60 by 10 {
    found = analyze(jerked_at(rhythm).hand.trace).strongest() else panic("{rhythm} isn't found")

    // The sharp corners add faint rhythms, which can drag the peak a little.
    expect (found - rhythm).abs() <= 2
  }
}

test "any jerking that's too fast for every chain, up to 30 a second, predicts the shortest" {
  for rhythm in 140..=30 * 60 by 10 { expect predicted(jerked_at(rhythm)) == :felix }
}

test "the prediction follows a chain that's changed, and a tie goes to the left" {
  var show = swayed_at(93, 9)
  expect predicted(show) == :iris
  show.set_length(Volunteer.cora.knot, 41)
  expect predicted(show) == :cora
}

test "a still hand predicts nobody, and nobody sleeps" {
  var show = Show()
  run(edit show, 20)
  expect predicted(show) is none
  expect sleepers(show).is_empty()
}

test "a watch that's let go and caught again doesn't jump" {
  var show = swayed_at(93, 3)
  show.set_grip(:open)
  run(edit show, 2)
  offset = show.own_watch().offset
  show.set_grip(:led(offset))
  show.step()
  expect show.own_watch().offset == offset
}

test "those who are woken stay awake" {
  var show = swayed_at(93, 30)
  show.wake_everyone()
  run(edit show, 20)
  expect sleepers(show).is_empty()
}

fn crowd_asleep() -> Show {
  var show = experiments.set_up(:all_alike)
  for time in 1..=25 * ticks_a_second { show.step(time: time) }
  expect sleepers(show).size == seats
  show
}

test "waking any one of a sleeping row leaves the other eleven as they were" {
  before = crowd_asleep()
  for who in Volunteer.all {
    var show = copy before
    show.wake_one(who)
    expect show.mind_of(who) == Mind() and show.watch_of(who) == Watch { length: 36 }
    expect show.own_watch() == before.own_watch() and show.hand.grip == :steady(93)
    for other in Volunteer.all.filter(other => other != who) {
      expect show.mind_of(other) == before.mind_of(other)
      expect show.watch_of(other) == before.watch_of(other)
    }

    place = before.sleepers.find_where(nod => nod.who == who) else panic("everyone has nodded")
    expect show.sleepers == before.sleepers[..place] + before.sleepers[place + 1..]
  }
}

test "one who's woken needs ten new wide swings, and then goes last with a new aim and time" {
  var show = crowd_asleep()
  first = show.sleepers[0].who
  show.wake_one(first)
  var counts: List<Int> = [0]
  for _ in 0..30 * ticks_a_second {
    show.step(aim: :kiko, time: 9999)
    if counts.last() != show.mind_of(first).streak { counts.push(show.mind_of(first).streak) }
  }

  expect counts == [0, 1, 2, 3, 4, 5, 6, 7, 8, 9, 10]
  expect show.sleepers.size == seats
    and show.sleepers.last() == Nod { who: first, aim: :kiko, time: 9999 }
}

test "waking everyone just after one person leaves the cord at rest" {
  var show = crowd_asleep()
  show.wake_one(:dev)
  show.wake_everyone()
  expect show.cord.drawn_tugs().all(tug => tug == 0.0)
}
