// What the page says about who has nodded off.
import ./cast { Volunteer }
import ./timing

// `aim` is who she was aiming for at that moment, and `time` is the clock's, in ticks.
pub data Nod { who: Volunteer, aim: Volunteer, time: Int }

fn listed(people: [Text]) -> Text {
  last = people.last() else return "nobody"
  others = people[..people.size - 1].join(", ")
  if others.is_empty() { last } else { "{others} and {last}" }
}

fn names(people: [Volunteer]) -> Text { listed(people.map(who => "{who.title}")) }

pub fn names_and_times(nods: [Nod]) -> Text {
  listed(nods.map(nod => "{nod.who.title} ({timing.text(timing.tenth_after(nod.time))})"))
}

fn advice(sleepers: [Nod], chosen: Volunteer) -> Text {
  if sleepers.any(nod => nod.who == chosen) {
    "Pick someone else."
  } else {
    "Now for {chosen.title}."
  }
}

// This is none until somebody sleeps. The sleepers are in the order that they nodded off, and
// `chosen` is who she's aiming for now.
pub fn headline(sleepers: [Nod], chosen: Volunteer) -> Text? {
  latest = try sleepers.last()
  strays = sleepers.filter(nod => nod.who != nod.aim).map(nod => nod.who)
  if sleepers.size == Volunteer.all.size {
    "The whole row is asleep, {sleepers.size - strays.size} of them on purpose."
  } else if latest.who != latest.aim {
    "Oops! {latest.who.title} nodded off, and she was aiming for {latest.aim.title}."
  } else if strays.is_empty() {
    "Bravo! {latest.who.title} nodded off, just as she meant. {advice(sleepers, chosen)}"
  } else {
    "{latest.who.title} nodded off, as she meant. But so did {names(strays)}."
  }
}
