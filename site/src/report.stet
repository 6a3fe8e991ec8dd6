// What the page says about who has nodded off.
import ./cast { Volunteer }

// `aim` is who she was aiming for at that moment.
pub data Nod { who: Volunteer, aim: Volunteer }

pub fn names(people: [Volunteer]) -> Text {
  last = people.last() else return "nobody"
  others = people[..people.size - 1].map(who => who.title).join(", ")
  if others.is_empty() { last.title } else { "{others} and {last.title}" }
}

fn advice(nods: [Nod], chosen: Volunteer) -> Text {
  if nods.any(nod => nod.who == chosen) { "Pick someone else." } else { "Now for {chosen.title}." }
}

// This is none until somebody sleeps. The nods are in the order that they happened, and `chosen` is
// who she's aiming for now.
pub fn headline(nods: [Nod], chosen: Volunteer) -> Text? {
  latest = try nods.last()
  strays = nods.filter(nod => nod.who != nod.aim).map(nod => nod.who)
  if nods.size == Volunteer.all.size {
    "The whole row is asleep, {nods.size - strays.size} of them on purpose."
  } else if latest.who != latest.aim {
    "Oops! {latest.who.title} nodded off, and she was aiming for {latest.aim.title}."
  } else if strays.is_empty() {
    "Bravo! {latest.who.title} nodded off, just as she meant. {advice(nods, chosen)}"
  } else {
    "{latest.who.title} nodded off, as she meant. But so did {names(strays)}."
  }
}
