// A ring that keeps the chosen volunteer's rhythm, for the hand to follow.
import ./hand { steady_width }
import ./layout { Hanging }
import ./looks
import ./theater

pub view Guide(own: Hanging) {
  live offset = steady_width * theater.guide_phase.sin()
  live ring = Hanging {
    ..own,
    pivot: own.rest,
    angle: @offset / F64(theater.show.own_watch().length),
  }

  if theater.show.hand.grip is :open | :led(_)
      and not theater.show.mind_of(theater.chosen).is_asleep() {
    <circle
      id="guide"
      class.idle={not theater.is_holding}
      r="28"
      transform="translate({@ring.center().text()})"
      style.color={looks.of(theater.chosen).color}
    />
  }
}
