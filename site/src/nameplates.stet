// The names along the front of the stage, with a lamp for each wide swing in a row.
import ./cast { Volunteer }
import ./layout { Layout }
import ./looks
import ./mind { Mind, swings_to_sleep }

pub view Nameplate(who: Volunteer, plan: Layout, state: Mind, is_chosen: Bool) {
  <g
    id="plate-{who.name}"
    class.chosen={is_chosen}
    class.crowded={plan == :narrow}
    transform="translate({plan.name_at(who).text()})"
    fill={looks.of(who).color}
  >
    if is_chosen { <rect x="-34" y="-18" width="68" height="23" rx="11.5"/> }
    <text>{who.title}</text>
    // On a phone there's no room for the lamps.
    if plan == :wide {
      for i in 0..swings_to_sleep {
        <rect
          class="lamp"
          class.lit={i < state.streak}
          x={F64(i) * 6.5 - 31.5}
          y="9"
          width="4.5"
          height="10"
          rx="2"
        />
      }
    }
  </g>
}
