// The stage, put together from its drawings.
import ./cast { Volunteer }
import ./cord { middle }
import ./dragging
import ./guide { Guide }
import ./keys
import ./layout { Layout, floor, gold_size, height }
import ./looks
import ./nameplates { Nameplate }
import ./people { Sitter, Student }
import ./rigging { PocketWatch, Rope, Sparks, WideMarks }
import ./show { Show }
import ./theater

pub view Stage(plan: Layout) {
  // The stage changes the show only by way of these, whose claims say what they leave alone.
  claim never uses Show.set_grip except [
    dragging.press,
    dragging.move,
    dragging.release,
    keys.obey_key,
  ]

  // Nor does it ever start a new show.
  claim before Show.new() { false }

  live hangings = plan.hang(theater.show.cord)

  <svg
    id="stage"
    class.narrow={plan == :narrow}
    class.paused={theater.is_paused}
    viewBox="0 0 {plan.width} {height}"
    role="application"
    aria-label="The stage. The left and right arrows or the digits 1 to 9 sway the gold watch, Space lets go, and P pauses or plays."
    tabindex="0"
    on.pointerdown={dragging.press(event, plan)}
    on.pointermove={dragging.move(event, plan)}
    on.pointerup={dragging.release(event)}
    on.pointercancel={dragging.release(event)}
    on.keydown={keys.press(event)}
  >
    <Boards width={plan.width}/>
    for who in Volunteer.all {
      state = theater.show.mind_of(who)
      <Sitter who={who} hanging={@hangings[who.knot]} state={state}/>
      <Nameplate who={who} plan={plan} state={state} is_chosen={who == theater.chosen}/>
    }
    <Student hanging={@hangings[middle]} is_holding={theater.is_holding}/>
    <Rope plan={plan} hangings={@hangings}/>
    <Sparks hangings={@hangings} currents={theater.motion.currents}/>
    for who in Volunteer.all {
      hanging = @hangings[who.knot]
      <g id="marks-{who.name}"><WideMarks pivot={hanging.pivot} drop={hanging.drop}/></g>
      <PocketWatch id="watch-{who.name}" hanging={hanging} size={1.0} color={looks.of(who).color}/>
    }
    <Guide own={@hangings[middle]}/>
    <PocketWatch id="watch-own" hanging={@hangings[middle]} size={gold_size} color="#f0c767"/>
    if theater.is_paused {
      <text id="paused" x={plan.width / 2.0} y="31">"Paused"</text>
    }
    <rect
      class="handle"
      x={plan.width / 2.0 - plan.grip_margin()}
      width={plan.grip_margin() * 2.0}
      height={height}
    />
  </svg>
}

view Boards(width: F64) {
  <rect class="boards" y={floor - 22.0} width={width} height="36"/>
  <ellipse class="pool" cx={width / 2.0} cy={floor - 3.0} rx="150" ry="14"/>
  <rect class="apron" y={floor + 14.0} width={width} height={height - floor}/>
  <rect class="trim" y={floor + 13.0} width={width} height="2"/>
}
