// Drawings of the volunteers and the student. Each has the middle of their head at the origin.
// A press finds them by the discs in figures.stet, which have to follow any change of shape here.
import ./cast { Volunteer }
import ./figures { fist_radius, shoulder }
import ./layout { Hanging, floor }
import ./looks { Look }
import ./mind { Mind, swings_to_sleep }

const student = Look {
  color: "#f0c767",
  skin: "#d9a074",
  hair: "#4a2617",
  hairdo: :bob,
  extra: :glasses,
}

const book_thickness = 19.0

// The stool winds up or down to keep its sitter just under the watch.
pub view Sitter(who: Volunteer, hanging: Hanging, state: Mind) {
  live look = looks.of(who)
  live head = figures.sitter_head(hanging)
  live ground = floor - @head.y

  <g
    id="sitter-{who.name}"
    class="sitter"
    class.asleep={state.is_asleep()}
    transform="translate({@head.text()})"
  >
    <path class="stool" d="M 0 64 V {@ground - 9.0} m -14 9 q 4 -9 14 -9 q 10 0 14 9"/>
    <rect class="cushion" x="-23" y="59" width="46" height="8" rx="4"/>
    <Body look={@look}/>
    <path class="arms" d="M -15 33 Q -20 52 -4 54 M 15 33 Q 20 52 4 54"/>
    <ellipse cy="54" rx="7" ry="4" fill={@look.skin}/>
    <Head look={@look} gaze={gaze(hanging)} drowsiness={F64(state.streak) / F64(swings_to_sleep)}/>
    if state.is_asleep() {
      for i in 0..3 {
        <text class="snore" x="22" y="-8" style.animation-delay="{-i}s">"z"</text>
      }
    } else if state.streak > 0 {
      <circle cy="41" r="11" class="rosette"/>
      <text class="streak" y="46.5">"{state.streak}"</text>
    }
  </g>
}

// She stands on her textbooks.
pub view Student(hanging: Hanging, is_holding: Bool) {
  live head = figures.student_head(hanging)
  live arm = figures.arm(hanging, is_holding)
  live wrist = @arm.wrist

  <g id="student" transform="translate({@head.text()})">
    <Books top={89.0} bottom={floor - @head.y}/>
    <path
      class="sleeves"
      d="M -14 31 Q -42 42 -19 54 M {shoulder.text()} Q {@arm.elbow.text()} {@wrist.text()}"
    />
    <Body look={student}/>
    <circle cx="-19" cy="54" r="5" fill={student.skin}/>
    <circle
      cx={@wrist.x}
      cy={@wrist.y}
      r={if is_holding { fist_radius } else { 5.0 }}
      fill={student.skin}
    />
    <Head look={student} gaze={gaze(hanging)} drowsiness={0.0}/>
  </g>
}

// How far the pupils turn to follow the watch.
fn gaze(hanging: Hanging) -> F64 {
  (2.8 * ((hanging.center().x - hanging.rest.x) / 24.0).tanh()).round_to(1)
}

view Books(top: F64, bottom: F64) {
  live count = ((bottom - top) / book_thickness).ceil().to_int_clamped()

  for i in 0..@count {
    base = bottom - F64(i) * book_thickness
    thickness = min(book_thickness, base - top)
    left = -33.0 + F64(i * 7 % 11 - 5)
    <rect
      class="book cover-{i * 3 % 5}"
      x={left}
      y={base - thickness}
      width="66"
      height={thickness}
      rx="3"
    />
    <path class="gilt" d="M {left + 9.0} {base} v {-thickness} m 48 0 v {thickness}"/>
  }
}

view Body(look: Look) {
  <path class="legs" d="M -8 60 V 83 M 8 60 V 83"/>
  <path class="shoes" d="M -8 85 h -5 M 8 85 h 5"/>
  <path d="M -19 62 V 38 Q -19 22 0 21 Q 19 22 19 38 V 62 Z" fill={look.color}/>
  <path class="collar" d="M -10 21 L -6 30 L 0 24 L 6 30 L 10 21 Z"/>
}

// `drowsiness` goes from 0 to 1, and is how far the eyelids have fallen.
view Head(look: Look, gaze: F64, drowsiness: F64) {
  <g class="head">
    <path class="hair" d={looks.hair_behind(look.hairdo)} fill={look.hair}/>
    <circle r="22" fill={look.skin}/>
    <path class="cheeks" d="M -14 8 h 1 M 14 8 h -1"/>
    for side in [-1, 1] {
      <g transform="translate({F64(side) * 8.5} -2)">
        <Eye skin={look.skin} gaze={gaze} drowsiness={drowsiness}/>
        if look.extra == :glasses { <circle class="line" r="7.8"/> }
      </g>
    }
    if drowsiness < 0.5 {
      <path class="line" d="M -5 12.5 q 5 4.5 10 0"/>
    } else {
      <ellipse class="mouth" cy="14" rx="3" ry={3.5 * drowsiness}/>
    }
    if look.extra == :mustache {
      <path d="M 0 7 q -7 -3 -13 5 q 8 3 13 -2 q 5 5 13 2 q -6 -8 -13 -5 Z" fill={look.hair}/>
    }
    <path class="hair" d={looks.hair_in_front(look.hairdo)} fill={look.hair}/>
  </g>
}

view Eye(skin: Literal, gaze: F64, drowsiness: F64) {
  if drowsiness < 1.0 {
    <circle r="6" fill="white"/>
    <circle class="pupil" cx={gaze} cy={-2.2 + 4.5 * drowsiness} r="2.9"/>
    if drowsiness > 0.0 {
      <rect x="-6.5" y="-6.5" width="13" height={2.0 + 7.0 * drowsiness} fill={skin}/>
      <path class="line" d="M -5.5 {-4.5 + 7.0 * drowsiness} h 11"/>
    }
  } else {
    <path class="line" d="M -5 1 q 5 5 10 0"/>
  }
}
