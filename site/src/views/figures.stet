// The small drawings that a scene is made of. Each stands on the ground at its origin, facing left.
import ../line { Person }
import ../side { Side }

pub table side_class(side: Side?) -> Literal {
  some(:you)   => "you"
  some(:rival) => "rival"
  none         => "stranger"
}

// Your clients wear caps and the rival's wear top hats, so that color isn't the only difference.
pub view Figure(person: Person, skin: Int, is_leaving: Bool) {
  <g class.leaving={is_leaving}>
    <ellipse class="shadow" rx="13" ry="2.5"/>
    <path class="legs" d="M-4 -12 V-1.5 H-7 M4 -12 V-1.5 H1"/>
    <path class="coat" d="M-12 -10 L-10 -28 Q-9 -36 0 -36 Q9 -36 10 -28 L12 -10 Z"/>
    <path class="arm" d="M2 -28 Q5 -20 -2 -17"/>
    <g class="skin-{skin}">
      <circle cy="-44" r="9"/>
      <circle cx="-9" cy="-43" r="2"/>
    </g>
    <circle class="eye" cx="-4.5" cy="-44.5" r="1.1"/>
    match person.side {
      some(:you) => <path class="coat" d="M-16 -47 Q-15 -50 -9 -50 Q-7 -57 1 -57 Q10 -56 10 -47 Z"/>
      some(:rival) => {
        <path class="hat" d="M-13 -48 V-51 H-7 L-8 -66 H8 L7 -51 H13 V-48 Z"/>
        <rect class="coat" x="-7.2" y="-55" width="14.4" height="4"/>
      }
      none => <path class="hair" d="M-9 -48 Q-4 -57 5 -53 Q13 -48 8 -39 Q3 -42 2 -48 Z"/>
    }
    if is_leaving {
      <rect class="parcel" x="-17" y="-26" width="15" height="12" rx="1.5"/>
      <path class="parcel" d="M-9.5 -26 v12 M-17 -20 h15"/>
    } else {
      for count in 0..Int(person.excuses) { <Excuse height={60 - count * 16}/> }
    }
  </g>
}

view Excuse(height: Int) {
  <g class="excuse" transform="translate(21 {-height})">
    <path d="M-4 -6 H4 Q8 -6 8 -2 V2 Q8 6 4 6 H-3 L-9 9 L-8 3 V-2 Q-8 -6 -4 -6 Z"/>
    <text y="3.6">"!"</text>
  </g>
}

pub view Suitcase() {
  <g class="suitcase">
    <path class="handle" d="M-4 -13 V-17 H4 V-13"/>
    <rect x="-9" y="-13" width="18" height="13" rx="2.5"/>
    <path class="straps" d="M-4.5 -13 V0 M4.5 -13 V0"/>
  </g>
}

pub view Coin(tip: Int) {
  <g class="coin">
    <circle r="10"/>
    <text y="4">"{tip}"</text>
  </g>
}
