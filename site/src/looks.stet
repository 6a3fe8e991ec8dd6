// What each volunteer looks like. The paths go round a head of radius 22 at the origin.
import ./cast { Volunteer }

pub type Hairdo = bun | bob | long | curls | quiff | bald | bowler

pub table hair_behind(hairdo: Hairdo) -> Str {
  :bun    => "M 8 -22 a 10 10 0 1 1 12 12 Z"
  :bob    => "M -27 18 C -36 -39 36 -39 27 18 Z"
  :long   => "M -26 36 C -40 -45 40 -45 26 36 Q 12 40 12 10 H -12 Q -12 40 -26 36 Z"
  :curls  => "M -20 12 a 9 9 0 0 1 -7 -15 a 9 9 0 0 1 7 -15 a 9 9 0 0 1 13 -7 a 9 9 0 0 1 14 0 a 9 9 0 0 1 13 7 a 9 9 0 0 1 7 15 a 9 9 0 0 1 -7 15 Z"
  :quiff  => ""
  :bald   => "M -19 8 c -13 -2 -12 -21 3 -23 Z M 19 8 c 13 -2 12 -21 -3 -23 Z"
  :bowler => ""
}

pub table hair_in_front(hairdo: Hairdo) -> Str {
  :bun    => "M -23 2 C -27 -32 27 -32 23 2 Q 17 -14 2 -16 Q -16 -13 -23 2 Z"
  :bob    => "M -22 -8 C -17 -30 17 -30 22 -8 Q 0 -15 -22 -8 Z"
  :long   => "M -23 0 C -25 -31 25 -31 23 -2 Q 0 -10 -8 -18 Q -14 -8 -23 0 Z"
  :curls  => "M -20 -12 Q 0 -36 20 -12 q -7 3 -10 -3 q -5 5 -10 0 q -5 5 -10 0 q -3 6 -10 3 Z"
  :quiff  => "M -22 -1 C -29 -26 -5 -30 20 -27 Q 19 -22 17 -20 Q 25 -14 22 -1 L 17 -13 Q -2 -11 -16 -14 Z"
  :bald   => ""
  :bowler => "M -28 -12 q -2 -6 9 -5 C -19 -36 19 -36 19 -17 q 11 -1 9 5 Z"
}

pub type Extra = nothing | glasses | mustache

// `color` is worn by the volunteer, their watch and their marks on the charts.
pub data Look { color: Literal, skin: Literal, hair: Literal, hairdo: Hairdo, extra: Extra }

fn dress(color: Literal, skin: Literal, hair: Literal, hairdo: Hairdo, extra: Extra) -> Look {
  Look { color, skin, hair, hairdo, extra }
}

pub table of(who: Volunteer) -> Look {
  :ada   => dress("#ff8f7a", "#f5cfb0", "#a8512b", :bun, :nothing)
  :basil => dress("#7fb7ff", "#f0c3a2", "#e6e0da", :bald, :mustache)
  :cora  => dress("#7fdca4", "#a9714b", "#241a20", :curls, :nothing)
  :dev   => dress("#ffab5e", "#c68e62", "#201822", :quiff, :glasses)
  :edith => dress("#c9a6ff", "#f7d8c2", "#cfcbd6", :bun, :glasses)
  :felix => dress("#b8dd6b", "#f6cdb0", "#dc7a30", :quiff, :nothing)
  :greta => dress("#ff9ec7", "#f8d9bd", "#e8c46e", :long, :nothing)
  :hugo  => dress("#a3aeff", "#e2b088", "#3a3040", :bowler, :mustache)
  :iris  => dress("#5fdcd6", "#b98058", "#2a1c24", :long, :nothing)
  :jonah => dress("#e8d9bd", "#96613f", "#d8d2cc", :bald, :glasses)
  :kiko  => dress("#ff7585", "#f2d2ac", "#1d1926", :bob, :nothing)
  :leon  => dress("#ee9bf2", "#dba57c", "#7a4a2c", :curls, :mustache)
}
