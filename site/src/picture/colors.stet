// The colors that the canvases share with the markup around them.
import ../rules/rider_state { State }
import ../rules/riders { Rider }

pub const ink = "#12161d"
pub const chalk = "#f4f1e8"
pub const yellow = "#ffd23f"

// For seconds of easing or waiting.
pub const held_back = "#3d9bff"

pub table jersey(rider: Rider) -> Literal {
  :anders  => "#5fb2ff"
  :bastien => "#ffd23f"
  :camilo  => "#ff7ab8"
  :dario   => "#3fe0c5"
  :eyob    => "#ff8f4d"
  :finn    => "#bda2ff"
}

pub table state_color(state: State) -> Literal {
  :recovering => "#3fb97a"
  :spending   => "#f0a830"
  :cracked    => "#f0484f"
  :dropped    => "#7c8698"
}
