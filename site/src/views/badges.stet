// Small pieces that several parts of the page show.
import icons { Icon }
import ../picture/colors { jersey }
import ../rules/courses { Medal }
import ../rules/riders { Rider }
import ../rules/road { Wind }

pub view Jersey(rider: Rider) {
  <span class="jersey" aria-hidden="true" style.background-color={jersey(rider)}>
    {rider.initial()}
  </span>
}

// The arrow points the way that the wind blows, for a team that's riding to the right.
pub view WindArrow(wind: Wind) {
  degrees = F64(wind.from.across).atan2(F64(-wind.from.along)).to_degrees().round()

  <svg class="wind-arrow" viewBox="-10 -10 20 20" aria-hidden="true">
    <path d="M-7 0H7M2 -5L7 0L2 5" transform="rotate({degrees})"/>
  </svg>
}

pub view MedalIcon(medal: Medal) {
  <span class="medal medal-{medal.name}"><Icon name={icons.medal}/></span>
}
