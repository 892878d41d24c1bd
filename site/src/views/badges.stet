// Small pieces that several parts of the page show.
import ../picture/colors { jersey }
import ../rules/riders { Rider }

pub view Jersey(rider: Rider) {
  <span class="jersey" aria-hidden="true" style.background-color={jersey(rider)}>
    {rider.initial()}
  </span>
}
