// How to play, briefly for a newcomer and in full for whoever asks.
import icons { Icon }
import widgets/dialog { Dialog }

pub view Briefing() {
  <p class="briefing">
    <strong>"Plan each stretch, then watch the team ride it. "</strong>
    "The leader fights the wind while the others shelter, and the clock stops on your fourth rider."
  </p>
}

pub view HelpButton() {
  var is_open = false

  <button class="small ghost" on.click={@is_open = true}>
    <Icon name={icons.info}/>"How to play"
  </button>
  if @is_open {
    <Dialog class="help" aria-label="How to play" on.close={@is_open = false}>
      <h2 tabindex="-1" autofocus>"How to play"</h2>
      <Topic title="Four riders count">
        "The team's time is its fourth finisher's, so you can use two riders up. "
        "Once they start, they follow your plan to the letter, and wait only if it says so."
      </Topic>
      <Topic title="Shelter lies downwind">
        "Each rider trails a blue wake, and the tag over a rider says how much of the wind they're spared. "
        "In a wind from the left, fan out to the right. A narrow lane fits only four in an echelon."
      </Topic>
      <Topic title="Legs run out">
        "Effort is how hard the leader rides, as a share of their own threshold power. "
        "Anyone who goes over their threshold spends reserve, and anyone under it recovers. "
        "A rider who runs out cracks, and misses their turns until a quarter of it is back."
      </Topic>
      <Topic title="Gaps open">
        "A rider who is over ten meters adrift, flat out and still losing ground, is dropped. "
        "Hills hurt the heavy, and wind hurts the light."
      </Topic>
      <Topic title="Keep together">
        "Choose Four, Five or All six for a stretch, and the leader eases just enough for that many to hold on. "
        "If the line is already short of that, the leader sits up at 50% effort until enough are back. "
        "Both cost time, and show in blue on the chart. With Off, nobody is looked after."
      </Topic>
      <Topic title="Giving up a wait">
        "Once a wait has lasted 60 seconds, the team gives it up as soon as the line has at least four. "
        "It races on for the rest of that stretch, easing only for the riders that it has. "
        "The next stretch can bring a new wait."
      </Topic>
      <Topic title="Turns have a price">
        "Each change costs a bike length, and a sprint to get back on the last wheel. "
        "Slide a turn down to nothing and that rider sits on, unless nobody else is fit to lead."
      </Topic>
      <button class="primary" on.click={@is_open = false}>"Got it"</button>
    </Dialog>
  }
}

view Topic(title: Str, children: view()) {
  <div><h3>{title}</h3><p class="muted">children()</p></div>
}
