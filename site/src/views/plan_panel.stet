// The controls for one stretch's tactics.
import extra/sortable { Sortable }
import widgets/tabs
import ./badges { Jersey }
import ./help { Briefing }
import ./medals { Targets }
import ./plan_tools { PlanTools }
import ./slider { Slider }
import ./words
import ../rules/formation { Formation }
import ../rules/passage { Passage }
import ../rules/plan {
  Together, easiest_effort, effort_step, hardest_effort, longest_turn, turn_step,
}
import ../rules/riders { Rider }
import ../state/notebook
import ../state/planner
import ../state/replay { Ride }

pub view PlanPanel() {
  live indexes: List<Size> = List.filled_by(planner.road.stretches.size, index => index)

  <section class="panel sidebar" aria-label="Your plan">
    if notebook.is_newcomer { <Briefing/> }
    <header>
      <h2>{planner.stretch.name}</h2>
      <tabs.Tabs
        id="stretches"
        class="stretch-tabs"
        aria-label="Stretches"
        items={@indexes}
        selected={planner.stretch_index}
        on.select={planner.choose_stretch(value)}
      >
        view label(index) { <span class="sr-only">"Stretch "</span> "{index + 1}" }
      </tabs.Tabs>
    </header>
    <tabs.Panel id="stretches" class="tactics">
      if replay.ride is some(ride) { <LastRide ride={ride}/> }
      <Formations/>
      <EffortSlider/>
      <KeepTogether/>
      <Turns/>
    </tabs.Panel>
    <PlanTools/>
    <button id="start" class="primary go" on.click={start_race()}>"Start the race"</button>
    <Targets/>
  </section>
}

// On a phone, the picture may have scrolled out of sight by now.
fn start_race() {
  replay.start()
  Window.scroll_into_view("scene")
}

view LastRide(ride: Frozen<Ride>) {
  live passage = Passage(ride.race, planner.stretch_index)

  <p class="last-ride">
    <strong>"Last ride: "</strong>
    "{words.already_dropped(@passage.dropped)} {words.time_given_up(@passage.eased, @passage.waited)}"
    if @passage.gave_up { " It gave up waiting." }
  </p>
}

view Formations() {
  <div role="group" aria-label="Formation">
    <h3>"Formation" <small>"Keep the riders in each other's blue wakes"</small></h3>
    <div class="formations">
      for formation in Formation.all {
        <button
          class="plain"
          aria-pressed={formation == planner.tactics.formation}
          on.click={planner.set_formation(formation)}
        >
          <FormationIcon formation={formation}/>
          {formation.label}
        </button>
      }
    </div>
  </div>
}

// Four riders from above, going to the right.
view FormationIcon(formation: Formation) {
  <svg viewBox="-4400 -1900 8800 3800" aria-hidden="true">
    for step in [-3, -1, 1, 3] {
      <ellipse
        cx={step * formation.back / 2}
        cy={step * formation.across * 2 / 3}
        rx="850"
        ry="400"
      />
    }
  </svg>
}

view EffortSlider() {
  <div>
    <h3>"Effort" <small>"Above 100%, the leader burns reserve"</small></h3>
    <div class="effort">
      <Slider
        aria-label="Effort"
        min={easiest_effort}
        max={hardest_effort}
        step={effort_step}
        level={planner.tactics.effort}
        on.slide={planner.slide_effort(value)}
        on.rest={planner.end_slide()}
      />
      <span class="reading">"{planner.tactics.effort}%"</span>
    </div>
  </div>
}

view KeepTogether() {
  <div role="group" aria-label="Keep together">
    <h3>"Keep together" <small>"The leader eases or waits for this many"</small></h3>
    <div class="together">
      for together in Together.all {
        <button
          class="plain"
          aria-pressed={together == planner.tactics.together}
          on.click={planner.set_together(together)}
        >
          {together.label}
        </button>
      }
    </div>
  </div>
}

view Turns() {
  fn reorder(move: sortable.Move<Rider>) {
    var order: List<Rider> = copy planner.tactics.order
    move.apply(edit order, rider => rider)
    planner.set_order(order)
  }

  <div>
    <h3>"Order and turns" <small>"Drag a rider up to lead sooner"</small></h3>
    <Sortable
      class="order"
      items={planner.tactics.order}
      id={rider => rider}
      name={rider => rider.label}
      label="Order"
      by_handle_only
      on.move={reorder(value)}
    >
      view row(rider) { <TurnRow rider={rider}/> }
    </Sortable>
  </div>
}

view TurnRow(rider: Rider) {
  live turn = planner.tactics.turn_of(rider)

  <div class="turn">
    <Jersey rider={rider}/>
    <div>
      <strong>{rider.label}</strong>
      <small>
        if @turn == 0 {
          "Stays at the back"
        } else {
          "Leads at {planner.tactics.power_on_front(rider)} W"
        }
      </small>
    </div>
    <Slider
      aria-label="{rider.label}'s turn"
      min="0"
      max={longest_turn}
      step={turn_step}
      level={@turn}
      on.slide={planner.slide_turn(rider, value)}
      on.rest={planner.end_slide()}
    />
    <span class="reading">
      if @turn == 0 { "Sits on" } else { "{@turn} s" }
    </span>
  </div>
}
