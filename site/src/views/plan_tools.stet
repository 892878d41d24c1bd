// The buttons that change a whole plan at once.
import icons { Icon }
import ../rules/plan { Plan, starting_plan }
import ../state/notebook
import ../state/planner

pub view PlanTools() {
  live same_throughout = planner.plan.map(_ => planner.tactics)
  live best = notebook.best_plan(planner.course) else planner.plan

  <div class="tools">
    <button class="small ghost" disabled={not planner.can_undo} on.click={planner.take_back()}>
      <Icon name={icons.undo_2}/>"Undo"
    </button>
    <Swap plan={@same_throughout} label="Copy to all" tip="Use these tactics on every stretch"/>
    <Swap plan={@best} label="Best plan" tip="Go back to the plan that set your best time"/>
    <Swap plan={starting_plan(planner.road)} label="Reset" tip="Start every stretch afresh"/>
  </div>
}

view Swap(plan: Plan, label: Str, tip: Literal) {
  <button
    class="small ghost"
    data-tip={tip}
    disabled={plan == planner.plan}
    on.click={planner.set_plan(plan)}
  >
    {label}
  </button>
}
