// A plan travels in a link. Since a plan always rides the same way, its time needn't be sent.
import browser
import icons { Icon }
import router
import widgets/dialog
import widgets/toasts
import ./words
import ../rules/courses { Course }
import ../rules/plan { Plan }
import ../rules/plan_code
import ../rules/race { Race }
import ../state/planner
import ../state/replay

pub view ShareButton() {
  <button class="small ghost" on.click={await copy_link()}>
    <Icon name={icons.link}/>"Share plan"
  </button>
}

fn copy_link() {
  (plan, what) = if replay.watched is some(ride) {
    (ride.race.plan, "this ride's plan")
  } else {
    (planner.plan, "this plan")
  }

  link = "?course={planner.course.name}&plan={plan_code.write(plan)}"
  if await Clipboard.write(window.location.origin + window.location.pathname + link) {
    toasts.show("A link to {what} is on your clipboard.", kind: :success)
  } else {
    toasts.show("This browser wouldn't copy the link.", kind: :error)
  }
}

task offer_shared_plan {
  code = router.query("plan") else return
  if read_link(router.query("course") else "", code) is some((course, plan)) {
    await offer(course, plan)
  } else {
    toasts.show("The plan in that link is damaged, so here is your own.", kind: :warning)
  }

  // A reload shouldn't ask again.
  router.replace("?")
}

fn read_link(course_name: Str, code: Str) -> (Course, Plan)? {
  course = try Course.from_name(course_name)
  (course, try plan_code.read(code, course.road()))
}

fn offer(course: Course, plan: Plan) {
  planner.choose_course(course)
  time = words.clock(Race(course.road(), plan).time())
  is_wanted = await dialog.confirm(
    "This plan rides {course.label} in {time}",
    detail: "Open it in place of your own plan for the course, or try to beat it unseen.",
    accept: "Open it",
    decline: "Keep mine",
  )

  if is_wanted { planner.set_plan(plan) }
}
