import widgets/dialog
import widgets/tabs
import widgets/toasts
import widgets/tooltips
import ./rules/courses { Course }
import ./state/planner
import ./state/replay
import ./views/badges { MedalIcon }
import ./views/chart { Chart }
import ./views/help { HelpButton }
import ./views/plan_panel { PlanPanel }
import ./views/ride_panel { RidePanel }
import ./views/road_view { RoadView }
import ./views/sharing { ShareButton }
import ./views/tables { Results, TeamSheet }

fn open_course(course: Course) {
  if course == planner.course { return }
  replay.leave()
  planner.choose_course(course)
}

view Page() {
  <div class="page dark">
    <header class="masthead">
      <h1>"Turns at the " <em>"Front"</em></h1>
      <tabs.Tabs
        id="courses"
        aria-label="Courses"
        items={Course.all}
        selected={planner.course}
        on.select={open_course(value)}
      >
        view label(course) {
          {course.label}
          if replay.known_best(course) is some(best) and course.medal_for(best) is some(medal) {
            <MedalIcon medal={medal}/>
          }
        }
      </tabs.Tabs>
      <div class="actions"><ShareButton/><HelpButton/></div>
    </header>
    <main>
      <tabs.Panel id="courses" class="course">
        <RoadView/>
        if replay.watched is some(ride) { <RidePanel ride={ride}/> } else { <PlanPanel/> }
        <div class="charts">
          <Chart/>
          if replay.watched is some(ride) and replay.has_seen_finish {
            <Results ride={ride}/>
          } else {
            <TeamSheet/>
          }
        </div>
      </tabs.Panel>
    </main>
    <dialog.ConfirmDialog/>
    <toasts.ToastList/>
    <tooltips.Tooltips/>
  </div>
}
