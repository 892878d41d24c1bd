import widgets/tabs
import ./rules/courses { Course }
import ./state/planner
import ./views/plan_panel { PlanPanel }
import ./views/road_view { RoadView }

view Page() {
  <div class="page dark">
    <header class="masthead">
      <h1>"Turns at the " <em>"Front"</em></h1>
      <tabs.Tabs
        id="courses"
        aria-label="Courses"
        items={Course.all}
        selected={planner.course}
        on.select={planner.choose_course(value)}
      >
        view label(course) { {course.label} }
      </tabs.Tabs>
    </header>
    <main>
      <tabs.Panel id="courses" class="course">
        <RoadView/>
        <PlanPanel/>
      </tabs.Panel>
    </main>
  </div>
}
