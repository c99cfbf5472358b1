// The first screen, which says when each run will be ready.
import ./layout { Shell }

view ScheduleScreen() at "/" in Shell {
  <title>"Kiln schedule"</title>
  <h1>"Kiln schedule"</h1>
  <p class="empty">"No runs are queued yet."</p>
}
