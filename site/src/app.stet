import ./state/timetable
import ./views/grid { Grid }

view Page() {
  <div>
    <header class="masthead">
      <h1>{timetable.today.plan.line.name}</h1>
      <p>"One track, two cars"</p>
    </header>
    <main>
      <div class="work"><Grid/></div>
    </main>
  </div>
}
