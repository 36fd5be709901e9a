import widgets/tooltips
import ./state/session
import ./views/stage { Stage }
import ./views/timeline { Timeline }

view Page() {
  <main>
    <h1>{session.tour.title}</h1>
    <div class="overview"><Stage/></div>
    <Timeline/>
    <tooltips.Tooltips/>
  </main>
}
