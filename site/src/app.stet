import widgets/tooltips
import ./state/session
import ./views/timeline { Timeline }

view Page() {
  <main>
    <h1>{session.tour.title}</h1>
    <Timeline/>
    <tooltips.Tooltips/>
  </main>
}
