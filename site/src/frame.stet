import icons { Icon }
import router
import widgets/toasts
import ./art/rosette { Rosette }

pub view Frame(children: view()) {
  <div class="shell">
    <header class="screen-only">
      <a class="brand" href="/"><Rosette ribbon={:best_of_show}/>"Quilt Show Ribbons"</a>
      <nav>
        <a href="/" aria-current={current("")}><Icon name={icons.gavel}/>"Judging"</a>
        <a href="/awards" aria-current={current("awards")}><Icon name={icons.award}/>"Awards"</a>
      </nav>
    </header>
    children()
    <toasts.ToastList/>
  </div>
}

fn current(segment: Str) -> Literal? {
  if (router.segments().first() else "") == segment { "page" } else { none }
}
