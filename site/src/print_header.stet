// The heading and buttons above cards or slips, which aren't printed with them.
import icons { Icon }

pub view PrintHeader(trial_id: Text, title: Str) {
  <title>{title}</title>
  <header class="screen-only">
    <h1>{title}</h1>
    <a class="button" href="/trials/{trial_id}/paper">"Back"</a>
    <button class="primary" on.click={Window.print()}><Icon name={icons.printer}/>"Print"</button>
  </header>
}
