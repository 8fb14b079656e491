import ../answering
import ../calling
import ../state

pub view ExampleBanner() {
  <aside class="banner" aria-label="Example">
    <p>
      <strong>"This is a made-up diary."</strong> " "
      if calling.title_moment is none {
        "Try anything, since nothing here is saved."
      } else {
        <strong role="alert">"Your own diary has a prompt waiting."</strong>
      }
    </p>
    <button class="small" on.click={answering.skip_example_ahead()}>
      "Skip to the next prompt"
    </button>
    <button class="small" on.click={state.close_example()}>"Leave the example"</button>
  </aside>
}
