// The buttons that fill in the form, or clear it.
import ../desk
import ../examples { Example }
import ../rules/sheet { Sheet }

pub view ExampleBar() {
  <div class="examples" role="group" aria-label="Examples">
    <button
      class="primary"
      on.click={
        desk.start_over(Sheet {}, "")
        Window.focus("file-early-0")
      }
    >
      "Enter your own cues"
    </button>
    <span class="muted">"or try"</span>
    for example in Example.all {
      <button
        aria-pressed={desk.sheet == example.sheet()}
        on.click={desk.start_over(example.sheet(), example.cue)}
      >
        {example.title}
      </button>
    }
  </div>
}
