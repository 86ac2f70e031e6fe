import site
import widgets/toasts
import ./bench { Bench }
import ./editor { Editor }
import ./facts { Facts }
import ./selection
import ./steps { Steps }
import ./top_bar { TopBar }
import ./stage { Stage }

const config = site.Config { base: "./", stylesheets: ["style.css", "picture.css"] }

view Page() {
  // In the editor, Escape is how the keyboard gets out, on its way to the rewrites.
  <div class="app" on.keydown.escape={if not event.in_text_field { selection.clear() }}>
    <TopBar/>
    <main>
      <Editor/>
      <Stage/>
      <Bench/>
      <Facts/>
      <Steps/>
    </main>
    <toasts.ToastList/>
  </div>
}
