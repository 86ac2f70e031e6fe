import site
import widgets/dialog
import widgets/toasts
import ./bench { Bench }
import ./editor { Editor }
import ./facts { Facts }
import ./forgetting
import ./selection
import ./steps { Steps }
import ./top_bar { TopBar }
import ./stage { Stage }
import ./work

const config = site.Config { base: "./", stylesheets: ["style.css", "picture.css"] }

claim before forgetting.forget() { dialog.confirm returned true }

view Page() {
  // In the editor, Escape is how the keyboard gets out, on its way to the rewrites.
  <div class="app" on.keydown.escape={if not event.in_text_field { selection.clear() }}>
    <TopBar/>
    // An editor that stayed would keep forgotten work in the browser's own history of its edits.
    <main key={work.fresh_starts}>
      <Editor/>
      <Stage/>
      <Bench/>
      <Facts/>
      <Steps/>
    </main>
    <dialog.ConfirmDialog/>
    <toasts.ToastList/>
  </div>
}
