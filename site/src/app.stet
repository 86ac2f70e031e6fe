import site
import widgets/toasts
import ./bench { Bench }
import ./editor { Editor }
import ./facts { Facts }
import ./selection
import ./steps { Steps }
import ./top_bar { TopBar }
import ./stage { Stage }

const config = site.Config { base: "./", stylesheets: ["style.css", "picture.css"] }

view Page() {
  <div class="app" on.keydown.escape={selection.clear()}>
    <TopBar/>
    <main>
      <Editor/>
      <Stage/>
      <Bench/>
      <Facts/>
      <Steps/>
    </main>
    <toasts.ToastList/>
  </div>
}
