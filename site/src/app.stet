import site
import ./bench { Bench }
import ./editor { Editor }
import ./selection
import ./steps { Steps }
import ./words { say }
import ./stage { Stage }

const config = site.Config { base: "./", stylesheets: ["style.css", "picture.css"] }

view Page() {
  <div class="app" on.keydown.escape={selection.clear()}>
    <header class="top">
      <h1><img src="icon.svg" alt=""/>{say(:title)}</h1>
    </header>
    <main>
      <Editor/>
      <Stage/>
      <Bench/>
      <Steps/>
    </main>
  </div>
}
