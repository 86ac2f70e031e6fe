import site
import ./bench { Bench }
import ./notebook
import ./selection
import ./steps { Steps }
import ./words { say }
import ./stage { Stage }

const config = site.Config { base: "./", stylesheets: ["style.css", "picture.css"] }

view Page() {
  <div class="app" on.keydown.escape={selection.clear()}>
    <header class="top">
      <h1><img src="icon.svg" alt=""/>{say(:title)}</h1>
    </header>
    <main>
      <section class="editor panel">
        <header><h2>{say(:editor)}</h2></header>
        <notebook.Field on.select={selection.select_text(value)}/>
        <p id="editor-hint" class="hint">{say(:editor_hint)}</p>
      </section>
      <Stage/>
      <Bench/>
      <Steps/>
    </main>
  </div>
}
