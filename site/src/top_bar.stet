// The page's title, and the buttons that aren't about any one line.
import icons { Icon }
import locale
import widgets/menus
import ./earlier_work
import ./examples { Example }
import ./forgetting
import ./help { Help }
import ./joining
import ./links
import ./words { say }

pub view TopBar() {
  var is_helping = false

  <header class="top">
    <h1><img src="icon.svg" alt=""/>{say(:title)}</h1>
    <EarlierWork/>
    <menus.Menu class="ghost">
      view label() { <Icon name={icons.shapes}/>{say(:examples)} }
      <ExampleGroup
        title={say(:knots_and_links)}
        examples={Example.all.filter(it => it.kind == :link)}
      />
      <ExampleGroup
        title={say(:derivations)}
        examples={Example.all.filter(it => it.kind != :link)}
      />
    </menus.Menu>
    <button class="ghost" on.click={links.copy_link()}>
      <Icon name={icons.link}/>{say(:share)}
    </button>
    <button class="ghost" on.click={@is_helping = true}>
      <Icon name={icons.book_open}/>{say(:help)}
    </button>
    <LanguageLink/>
  </header>
  if @is_helping { <Help on.close={@is_helping = false}/> }
}

// A plain file host goes by the file's name, and `stet run` by the query, so the links have both.
view LanguageLink() {
  if locale.language() == "vi" {
    <a class="button ghost" href="index.html?lang=en" lang="en">"English"</a>
  } else {
    <a class="button ghost" href="index.vi.html?lang=vi" lang="vi">"Tiếng Việt"</a>
  }
}

view EarlierWork() {
  <menus.Menu class="ghost">
    view label() { <Icon name={icons.history}/>{say(:earlier_work)} }
    for nth, sheet in earlier_work.sheets key nth {
      <menus.MenuItem on.click={earlier_work.turn_to(sheet.draft())}>
        <span class="sheet-caption">{sheet.caption()}</span>
      </menus.MenuItem>
    }
    if not earlier_work.sheets.is_empty() { <hr/> }
    <menus.MenuItem on.click={forgetting.ask_to_forget()}>
      <Icon name={icons.eraser}/>{say(:forget)}
    </menus.MenuItem>
  </menus.Menu>
}

view ExampleGroup(title: Str, examples: [Example]) {
  <div role="group" aria-label={title}>
    <p class="menu-heading" aria-hidden="true">{title}</p>
    for example in examples key example.name {
      <menus.MenuItem on.click={open(example)}>{say(example.title)}</menus.MenuItem>
    }
  </div>
}

fn open(example: Example) {
  earlier_work.turn_to(example.draft())
  joining.set_joined(example.kind == :link)
}
