// What the screens share.
import avatar { Avatar }
import icons { Icon }
import router
import text_search
import widgets/combobox { Option, SearchableSelect }
import widgets/dialog
import widgets/toasts
import ../../src/account
import ./sign_in { SignInAgain }

// Goes around every screen.
pub view Layout(children: view()) {
  <title>"Measure Before We Cut"</title>
  if Server.session_ended { <SignInAgain/> }

  // An invisible screen keeps its typing and its scroll position.
  <div class.signed-out={Server.session_ended}>children()</div>
  <dialog.ConfirmDialog/>
  <toasts.ToastList/>

  // The last title wins, and the screen's may be private.
  if Server.session_ended { <title>"Sign in again"</title> }
}

// Goes around a form that needs no account.
pub view Narrow(children: view()) in Layout { <main class="flow narrow">children()</main> }

// Goes around the screens that need an account.
pub view Shell(children: view()) in Layout {
  live name = await Server.account.my_name()
  live is_sailmaker = await Server.account.is_sailmaker()
  live section = Text(router.segments().first() else "")

  // The loft sees each number as it's entered at the dock, and the dock sees each change of sheet.
  task live { await Server.follow_changes() }

  <div class="shell">
    <header>
      <a class="brand" href="/"><Icon name={icons.sailboat}/>"Measure Before We Cut"</a>
      <nav>
        <a href="/" aria-current={if @section == "" { "page" }}>
          <Icon name={icons.ruler}/>
          if @is_sailmaker { "The loft" } else { "My boats" }
        </a>
        if @is_sailmaker {
          <a href="/boats" aria-current={if @section == "boats" { "page" }}>
            <Icon name={icons.anchor}/>"Boats"
          </a>
          <a href="/people" aria-current={if @section == "people" { "page" }}>
            <Icon name={icons.users}/>"People"
          </a>
        }
        <a href="/account" aria-current={if @section == "account" { "page" }}>
          <Icon name={icons.key_round}/>"Account"
        </a>
      </nav>
      <div class="row no-print">
        <Avatar name={@name}/>
        <span class="wide-only">{@name}</span>
        <button class="ghost small" on.click={Server.sign_out("/")}>"Sign out"</button>
      </div>
    </header>
    <main class="flow">children()</main>
  </div>
}

// An input and its label. If what's typed is refused, Stet puts the reason after the label, inside
// the div.
pub view Field(label: Str, ...input) {<div><label>{label} <input .../></label></div>}

// The buttons at the end of a form in a dialog.
pub view FormButtons(submit: Str, on.cancel, children: view()) {
  <footer>
    <button class="primary">{submit}</button>
    <button type="button" on.click={on.cancel()}>"Cancel"</button>
    children()
  </footer>
}

// A required field for one of many options. If there's only one, it's already chosen.
pub view Picker(label: Str, name: HtmlName, options: List<Option>, no_options: Str? = none) {
  var search = ""

  <div class="stack field">
    <label for={name}>{label}</label>
    <SearchableSelect
      id={name}
      name={name}
      required
      placeholder="Type to search"
      no_options={no_options}
      options={options.filter(it => text_search.contains(it.label, @search))}
      initial={if options.size == 1 { options[0] } else { none }}
      on.search={@search = value}
    />
  </div>
}
