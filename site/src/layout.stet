// What the screens share.
import avatar { Avatar }
import icons { Icon }
import router
import widgets/dialog
import widgets/menus
import widgets/toasts
import ../../src/account
import ../../src/basket
import ./sign_in { InvitationNote, SignInAgain }

// Goes around every screen.
pub view Layout(children: view()) {
  <title>"Too Many Zucchini"</title>
  if Server.session_ended { <SignInAgain/> }

  // An invisible screen keeps its typing and its scroll position.
  <div class.signed-out={Server.session_ended}>children()</div>

  // The last title wins, and the screen's may be private.
  if Server.session_ended { <title>"Sign in again"</title> }
}

// Goes around the forms that a visitor can use.
pub view VisitorLayout(children: view()) in Layout {
  <main class="flow narrow">
    children()
    <InvitationNote/>
  </main>
}

// Goes around the screens that need an account.
pub view Shell(children: view()) in Layout {
  live name = await Server.account.my_name()
  live is_staff = await Server.account.is_staff()
  live to_collect = await Server.basket.count_to_collect()
  live section = router.segments().first() else ""

  // Shows what the neighbors do as they do it.
  task live { await Server.follow_changes() }

  <div class="shell">
    <header>
      <a class="brand" href="/"><img src="/crops/zucchini.svg" alt=""/>"Too Many Zucchini"</a>
      <nav>
        <a href="/" aria-current={if @section == "" { "page" }}>
          <Icon name={icons.layout_grid}/>"Board"
        </a>
        <a href="/basket" aria-current={if @section == "basket" { "page" }}>
          <Icon name={icons.shopping_basket}/>
          <span>
            "My basket"
            if @to_collect > 0 {
              <span class="to-collect" title="Ready to collect">{@to_collect}</span>
            }
          </span>
        </a>
        <a href="/garden" aria-current={if @section == "garden" { "page" }}>
          <Icon name={icons.sprout}/>"My garden"
        </a>
      </nav>
      <div class="row">
        <menus.Menu class="ghost icon" aria-label="Your account">
          view label() { <Avatar name={@name}/> }
          <menus.MenuLink href="/account">"Password"</menus.MenuLink>
          if @is_staff { <menus.MenuLink href="/people">"People"</menus.MenuLink> }
          <menus.MenuItem on.click={Server.sign_out("/")}>"Sign out"</menus.MenuItem>
        </menus.Menu>
      </div>
    </header>
    children()
  </div>
  <dialog.ConfirmDialog/>
  <toasts.ToastList/>
}

// Goes around a member's screen that's just a form or a short list.
pub view NarrowShell(children: view()) in Shell { <main class="flow narrow">children()</main> }

// An input and its label. If what's typed is refused, Stet puts the reason after the label, inside
// the div.
pub view Field(label: Str, ...input) {<div><label>{label} <input .../></label></div>}
