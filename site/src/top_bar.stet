// The bar along the top, with the guide's title and what can be done with it.
import icons { Icon }
import ./editor/desk
import ./guide_menu { GuideMenu }
import ./library
import ./reader/visit
import ./sharing/share_dialog { ShareDialog }

pub view TopBar() {
  var is_sharing = false

  <header class="top dark">
    <Icon class="logo" name={icons.drama}/>
    <h1>{library.spine.title}</h1>
    <p class="wide-only">"Who’s who, only as far as you’ve watched"</p>
    <div class="end row">
      <GuideMenu/>
      <button class="ghost" aria-label="Share" on.click={@is_sharing = true}>
        <Icon name={icons.share_2}/><span class="wide-only">"Share"</span>
      </button>
      if desk.is_open {
        <button class="primary" on.click={desk.close()}><Icon name={icons.check}/>"Done"</button>
      } else {
        <button class="ghost" on.click={desk.warn_and_open()}>
          <Icon name={icons.pencil}/>"Edit"
        </button>
      }
    </div>
  </header>
  if @is_sharing {
    <ShareDialog
      pick={if desk.is_open { none } else { visit.pick }}
      on.close={@is_sharing = false}
    />
  }
}
