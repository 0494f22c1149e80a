// The bar along the top, with the guide's title and what can be done with it.
import icons { Icon }
import ./editor/desk
import ./guide_menu { GuideMenu }
import ./library

pub view TopBar() {
  <header class="top dark">
    <Icon class="logo" name={icons.drama}/>
    <h1>{library.book.guide.title}</h1>
    <p class="wide-only">"Who’s who, only as far as you’ve watched"</p>
    <div class="end row">
      <GuideMenu/>
      if desk.is_open {
        <button class="primary" on.click={desk.close()}><Icon name={icons.check}/>"Done"</button>
      } else {
        <button class="ghost" on.click={desk.warn_and_open()}>
          <Icon name={icons.pencil}/>"Edit"
        </button>
      }
    </div>
  </header>
}
