// The panel beside the web, which has whatever the address asks for.
import icons { Icon }
import ./connection { Connection }
import ./finder { Finder }
import ./overview { Overview }
import ./profile_page { ProfilePage }
import ./visit

pub view Panel() {
  <aside class="panel" aria-label="Details" tabindex="-1">
    <div id="panel-top">
      if not visit.asked_name.is_empty() {
        <button class="ghost" on.click={visit.select_nobody()}>
          <Icon name={icons.arrow_left}/>
          "Everyone"
        </button>
      }
      <search><Finder label="Search the cast" on.pick={visit.select(value)}/></search>
    </div>
    if visit.asked_name.is_empty() {
      <Overview/>
    } else if (visit.selected, visit.goal) is (some(from), some(to)) {
      <Connection from={from} to={to}/>
    } else if visit.selected is some(position) {
      <ProfilePage key={visit.asked_name} position={position}/>
    } else {
      // This has to read the same for a name that's still to come as for one that's made up.
      <p class="empty">"You haven’t met anyone by that name."</p>
    }
  </aside>
}
