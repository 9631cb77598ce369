import icons { Icon }
import widgets/menus
import ../../desk
import ../../parts/ribbon_line { RibbonLine }
import ../../rules/ribbons { Contest, Ribbon }
import ./bench

// A contest's ribbons as they stand, with the ways for the judge to have second thoughts.
pub view RibbonBoard(contest: Contest) {
  ribbons = desk.schedule.ribbons_in(contest)
  has_begun = ribbons.any(ribbon => is_given_or_withheld(ribbon))
    or desk.show.comparisons.made.any(made => made.contest == contest)

  <div class="panel">
    <h2>"Ribbons"</h2>
    <ul class="bare">
      for ribbon in ribbons key ribbon {
        <RibbonLine ribbon={ribbon} names_maker={false}><RibbonMenu ribbon={ribbon}/></RibbonLine>
      }
    </ul>
    if has_begun {
      <button class="ghost small" on.click={bench.enter(:judge_again(contest))}>
        <Icon name={icons.rotate_ccw}/>"Compare these again"
      </button>
    }
  </div>
}

fn is_given_or_withheld(ribbon: Ribbon) -> Bool {
  desk.show.winners.has(ribbon) or desk.show.withheld.has(ribbon)
}

view RibbonMenu(ribbon: Ribbon) {
  is_withheld = desk.show.withheld.has(ribbon)

  <menus.Menu class="ghost icon small" aria-label="Change {desk.schedule.short_name(ribbon)}">
    view label() { <Icon name={icons.ellipsis_vertical}/> }
    if is_given_or_withheld(ribbon) {
      <menus.MenuItem on.click={bench.enter(:reopen(ribbon))}>
        if is_withheld { "Offer it again" } else { "Take it back" }
      </menus.MenuItem>
    }
    if not is_withheld {
      <menus.MenuItem on.click={bench.enter(:withhold(ribbon))}>"Withhold"</menus.MenuItem>
    }
  </menus.Menu>
}
