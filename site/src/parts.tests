// The parts of the page that several tests look at.
import test_tabs { css }

// ## Over the floor

pub const canvas = css("canvas")
pub const tag = css(".tag")
pub const hint = css(".hint")
pub const prey_mark = css(".prey")
pub const warning = css(".toast")
pub const score = css(".score")
pub const score_award = css(".score .award")
pub const leader_button = css("header > button[aria-label^=Pick]")
pub const shelf = css("nav")
pub const prize_buttons = css("nav button")

// The first is number 1.
pub fn prize_button(number: Int) -> Text { css("nav button:nth-of-type({number})") }

// ## In an exhibit

pub const stage = css(".stage")
pub const panel = css(".exhibit aside")
pub const heading = css(".exhibit hgroup")
pub const name = css(".exhibit h2")
pub const totals = css(".totals")
pub const contents = css(".contents li")
pub const rows = css(".history")
pub const chosen_row = css("[role=treeitem][aria-selected=true]")
pub const pluck_forecast = css(".plucker p")
pub const slider_forecast = css(".forecast")
pub const forecasts_and_buttons = css(".exhibit :is([role=status], button)")

// The first is number 1, and so is the top level.
pub fn row(number: Int, level: Int = 1) -> Text {
  css("[role=treeitem][aria-level='{level}'][aria-posinset='{number}']")
}
