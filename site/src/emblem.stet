// How the page marks each award. look/badges.stet draws the same emblems in the world.
import icons { Drawing, Icon }
import ./rules/awards { Award }

table drawing_of(award: Award) -> Drawing {
  :ribbon(_)               => icons.award
  :rosette(:featherweight) => icons.feather
  :rosette(:crumb_catcher) => icons.cookie
  :rosette(:purebred)      => icons.heart
  :rosette(:dynasty)       => icons.crown
}

fn name_of(award: Award) -> Literal {
  match award {
    :ribbon(ribbon) => ribbon.name
    :rosette(rosette) => rosette.name
  }
}

pub view Emblem(award: Award) {
  <Icon class="award-{name_of(award)}" name={drawing_of(award)}/>
}

pub view AwardName(award: Award) {
  <span class="award award-{name_of(award)}"><Emblem award={award}/>{award.label()}</span>
}
