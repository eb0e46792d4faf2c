// How the page words the show's measures, its standards and its advice.
import ./rules/awards { Award }
import ./rules/clump { bunny_size }
import ./rules/rosettes { Measure, Rosette }

pub table name_of_measure(rosette: Rosette) -> Str {
  :featherweight => "Airiness"
  :crumb_catcher => "Crumbs"
  :purebred      => "Commonest wool"
  :dynasty       => "Bunnies joined"
}

// It's rounded down, so that a measure never seems to meet a standard that it misses.
pub fn figure(rosette: Rosette, measure: Measure) -> Text {
  hundredths = measure.hundredths()
  match rosette {
    :featherweight => "{hundredths / 100}.{(hundredths % 100).zero_pad(2)}"
    :crumb_catcher | :purebred => "{hundredths}%"
    :dynasty => "{hundredths / 100}"
  }
}

pub fn standard_of(award: Award) -> Text {
  match award {
    :ribbon(ribbon) => "At least {ribbon.fibers} fibers and {ribbon.colors} colors."
    :rosette(rosette) => {
      least = figure(rosette, rosette.standard)
      match rosette {
        :featherweight => "An airiness, or bulk over weight, of at least {least}."
        :crumb_catcher => "At least {least} of its fibers are crumbs."
        :purebred => "At least {least} of its fibers are wool of one color."
        :dynasty => "At least {least} bunnies of {bunny_size} or more fibers joined it directly."
      }
    }
  }
}

pub table tip_for(award: Award) -> Str {
  :ribbon(:third)          => "Rub two socks, and roll your largest bunny through their wool."
  :ribbon(:second)         => "Rub four socks, and tumble the bunnies into each other."
  :ribbon(:first)          => "Wait for the ferret to bring two more socks, and rub all six."
  :rosette(:featherweight) => "Gather lint and ferret fur, and keep clear of crumbs and hair."
  :rosette(:crumb_catcher) => "Roll a bunny over the crumbs that drafts leave behind."
  :rosette(:purebred)      => "Rub just one sock for a long while, well away from other fluff."
  :rosette(:dynasty)       => "Grow other bunnies to 20 fibers, and tumble them in one at a time."
}
