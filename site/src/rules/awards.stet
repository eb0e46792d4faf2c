// All that the judges give a clump.
import ./clump { Clump }
import ./judging { Ribbon, best_ribbon }
import ./rosettes { Rosette }

pub type Award = ribbon(Ribbon) | rosette(Rosette)

pub fn Award.label(self) -> Str {
  match self {
    :ribbon(ribbon) => ribbon.label
    :rosette(rosette) => rosette.label
  }
}

pub const all_awards: List<Award> = Ribbon.all.map(ribbon => Award.ribbon(ribbon))
  + Rosette.all.map(rosette => Award.rosette(rosette))

// What the viewer is trying for. It decides which bunny leads, and changes no award.
pub type Aim = ribbons | rosette(Rosette)

pub data Awards { ribbon: Ribbon? = none, rosettes: List<Rosette> = [] }

pub fn Awards.of(clump: Clump) -> Awards {
  claim every ribbon: Ribbon {
    result.has(:ribbon(ribbon)) == (best_ribbon(clump) == ribbon)
  }

  claim every rosette: Rosette { result.has(:rosette(rosette)) == rosette.is_held_by(clump) }
  claim result.is_empty()
    == (best_ribbon(clump) is none and Rosette.all.all(rosette => not rosette.is_held_by(clump)))

  // A loose fiber or a tuft is never a prize, whatever it's made of.
  claim clump.size() >= 100 or result == Awards {}

  Awards {
    ribbon: best_ribbon(clump),
    rosettes: Rosette.all.filter(rosette => rosette.is_held_by(clump)),
  }
}

pub fn Awards.is_empty(self) -> Bool { @ribbon is none and @rosettes.is_empty() }

pub fn Awards.has(self, award: Award) -> Bool {
  match award {
    :ribbon(ribbon) => @ribbon == ribbon
    :rosette(rosette) => @rosettes.has(rosette)
  }
}

// The ribbon comes first.
pub fn Awards.list(self) -> List<Award> { all_awards.filter(award => @has(award)) }

// As in "Third prize, Crumb Catcher and Purebred".
pub fn Awards.in_words(self) -> Text {
  var labels = @list().map(award => award.label())
  last = labels.pop() else return "no award"
  if labels.is_empty() { last } else { "{labels.join(", ")} and {last}" }
}
