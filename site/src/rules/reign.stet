// A whole game, as it's saved.
import json { Json }
import ./cord { Cord }
import ./decrees { Decree }
import ./estate { Estate }
import ./layout { Layout }
import ./survey { Survey }

// `fulfilled` counts the decrees whose rewards have been taken. `era` counts the times that the
// player has started over, which is how every tab can tell a new game from a change to the old.
pub data Reign { estate: Estate, fulfilled: Size = 0, era: Size = 0 }
pub Reign is Json

pub fn Reign.new() -> Reign { Reign { estate: Estate(Layout.starter()) } }

pub fn Reign.decree(self) -> Decree? { Decree.all.get(@fulfilled) }

// The decree is named, so that asking twice or from two tabs pays only once. It's judged on this
// game's own land, since another tab may have cleared something since the button was drawn.
pub fn Reign.take_reward(edit self, decree: Decree, cord: Cord?) {
  spec is_due =
    old @decree() == decree and decree.progress(Survey(old @estate.layout), cord) >= decree.goal

  claim if is_due {
    @estate.rice() == old @estate.rice() + decree.reward and @fulfilled == old @fulfilled + 1
  } else {
    identical(self, old self)
  }

  claim if is_due { @decree() != decree }

  // Nothing built is lost, and no decree that has been paid comes round again.
  claim @estate.layout == old @estate.layout
  claim if Int(decree) < old @fulfilled { identical(self, old self) }
  claim @fulfilled >= old @fulfilled

  if @decree() != decree { return }
  if decree.progress(Survey(@estate.layout), cord) < decree.goal { return }
  @estate.earn(decree.reward)
  @fulfilled += 1
}
