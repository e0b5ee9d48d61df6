// A whole game, as it's saved.
import json { Json }
import ./decrees { Decree }
import ./estate { Estate }
import ./layout { Layout }

// `fulfilled` counts the decrees whose rewards have been taken.
pub data Reign { estate: Estate, fulfilled: Size = 0 }
pub Reign is Json

pub fn Reign.new() -> Reign { Reign { estate: Estate(Layout.starter()) } }

pub fn Reign.decree(self) -> Decree? { Decree.all.get(@fulfilled) }

// The decree is named, so that asking twice or from two tabs pays only once.
pub fn Reign.take_reward(edit self, decree: Decree) {
  claim if old @decree() == decree {
    @estate.rice() == old @estate.rice() + decree.reward and @fulfilled == old @fulfilled + 1
  } else {
    identical(self, old self)
  }

  claim @decree() != decree

  if @decree() != decree { return }
  @estate.earn(decree.reward)
  @fulfilled += 1
}
