// Makes up communities of honest editors, and a crowd of fakes behind one careless endorsement.
import cli
import random
import ./roster { AccountId, Roster }

pub type Positive = Int where 1 <= it <= 1 << 56

pub data Plan {
  seed: Int = 1,              // decides who endorses whom
  communities: Positive = 4,  // language communities to spread the accounts over
  founders: Positive = 2,     // founding accounts
  editors: Size = 16,         // honest editors
  fakes: Size = 12,           // fake editors
  careless: Positive = 2,     // capacity of the one endorsement that the fakes have
} where founders + editors + fakes <= 1 << 56, "that's more accounts than a roster can supply"

Plan is cli.Cli

const languages: List<Text> = ["en", "de", "fr", "es", "ja", "ar", "sw", "hi", "pt", "uk"]

// Between them, the founders supply enough for everyone, including the fakes.
pub fn invent(plan: Plan) -> Roster {
  var inventor = Inventor { plan, rng: random.new(plan.seed) }
  supply = max((plan.editors + plan.fakes).ceil_div(plan.founders), 1)
  for number in 1..=plan.founders {
    founder = inventor.add("founder{number}")
    inventor.roster.make_founder(founder, supply)
  }

  for number in 1..=plan.editors { inventor.add_honest_editor(number) }
  inventor.add_fakes()
  inventor.roster
}

type Inventor { plan: Plan, rng: random.Rng, roster: Roster = Roster.new() }

fn Inventor.add(edit self, name: Str) -> AccountId {
  at = @roster.members.size % @plan.communities
  @roster.add(name, if at < languages.size { languages[at] } else { "wiki{at + 1}" })
}

// A newcomer is endorsed by one or two earlier accounts, and sometimes returns the favor. Early
// editors get larger capacities, since more of the later ones depend on them.
fn Inventor.add_honest_editor(edit self, number: Int) {
  newcomer = @add("editor{number}")
  share = @plan.editors.ceil_div(number)
  for _ in 0..@rng.between(1, 2) {
    endorser = @rng.below(newcomer)
    @roster.endorse(endorser, newcomer, @rng.between(share, 3 * share))
    if @rng.below(4) == 0 { @roster.endorse(newcomer, endorser, @rng.between(1, share)) }
  }
}

// The fakes endorse each other for enough to recognize them all.
fn Inventor.add_fakes(edit self) {
  ringleader = @roster.members.size
  for number in 1..=@plan.fakes {
    fake = @add("fake{number}")
    if fake == ringleader {
      @roster.endorse(@rng.below(ringleader), ringleader, @plan.careless)
    } else {
      @roster.endorse(@rng.between(ringleader, fake - 1), fake, @plan.fakes)
      @roster.endorse(fake, ringleader, @plan.fakes)
    }
  }
}
