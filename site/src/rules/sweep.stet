// Fixes every finding of a plan. It goes a step at a time, so that the page can keep responding.
import ./advice { Offer, advise }
import ./fixes { adds_nothing_taller }
import ./site_plan { Plan }
import ./survey { Pair, survey }

// Each of the `chosen` fixes is made on the plan that the one before left, which ends as `current`.
pub type Sweep {
  pub readonly start: Plan,
  pub readonly current: Plan,
  pub readonly chosen: List<Offer>,
  pub readonly waiting: List<Pair>,
}
  claim @current.settings == @start.settings
  claim adds_nothing_taller(@start, @current, @start.settings.screen_limit)

pub fn Sweep.new(plan: Plan) -> Sweep {
  Sweep {
    start: plan,
    current: plan,
    chosen: [],
    waiting: survey(plan).map(it => it.pair).reversed(),
  }
}

// Gives the closest pair that's waiting the fix that closes the most views. That's one on a
// neighbor's land only if there's no other.
pub fn Sweep.step(edit self) {
  pair = @waiting.pop() else return
  findings = survey(@current)
  finding = findings.first_where(it => it.pair == pair) else return
  offers = advise(@current, findings.map(it => it.pair), finding).offers
  best = offers.min_by(offer => (offer.remedy.needs_consent(@current), -offer.fix.also_closes))
    else return
  @current = best.fix.after
  @chosen.push(best)
}
