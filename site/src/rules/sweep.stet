// Fixes every finding of a plan. It goes a step at a time, so that the page can keep responding.
import ./advice { Offer, advise }
import ./consent { stands_at }
import ./fixes { adds_nothing_taller, is_sound, keeps_the_site, site_stays_kept }
import ./listing { Listing, listing_and_findings }
import ./places { is_of_new_home }
import ./shifting { keeps_windows_usable }
import ./sight { Scene }
import ./site_plan { Plan }
import ./spoiling { keeps_escapes }
import ./survey { Finding, Pair, finding_for, survey }

// Each of the `chosen` fixes is made on the plan that the one before left, which ends as `current`.
// The pairs that are `passed_over` have no fix on that plan.
pub type Sweep {
  pub readonly start: Plan,
  pub readonly current: Plan,
  pub readonly chosen: List<Offer>,
  pub readonly waiting: List<Pair>,
  passed_over: List<Pair> = [],
}
  claim @current.settings == @start.settings
  claim adds_nothing_taller(@start, @current, @start.settings.screen_limit)
  claim keeps_the_site(@start, @current)

  // The page saves the last fix's plan, so all of this is true of that.
  claim identical(@current, @chosen.last()?.fix.after else @start)

  // None of them spoils an escape window, on the plan that it's made on.
  claim every i in 0..@chosen.size {
    keeps_escapes(if i == 0 { @start } else { @chosen[i - 1].fix.after }, @chosen[i].fix.after)
  }

  // Nor does any move a window against another house, or off its balcony.
  claim every i in 0..@chosen.size {
    keeps_windows_usable(
      if i == 0 { @start } else { @chosen[i - 1].fix.after },
      @chosen[i].fix.after,
    )
  }

  // No pair overlooks that didn't at the start, and none that was fixed has been opened again.
  claim every finding in survey(@current) {
    any before in survey(@start) { before.pair == finding.pair }
  }

  claim every finding in survey(@current) {
    every offer in @chosen { offer.fix.pair != finding.pair }
  }

  // Once none is waiting, no view that's left has a fix on offer.
  claim every finding in survey(@current) {
    @waiting.has(finding.pair) or (@passed_over.has(finding.pair) and has_no_fix(@current, finding))
  }

spec fn has_no_fix(plan: Plan, finding: Finding) -> Bool {
  advise(Listing.of(plan), finding).offers.is_empty()
}

pub fn Sweep.new(plan: Plan) -> Sweep {
  claim identical(result.start, plan) and result.chosen.is_empty()
  claim every finding in survey(plan) { result.waiting.has(finding.pair) }

  Sweep { start: plan, current: plan, chosen: [], waiting: Listing.of(plan).pairs.reversed() }
}

// Gives the closest pair that's waiting the best of its fixes.
pub fn Sweep.step(edit self) {
  claim identical(@start, old @start)
  claim @chosen.size > (old @chosen).size
    or @waiting == (old @waiting)[..max(0, (old @waiting).size - 1)]

  pair = @waiting.pop() else return

  // An earlier fix has often closed it, and that's much quicker to find out than by a survey.
  if finding_for(Scene.of(@current), pair) is none { return }

  (listing, findings) = listing_and_findings(@current)
  finding = findings.first_where(it => it.pair == pair) else return
  offers = advise(listing, finding).offers
  best = best_of(@current, offers) else return @passed_over.push(pair)
  prove is_sound(best.fix, listing) and best.fix.pair == pair
  prove every it in survey(best.fix.after) { @waiting.has(it.pair) or @passed_over.has(it.pair) }
  proof site_stays_kept(@start, @current, best.fix.after)
  @current = best.fix.after
  @chosen.push(best)

  // This fix may have made one possible for them, so they get another turn after the rest.
  @waiting = @passed_over.reversed() + @waiting
  @passed_over.clear()
}

// The fix that closes the most views, of those that cost others the least. Ties go to the first.
fn best_of(plan: Plan, offers: [Offer]) -> Offer? {
  claim (result is none) == offers.is_empty()
  claim if result is some(best) {
    any offer in offers { identical(offer, best) }
  }

  // It needs someone's agreement only if they all do.
  claim if result is some(best) and best.needs_consent(plan) {
    every offer in offers { offer.needs_consent(plan) }
  }

  // It puts no panel at a neighbor's patio or window, if it can obscure the glass.
  claim if result is some(best)
      and best.fix.change is :build_screens(_, panels)
      and any offer in offers { offer.is_glass() } {
    every id, part in plan.parts {
      is_of_new_home(plan, id) or every panel in panels { not stands_at(plan, panel, part.shape) }
    }
  }

  // It makes another view worse only if each that doesn't would need someone's agreement.
  claim if result is some(best) and not best.fix.worsens.is_empty() {
    every offer in offers {
      not offer.fix.worsens.is_empty() or offer.needs_consent(plan)
    }
  }

  // It leaves no sill too high to climb out over, if it can obscure the glass.
  claim if result is some(best) and best.fix.change is :raise_sill(_, sill) {
    sill <= plan.settings.escape_sill or not any offer in offers { offer.is_glass() }
  }

  // Glass needs nobody's agreement and makes no view worse, so it beats every sill that's too high.
  has_glass = offers.any(offer => offer.is_glass())
  offers.min_by(offer => {
    is_too_high = offer.fix.change is :raise_sill(_, sill) and sill > plan.settings.escape_sill
    (
      offer.needs_consent(plan),
      not offer.fix.worsens.is_empty(),
      has_glass and is_too_high,
      -offer.fix.also_closes,
    )
  })
}
