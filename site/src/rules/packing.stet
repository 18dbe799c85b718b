// Chooses the packages that cover an amount for the least money.
import ./product { Package }
import ./units { Grains }

// A package, and its size in the unit of the line that it's offered for.
pub data Offer { package: Package, grains: Grains }
pub data Pick { offer: Offer, count: Int } where count >= 1

// The search tries any number of one size, with up to this many of each other size.
const max_of_other_sizes = 12

// The same sums as `grains_in` and `cost_of`, for claims, in which they can't overflow.
pub spec fn contents(picks: [Pick]) -> Int { picks.sum(pick => pick.count * pick.offer.grains) }
pub spec fn bill(picks: [Pick]) -> Int { picks.sum(pick => pick.count * pick.offer.package.cents) }

pub fn grains_in(picks: [Pick]) -> Int { picks.sum(pick => pick.count * pick.offer.grains) }

pub fn cost_of(picks: [Pick]) -> Int {
  claim result == bill(picks)

  picks.sum(pick => pick.count * pick.offer.package.cents)
}

pub fn choose_packages(offers: [Offer], short: Int) -> List<Pick> {
  claim if not offers.is_empty() { contents(result) >= short }
  claim if short <= 0 or offers.is_empty() { result.is_empty() }

  claim every pick in result { offers.has(pick.offer) }

  // The mix never costs more than buying just one size would.
  claim if short > 0 {
    every offer in offers {
      bill(result) <= short.ceil_div(offer.grains) * offer.package.cents
    }
  }

  var best = List<Pick>()
  for at, filler in offers {
    mix = best_mix(filler, offers[..at] + offers[at + 1..], short)
    if at == 0 or is_better(mix, best) { best = mix }
  }

  best
}

// Tries each count of the other sizes, and makes up the rest with the filler.
fn best_mix(filler: Offer, others: [Offer], short: Int) -> List<Pick> {
  claim contents(result) >= short
  claim every pick in result { pick.offer == filler or others.has(pick.offer) }
  claim if short <= 0 { result.is_empty() }
  claim if short > 0 {
    bill(result) <= short.ceil_div(filler.grains) * filler.package.cents
  }

  if short <= 0 { return [] }
  offer = others.first() else return [Pick { offer: filler, count: short.ceil_div(filler.grains) }]

  var best = best_mix(filler, others[1..], short)
  for count in 1..=min(short.ceil_div(offer.grains), max_of_other_sizes) {
    var mix = best_mix(filler, others[1..], short - count * offer.grains)
    mix.push(Pick { offer, count })
    if is_better(mix, best) { best = mix }
  }

  best
}

// At the same price, less waste is better, and then fewer things to carry.
fn is_better(mix: [Pick], rival: [Pick]) -> Bool {
  claim if result { bill(mix) <= bill(rival) } else { bill(rival) <= bill(mix) }

  if cost_of(mix) != cost_of(rival) { return cost_of(mix) < cost_of(rival) }
  if grains_in(mix) != grains_in(rival) { return grains_in(mix) < grains_in(rival) }
  mix.sum(pick => pick.count) < rival.sum(pick => pick.count)
}
