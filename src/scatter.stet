// Finds whether links scatter about their fit by more than their uncertainties allow.
import ./fit { Fit }
import ./network { Link }

// `loops` counts the independent loops. `misfit` is about 1 if the uncertainties are right, and
// there's none without a loop.
pub data Scatter { loops: Size, misfit: F64? }

// `fitted` is the fit of just these links, and `chains` has their labels from
// `network.chain_groups`.
pub fn Scatter.new(links: [Link], fitted: Fit, chains: [Int]) -> Scatter {
  loops = links.size - chains.size + Set.of(chains).size
  if loops == 0 { return Scatter { loops, misfit: none } }

  squares = links.sum(link => (fitted.residual(link) / link.uncertainty).powi(2))
  Scatter { loops, misfit: (squares / F64(loops)).sqrt() }
}

// With few loops, honest links can have a large misfit by chance, so the limit is higher.
pub fn Scatter.is_noisy(self) -> Bool {
  @misfit is some(misfit) and misfit > 1.5 and misfit > 1.0 + 3.0 / F64(@loops).sqrt()
}
