// What an observation's reported uncertainties are multiplied by, since agents may understate them.
import ./network { Link }

pub type Tenths = Decimal(1)
pub type Factor = Tenths where 1 <= it <= 20

pub type Scale = fixed(Factor)

// The links have their uncertainties as reported.
pub fn Scale.factor(self, _count: Size, _links: [Link]) -> Factor {
  match self {
    :fixed(factor) => factor
  }
}

pub fn scaled(link: Link, factor: Factor) -> Link {
  Link { ..link, uncertainty: link.uncertainty * F64(factor.units) / 10.0 }
}
