// The things that can be done to a coat.
import json { Json }
import ./body { Heading, Spot }
import ./lock { Millimeters, Ribbon }

pub type Tool = comb | scissors | ribbon | fingers
pub Tool is Json

pub type Touch =
  // A short move of the comb, with the heading that it takes over each lock.
  | comb(Map<Spot, Heading>)
  | trim(spots: Set<Spot>, length: Millimeters)
  // The locks to gather, each with the heading that it's pulled in.
  | braid(headings: Map<Spot, Heading>, ribbon: Ribbon)
  | untie(number: Int)

pub fn Touch.tool(self) -> Tool {
  claim (result == :comb) == (self is :comb(_))
  claim (result == :scissors) == (self is :trim(_, _))
  claim (result == :ribbon) == (self is :braid(_, _))
  claim (result == :fingers) == (self is :untie(_))

  match self {
    :comb(_) => :comb
    :trim(_, _) => :scissors
    :braid(_, _) => :ribbon
    :untie(_) => :fingers
  }
}
