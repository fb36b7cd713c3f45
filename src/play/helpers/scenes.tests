// The scenes that more than one subject's tests start from.
import ./player { Scene, in_town }

// Orders for town 1's first week.
pub const chain_of_two: List<Str> = ["approve wren o16", "approve amari h5"]
pub const swap: List<Str> = ["approve chen o14", "approve nguyen o13"]

// A Monday when no further move would help anyone.
pub fn nobody_left_to_help() -> Scene {
  in_town(1).after([
    "approve wren o16", "approve chen o15", "approve nguyen o13", "approve amari h5",
    "approve bello h6", "approve ueda m10", "approve abbott o14", "approve moreno m9",
  ])
}

// A Friday when the Quills have backed out, and stay in O18.
pub fn quills_back_out(vans: Int = 2) -> Scene {
  in_town(4)
    .after(["approve quill o16", "approve tembo o18", "approve zeller o17", "approve ito m8"])
    .after(["vans {vans}", "next"])
}

// A Friday when M19, which the Goodalls were promised, has turned out to be late.
pub fn builders_are_late() -> Scene {
  in_town(6).after(["build m 2", "approve goodall m19", "next"])
}
