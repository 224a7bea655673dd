// Facts about sets of lanes, for the proof of `spread`.
part of blocks

proof fn only_grows(lanes: Lanes, moved: Lanes, allowed: Lanes) {
  require lanes & ~allowed == 0

  spec grown = (lanes | moved) & allowed
  claim grown & ~allowed == 0 and lanes & ~grown == 0 and lanes <= grown
  claim if grown == lanes { moved & allowed & ~lanes == 0 }
}

proof fn stays_within(lanes: Lanes, moved: Lanes, set: Lanes, moved_set: Lanes, allowed: Lanes) {
  require lanes & ~set == 0, moved & ~moved_set == 0, moved_set & allowed & ~set == 0
  claim (lanes | moved) & allowed & ~set == 0
}
