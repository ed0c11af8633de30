import ./drawings { batch }

const faultless = Faults { skips: false, repeats: false }

test "the backs are lined up with the fronts" {
  drawn = batch(3, "", "..C/.../... .BA/.../...")
  backs = of_backs(drawn, Turn { flip: :sideways, order: :reversed }, faultless)
  expect backs.layers.map(layer => layer.crops.join("")) == ["AB", "C"]
  expect backs.layers.map(layer => layer.index) == [1, 0]
}

test "a scan is only passed over if repeats are allowed" {
  drawn = batch(2, "ab./.../... cd./.../...", "")
  expect not of_fronts(drawn, faultless).may_pass_over(1)
  fronts = of_fronts(drawn, Faults { skips: false, repeats: true })
  expect [0, 1, 2].map(at => fronts.may_pass_over(Size(at))) == [false, true, false]
}

test "skips move a scan later in the stock list, and repeats move it earlier" {
  drawn = batch(0, "ab./.../... cd./.../... ef./.../...", "")
  expect of_fronts(drawn, faultless).place_bounds(2, 6) == (4, 4)
  expect of_fronts(drawn, Faults { skips: true, repeats: false }).place_bounds(2, 9) == (4, 7)
  expect of_fronts(drawn, Faults { skips: false, repeats: true }).place_bounds(2, 4) == (2, 4)
}

test "a named scan can only be a rescan of an earlier, unnamed one that's like it" {
  drawn = batch(0, "a........ bc....... d........ e........ f........", "", "0a- 1e-")
  fronts = of_fronts(drawn, Faults { skips: true, repeats: true })
  expect [0, 1, 2, 3, 4].map(at => fronts.may_be_first(Size(at), 3))
    == [false, false, true, true, false]
  expect not of_fronts(drawn, faultless).may_be_first(2, 3)
}

test "of a known sheet's possible first scans, a further one is only tried if it can't be spare" {
  drawn = batch(0, "a........ b........ c........ d........", "", "0d-")
  fronts = of_fronts(drawn, Faults { skips: true, repeats: true })
  expect fronts.firsts_among([1, 2, 3], 3) == [1]
  expect fronts.firsts_among([3, 2, 1, 0], 3) == [3, 0]
}
